// Games that are played through the page.
import test_tabs { css }
import server/scenarios { becomes_true, wait }
import ./account { joined }
import ./clusters
import ./main { play }
import ./party { freshest_on_map, gathered, send_note, started, trio }

with scenarios, test_tabs

test "a player sees their own number, sends a note, and waits for the round to close" {
  play(() => {
    party = started()
    (tab, number) = (party.tab_of(1), party.known_to(1).freshness)
    expect tab.texts(css(".facts dd")) == ["{number}", "1 of 6"]
    expect tab.texts(css(".node")) == ["Ann ?", "Bo {number}", "Cy ?"]
    expect tab.texts(css(".lit .name")) == ["Bo"]
    expect tab.texts(css(".choices label")) == ["Ann", "Cy"]
    expect not tab.is_visible("Call the game off")

    tab.click(css(".node.seat-2"))
    tab.click("Add Bo {number}")
    tab.click("Send")
    expect tab.is_visible("Waiting for Ann, Cy")
    expect tab.texts(css(".note")) == ["Bo → Cy fate unknown Bo {number}"]

    party.write(1, 0, 2, "not for Bo")
    expect becomes_true(2s, () => tab.is_visible("Waiting for Cy"))
    party.write(1, 2, 0, "nor is this")
    expect becomes_true(2s, () => tab.is_visible("Round 2 of 6"))
    expect tab.is_visible("Nothing reached you.") and tab.value("Your note") == ""
  })
}

test "a mistake in a note is explained, and what was typed stays" {
  play(() => {
    tab = started().tab_of(0)
    tab.click("Send")
    expect tab.has_text(css("body"), "Choose who to send it to.")
    text = each("  ", "x".repeat(61))
    send_note(tab, "Bo", text)
    expect tab.has_text(css("body"), "Write a note of up to 60 characters.")
    expect tab.value("Your note") == text
  })
}

test "a note's length is counted in characters, without the spaces around it" {
  play(() => {
    party = started()
    (tab, longest) = (party.tab_of(0), "😀".repeat(60))
    send_note(tab, "Bo", "{longest}😀")
    expect tab.is_visible("61/60") and party.known_to(0).outbox.is_empty()
    expect tab.has_text(css("body"), "Write a note of up to 60 characters.")

    wait(1s)
    tab.type("Your note", "  {longest} ")
    expect tab.is_visible("60/60")
    tab.click("Send")
    expect party.known_to(0).outbox.map(note => "{note.text}") == [longest]
  })
}

test "the round's last note is sent once, whatever the network does" {
  play(() => {
    party = started()
    for from in [1, 2] { party.write(1, from, 0, "hello") }
    tab = party.tab_of(0)
    tab.set_network(each(:lost_request(1), :lost_reply(1), :repeat(5s)))
    send_note(tab, "Bo", "just once")
    wait(45s)
    expect party.known_to(0).outbox.size == 1
    expect tab.is_visible("Round 2 of 6") and tab.value("Your note") == ""
  })
}

test "a note that's overtaken by one from another device doesn't use up the next round" {
  play(() => {
    party = started()
    tab = party.tab_of(0)
    tab.set_network(:late_request(1s))
    send_note(tab, "Bo", "too slow")
    party.play_rounds(last: 1)
    wait(3s)
    expect tab.has_text(css("body"), "Round 1 isn't open, so that note wasn't sent.")
    expect party.known_to(0).outbox.size == 1
  })
}

test "after six rounds a player names a leader, who may be themselves" {
  play(() => {
    party = started()
    party.play_rounds()
    tab = party.tab_of(2)
    tab.click("Lock it in")
    expect tab.has_text(css("body"), "Choose a leader first.")
    tab.click("Cy")
    tab.click("Lock it in")
    expect tab.is_visible("You named Cy.") and party.known_to(2).choice == 2
  })
}

test "whom a player was writing to when the time ran out isn't picked as their leader" {
  play(() => {
    party = started(pace: :brisk)
    party.play_rounds(last: 5)
    tab = party.tab_of(0)
    tab.click("Bo")
    wait(46s)
    expect tab.is_visible("Lock it in") and not tab.is_checked("Bo")
  })
}

// What becomes of a player's sixth note, once they've picked its recipient.
type LastNote = sent | reply_lost | sent_offline | sent_elsewhere | never_sent

test "however the last round ends, the only leader picked is the one that the player picks" {
  (last_note, on_the_map) = (each(LastNote.all), each(true, false))
  play(() => {
    party = started(pace: :brisk)
    party.play_rounds(last: 5)
    for from in [1, 2] { party.write(6, from, 0, "hello") }
    tab = party.tab_of(0)
    tab.click(if on_the_map { css(".node.seat-1") } else { "Bo" })
    tab.type("Your note", "last words")
    if last_note is :reply_lost { tab.set_network(:lost_reply(1)) }
    if last_note is :sent_offline { tab.set_network(:offline) }
    match last_note {
      :sent | :reply_lost | :sent_offline => tab.click("Send")
      :sent_elsewhere => party.write(6, 0, 1, "from my phone")
      :never_sent => {}
    }

    if last_note is :sent_offline | :never_sent { wait(46s) }
    tab.set_network(:ok)
    expect becomes_true(30s, () => tab.is_visible("Lock it in"))
    expect not tab.is_visible(css(".picked")) and not trio.any(name => tab.is_checked(name))

    wait(1s)
    tab.click(if on_the_map { css(".node.seat-2") } else { "Cy" })
    wait(5s)
    expect tab.texts(css(".picked .name")) == ["Cy"] and tab.is_checked("Cy")
    tab.click("Lock it in")
    expect party.known_to(0).choice == 2
  })
}

test "the host calls a game off, and the others see that" {
  play(() => {
    party = started()
    (host, bo) = (party.tab_of(0), party.tab_of(1))
    host.click("Call the game off")
    host.click("Call it off")
    expect becomes_true(2s, () => bo.texts(css("h1")) == ["Called off"])
  })
}

test "the first screen says whose move it is" {
  play(() => {
    party = started()
    tab = party.people[1].open_tab("/")
    expect tab.is_visible("Your move")
    party.write(1, 1, 0, "hello")
    expect becomes_true(2s, () => tab.is_visible("Game under way"))
    party.call_off()
    expect becomes_true(2s, () => tab.is_visible("Between games"))
  })
}

test "one person plays a whole game with two bots" {
  play(() => {
    tab = gathered(["Ann"], bots: 2).lobby_tab_of(0)
    tab.click("Restart the cluster")
    for round in 1..=6 {
      expect becomes_true(2s, () => tab.is_visible("Round {round} of 6"))
      everything_known = tab.texts(css(".node")).join(", ")
      send_note(tab, if round % 2 == 0 { "Raft" } else { "Paxos" }, everything_known)
    }

    wait(1s)
    tab.click(freshest_on_map(tab).cut(' ').0)
    tab.click("Lock it in")
    expect tab.texts(css("h1")) == ["Perfect election"]
  })
}

test "a latecomer is told to wait, and gets the replay when the game ends" {
  play(() => {
    (party, di) = (started(), joined("Di"))
    party.admit(di)
    tab = di.open_tab("/clusters/{party.id}")
    expect tab.is_visible("It began before you joined. You'll be in the next one.")
    party.play_rounds()
    party.vote([0, 1, 2])
    wait(2s)
    tab.click("Term 1")
    expect tab.has_text(css(".verdict"), "3 different leaders")
  })
}

test "someone who is removed while they're playing is told that they're out" {
  play(() => {
    party = started()
    tab = party.tab_of(1)
    party.people[0].send(Server.clusters.remove(party.id, "Bo"))
    expect becomes_true(5s, () => tab.has_text(css("h1"), "You aren't in this cluster."))
  })
}
