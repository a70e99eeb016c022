import tasks
import test_tabs { css }
import server/saved_state
import server/scenarios { becomes_true, kill, move_clock, start, wait }
import ../share/setup { Pace }
import ./account { joined }
import ./clusters
import ./games
import ./history
import ./main { play }
import ./party { gathered, Party, started }
import ./samples { sample_game, short_code, with_old_cluster }

with scenarios

const four: [Str] = ["Ann", "Bo", "Cy", "Di"]

// Bo stays in every scene, so this asks him.
fn host_of(party: Party) -> Text {
  members = party.people[1].send(Server.clusters.lobby(party.id)).members
  members.filter(it => it.is_host).map(it => it.name).join(" and ")
}

test "a player becomes host when their request has gone unanswered for five minutes"
    with test_tabs {
  play(() => {
    party = started(four)
    [ann, _, cy, _] = party.people else never
    party.write(1, 1, 0, "anyone there?")
    (before, known) = (ann.send(Server.clusters.lobby(party.id)), party.known_to(1))
    tab = cy.open_tab("/clusters/{party.id}")
    tab.click("Ask to be host")
    tab.close()
    wait(299s)
    expect host_of(party) == "Ann"
    wait(2s)
    expect host_of(party) == "Cy"

    after = ann.send(Server.clusters.lobby(party.id))
    expect after.code == before.code and after.members.size == 4 and not after.is_host
    expect party.known_to(1) == known and known.round == 1 and known.outbox.size == 1
    expect ann.send(Server.games.call_off(party.id, 1)) fails e and e.kind is :forbidden
    cy.send(Server.games.call_off(party.id, 1))
  })
}

// How far the latest game had got when its host vanished.
type Stage = in_a_round | at_the_vote | decided | called_off

test "whenever the host vanishes, any player can get the group playing again, with its record"
    with test_tabs {
  (stage, seat, pace) = (each(Stage.all), each(1, 3), each(Pace.untimed, :brisk))
  play(() => {
    party = started(four, pace: pace)
    (id, heir) = (party.id, party.people[seat])
    if stage is :at_the_vote | :decided { party.play_rounds() }
    if stage is :decided { party.vote([0, 0, 0, 0]) }
    if stage is :called_off { party.call_off() }

    tab = heir.open_tab("/clusters/{id}")
    tab.click("Ask to be host")
    tab.close()
    wait(301s)
    heir.send(Server.clusters.remove(id, "Ann"))
    expect heir.send(Server.games.restart(id, :flaky)) == 2
    expect heir.send(Server.history.recent(id)).map(it => it.term) == [1]
  })
}

test "there's one request at a time, and only the host's answer ends it" {
  play(() => {
    party = started(four)
    [ann, bo, cy, _] = party.people else never
    (asking, answering) = (Server.hosting.ask(party.id), Server.hosting.answer(party.id))
    cy.send(asking)
    wait(1m)
    for player in [bo, cy] {
      expect player.send(asking) fails e and e.message == "Someone has already asked to be host."
      expect player.send(answering) fails e and e.kind is :forbidden
    }

    wait(3m)
    ann.send(answering)
    wait(2m)
    expect host_of(party) == "Ann"
    bo.send(asking)
  })
}

test "a second request has its own five minutes, and the host's note doesn't answer it" {
  play(() => {
    party = started(four)
    [ann, _, cy, _] = party.people else never
    cy.send(Server.hosting.ask(party.id))
    wait(1m)
    ann.send(Server.hosting.answer(party.id))
    wait(2m)
    cy.send(Server.hosting.ask(party.id))
    wait(1m)
    party.write(1, 0, 1, "I'm still here")
    wait(2m)
    expect host_of(party) == "Ann"
    wait(121s)
    expect host_of(party) == "Cy"
  })
}

test "nobody may ask before the first game, and the host never may" {
  play(() => {
    var party = gathered(four)
    (people, asking) = (copy party.people, Server.hosting.ask(party.id))
    expect people[1].send(asking) fails e and e.message.contains("before the cluster's first game")
    party.restart()
    expect people[0].send(asking) fails e and e.message == "You're already the host."
  })
}

test "a newcomer, or someone who went and came back, may not ask until the next game" {
  play(() => {
    (party, ed) = (started(four), joined("Ed"))
    [ann, _, _, di] = party.people else never
    (id, asking) = (party.id, Server.hosting.ask(party.id))
    party.admit(ed)
    expect ed.send(asking) fails e and e.message.contains("you had no seat in the latest game")

    if each(true, false) {
      di.send(Server.clusters.leave(id))
    } else {
      ann.send(Server.clusters.remove(id, "Di"))
    }

    expect di.send(asking) fails e and e.kind is :not_found
    party.admit(di)
    expect di.send(asking) fails e and e.message.contains("you left or were removed")

    _ = ann.send(Server.games.restart(id, :flaky))
    each(ed, di).send(asking)
  })
}

test "a request ends if the host leaves, who is succeeded as usual" {
  play(() => {
    party = started(four)
    party.people[2].send(Server.hosting.ask(party.id))
    wait(1m)
    party.people[0].send(Server.clusters.leave(party.id))
    expect host_of(party) == "Bo"
    wait(5m)
    expect host_of(party) == "Bo"
  })
}

test "a request ends if the asker leaves or is removed, even if they come back" {
  (is_removed, comes_back) = (each(false, true), each(false, true))
  play(() => {
    party = started(four)
    [ann, _, cy, _] = party.people else never
    cy.send(Server.hosting.ask(party.id))
    wait(1m)
    if is_removed {
      ann.send(Server.clusters.remove(party.id, "Cy"))
    } else {
      cy.send(Server.clusters.leave(party.id))
    }

    if comes_back { party.admit(cy) }
    wait(5m)
    expect host_of(party) == "Ann"
  })
}

test "for a game that an earlier release began, a seat and being a member now are enough" {
  var db = with_old_cluster([sample_game()]), tx = saved_state.fake_tx("bo", Moment.epoch())
  for name in ["Bo", "Ed"] { db.names.insert(name.lower_ascii(), name) }

  (bo, ed) = (backend.fake_user("bo"), backend.fake_user("ed"))
  if each(false, true) { clusters.leave(bo, edit db, edit tx, "old") }
  _ = clusters.join(bo, edit db, short_code)
  _ = clusters.join(ed, edit db, short_code)
  expect ask(ed, edit db, edit tx, "old") fails calls.CallError(e) and e.message.contains("no seat")
  expect ask(bo, edit db, edit tx, "old") succeeds
}

// ## Races and crashes

test "of three who ask at once, one is accepted and becomes host" {
  play(() => {
    party = started(four)
    replies = simulate(only: [], () => {
      tasks.map_index(3, i => party.people[i + 1].post_call(Server.hosting.ask(party.id)))
    })

    expect replies.count(reply => reply.contains("Someone has already asked")) == 2
    winner = replies.find_where(reply => reply.status() == 200) else panic("all were refused")
    wait(301s)
    expect host_of(party) == four[winner + 1]
  })
}

test "an answer that races the timer keeps the host just if it's accepted" {
  play(() => {
    party = started(four)
    party.people[2].send(Server.hosting.ask(party.id))
    wait(299s)
    delay = each(900ms, 995ms, 1s)
    reply = simulate(only: [], () => {
      wait(delay)
      party.people[0].post_call(Server.hosting.answer(party.id))
    })

    wait(1m)
    expect (reply.status(), host_of(party)) is (200, "Ann") | (403, "Cy")
  })
}

test "a request is granted even if the server crashes or its disk fails at the deadline" {
  set_time_limit(5m)
  play(() => {
    party = started(four)
    party.people[2].send(Server.hosting.ask(party.id))
    wait(299s)
    simulate(() => wait(2s))
    wait(2m)
    expect host_of(party) == "Cy"
  })
}

// ## A late timer

// Cy's five minutes are up. The clock jumps, so that the timer is still asleep.
fn overdue() -> Party {
  party = started(four)
  party.people[2].send(Server.hosting.ask(party.id))
  move_clock(5m)
  party
}

test "once the time is up, the host's powers are the asker's, even if the timer is late" {
  play(() => {
    party = overdue()
    (id, ann, cy) = (party.id, party.people[0], party.people[2])
    power = each(
      Server.clusters.new_code(id),
      Server.clusters.add_bot(id),
      Server.clusters.remove(id, "Di"),
      Server.games.call_off(id, 1),
    )
    expect ann.send(Server.hosting.answer(id)) fails e and e.kind is :forbidden
    expect ann.send(power) fails e and e.kind is :forbidden
    cy.send(power)
    expect becomes_true(6m, () => host_of(party) == "Cy")
  })
}

test "once the time is up, the old host's leaving doesn't pass over the asker" {
  play(() => {
    party = overdue()
    party.people[0].send(Server.clusters.leave(party.id))
    expect host_of(party) == "Cy"
  })
}

test "a request that falls due while the server is down is granted when it starts" {
  play(() => {
    party = started(four)
    party.people[2].send(Server.hosting.ask(party.id))
    kill()
    wait(1h)
    start([])
    expect becomes_true(2s, () => host_of(party) == "Cy")
  })
}

// ## The page

test "every member sees who asked and how long is left, and only the host can answer"
    with test_tabs {
  screen = each("", "/terms/1")
  play(() => {
    (party, ed) = (started(four), joined("Ed"))
    [ann, bo, cy, _] = party.people else never
    party.admit(ed)
    tabs = [ann, bo, cy, ed].map(person => person.open_tab("/clusters/{party.id}{screen}"))
    cy.send(Server.hosting.ask(party.id))
    wait(55500ms)
    for tab in tabs {
      expect tab.has_text(css(".host-request"), "Cy has asked to be host")
      expect tab.texts(css("[role=timer]")) == ["4:05"] and not tab.is_visible("Ask to be host")
    }

    expect tabs.map(tab => tab.is_visible("I'm still here")) == [true, false, false, false]
    tabs[0].click("I'm still here")
    expect becomes_true(2s, () => not tabs.any(tab => tab.is_visible(css(".host-request"))))
  })
}

test "someone who may not ask is told why" with test_tabs {
  play(() => {
    (party, ed) = (started(), joined("Ed"))
    party.admit(ed)
    tab = ed.open_tab("/clusters/{party.id}")
    tab.click("Ask to be host")
    expect tab.has_text(css("body"), "you had no seat in the latest game")
  })
}

test "a request keeps its deadline through a restart of the server" with test_tabs {
  play(() => {
    party = started(four)
    party.people[2].send(Server.hosting.ask(party.id))
    wait(1m)
    kill()
    wait(1m)
    start([])
    tab = party.lobby_tab_of(0)
    expect becomes_true(1s, () => tab.texts(css("[role=timer]")) == ["3:00"])
    wait(178s)
    expect host_of(party) == "Ann" and not tab.is_visible("Ask to be host")
    wait(3s)
    expect tab.texts(css(".roster li")) == ["Ann you", "Bo", "Cy host", "Di"]
    expect tab.is_visible("Ask to be host") and not tab.is_visible(css(".host-request"))
  })
}
