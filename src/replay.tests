import test_tabs { BrowserTab, css }
import server/scenarios { becomes_true, wait }
import ./fixed_deal { usual_deal }
import ./main { play }
import ./party { ann, bo, cy, Party, started, trio }

with scenarios, test_tabs

fn numbers_of(party: Party) -> List<Int> { [0, 1, 2].map(seat => party.known_to(seat).freshness) }

test "the verdict says who was named, and who should have been" {
  play(() => {
    party = started()
    numbers = numbers_of(party)
    [low, _, high] = [0, 1, 2].sorted_by(seat => numbers[seat]) else never
    truth = "was the freshest, with {numbers[high]}."
    (leaders, title, detail) = each(
      ([high, high, high], "Perfect election", "You win! Everyone named {trio[high]}, who {truth}"),
      (
        [low, low, low],
        "Stale leader",
        "You win! Everyone named {trio[low]}, who had {numbers[low]}. But {trio[high]} {truth}",
      ),
      (
        [high, high, low],
        "Split brain",
        "You lose: you named 2 different leaders. {trio[high]} {truth}",
      ),
    )
    party.play_rounds()
    tab = party.tab_of(1)
    party.vote(leaders.map(it => Seat(it)))
    expect becomes_true(2s, () => tab.is_visible(title)) and tab.is_visible(detail)

    wait(1s)
    tab.click("Vote")
    expect tab.texts(css(".step li")) == [0, 1, 2].map(it => "{trio[it]} named {trio[leaders[it]]}")
    expect tab.texts(css(".node")) == [0, 1, 2].map(it => "{trio[it]} {numbers[it]}")
    expect tab.count(css(".crown")) == 1 and tab.count(css(".node.seat-{high} .crown")) == 1
  })
}

test "the replay shows the dead link, and the notes that vanished there" {
  play(() => {
    party = started()
    Link { from, to } = party.find_broken_link()
    party.play_rounds(first: 3)
    party.vote([0, 0, 0])
    tab = party.tab_of(2)
    expect tab.texts(css(".step li")) == ["{trio[from]} couldn't reach {trio[to]}"]
    expect tab.count(css(".wire")) == 1 and tab.count(css(".broken.from-{from}.to-{to}")) == 1

    round = if to == (from + 1) % 3 { 1 } else { 2 }
    tab.click("R{round}")
    expect tab.is_visible("Round {round}: 2 of 3 arrived") and tab.count(css(".wire.arrived")) == 2
    expect tab.count(css(".wire.vanished.from-{from}.to-{to}")) == 1
    expect tab.texts(css(".note.vanished"))
      == ["{trio[from]} → {trio[to]} vanished r{round} {from}>{to}"]

    tab.type("Rows per page", "25")
    rows = tab.texts(css("tbody tr"))
    expect tab.is_visible("18 sent, 3 vanished") and rows.size == 18
    expect rows.filter(row => row.contains("Vanished")) == [round, round + 2, round + 4].map(it => {
      "r{it} {from}>{to} {it} {trio[from]} {trio[to]} Vanished"
    })
  })
}

test "a server lights up in the round that it's told the highest number" {
  play(() => {
    party = started()
    (numbers, dead) = (numbers_of(party), party.find_broken_link())
    best = [0, 1, 2].max_by(seat => numbers[seat]) else never
    told = [0, 1, 2].first_where(to => to != best and Link { from: best, to } != dead) else never
    party.write(3, best, told, "I have {numbers[best]}")
    for from in [told, 3 - best - told] { party.write(3, from, best, "hello") }
    party.call_off()

    tab = party.tab_of(0)
    tab.click("R2")
    expect tab.texts(css(".lit .name")) == [trio[best]]
    tab.click("R3")
    expect tab.texts(css(".lit .name")) == [best, told].sorted().map(seat => "{trio[seat]}")
  })
}

test "a server isn't lit by a note that vanished" {
  play(() => {
    // The freshest player is always lit, so the dead link has to lead to another.
    party = started(deal: usual_deal)
    party.play_rounds(last: 2)
    party.write(3, ann, cy, "Ann 40, Bo 87, Cy 12")
    for from in [bo, cy] { party.write(3, from, ann, "hello") }
    party.call_off()
    tab = party.tab_of(0)
    tab.click("R3")
    expect tab.count(css(".lit")) == 1
  })
}

fn step_shown(tab: BrowserTab) -> Text { tab.texts(css("[role=tab][aria-selected=true]")).join("") }

test "a game that's called off replays only the rounds that closed, by itself if asked" {
  play(() => {
    party = started()
    party.play_rounds(last: 3)
    party.write(4, 1, 2, "never delivered")
    party.call_off()
    tab = party.tab_of(0)
    expect tab.texts(css("[role=tab]")) == ["Breaks", "R1", "R2", "R3"]
    expect tab.count(css("tbody tr")) == 9

    tab.click("Play the replay")
    wait(5s)
    tab.click("Pause")
    wait(1m)
    expect step_shown(tab) == "R2"
  })
}

test "a search of every note narrows the table, and leaves its heading as it was" {
  play(() => {
    party = started(kind: :post_mortem, deal: usual_deal)
    party.write(1, ann, cy, "Hello Cy")
    party.write(1, bo, cy, "hello again")
    party.write(1, cy, ann, "Cy 12")
    party.call_off()
    tab = party.tab_of(ann)
    tab.type(css("input[type=search]"), "hello")
    wait(1s)
    expect tab.texts(css("tbody tr"))
      == ["Hello Cy 1 Ann Cy Vanished", "hello again 1 Bo Cy Arrived"]
    expect tab.is_visible("3 sent, 1 vanished")
  })
}

test "playing from the last step starts again at the first, and picking a step stops it" {
  play(() => {
    party = started(["Ann"], bots: 2, kind: :post_mortem, damage: :meltdown, pace: :brisk)
    wait(320s)
    tab = party.tab_of(ann)
    tab.click("Reports")
    tab.click("Play the replay")
    expect step_shown(tab) == "Breaks"
    wait(5s)
    expect step_shown(tab) == "R1"
    tab.click("R4")
    wait(20s)
    expect step_shown(tab) == "R4"
  })
}

test "a game that's called off in round 1 replays only its breaks" {
  play(() => {
    party = started()
    party.write(1, ann, bo, "never delivered")
    party.call_off()
    tab = party.tab_of(ann)
    expect tab.texts(css("[role=tab]")) == ["Breaks"] and tab.is_visible("No round was finished.")
  })
}
