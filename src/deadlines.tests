import test_tabs { css }
import server/scenarios { becomes_true, kill, start, wait }
import ./main { play }
import ./party { started }

with scenarios

test "with no clock, a round waits for as long as it takes" {
  play(() => {
    party = started()
    wait(48h)
    expect party.known_to(0).round == 1
  })
}

test "a round closes when its time is up, and a note that comes late is refused" {
  play(() => {
    party = started(pace: :brisk)
    party.write(1, 0, 2, "in time")
    party.write(1, 1, 2, "in time too")
    wait(43s)
    expect party.known_to(2).round == 1 and party.known_to(2).inbox.is_empty()
    wait(3s)
    expect party.known_to(2).round == 2 and not party.known_to(2).inbox.is_empty()
    expect party.write(1, 2, 0, "late") fails e and e.message.contains("Round 1 isn't open")
  })
}

test "a long outage costs the players only the round that was open" {
  play(() => {
    party = started(pace: :brisk)
    kill()
    wait(1h)
    start([])
    wait(5s)
    expect party.known_to(0).round == 2
  })
}

test "the page counts down, and a choice that's missed loses the game" with test_tabs {
  play(() => {
    party = started(pace: :steady)
    wait(30s)
    party.play_rounds()
    tab = party.tab_of(0)
    wait(55500ms)
    expect tab.texts(css("[role=timer]")) == ["1:05"]
    party.vote([1, 1])
    wait(65s)
    expect becomes_true(2s, () => tab.is_visible("Split brain"))
    expect tab.has_text(css(".verdict"), "not everyone named a leader in time")
  })
}
