import calls
import test_tabs { css }
import server/saved_state
import server/scenarios
import ../share/basics { Choice }
import ./games
import ./main { play }
import ./party { Party, started }
import ./samples { sample_game, with_old_cluster }

with scenarios, test_tabs

// Ends the party's game in the given way, and starts their next. Returns the leader's name.
fn finish(edit party: Party, ending: Outcome) -> Text {
  [low, _, high] = [0, 1, 2].sorted_by(seat => party.known_to(seat).freshness) else never
  leader = if ending is :perfect { high } else { low }
  name = party.known_to(0).peers[leader].name
  party.play_rounds()
  match ending {
    :called_off => party.call_off()
    :split => party.vote([low, low, high])
    else => party.vote([leader, leader, leader])
  }

  party.restart(damage: :meltdown)
  name
}

test "the record lists finished games, newest first, and counts the wins" {
  play(() => {
    var party = started(), leaders = List<Text>()
    for ending in [Outcome.perfect, :split, :stale, :called_off, :stale, :stale] {
      leaders.push(finish(edit party, ending))
    }

    tab = party.lobby_tab_of(1)
    expect tab.texts(css(".stats dd")) == ["4 of 6", "1", "0", "2"]
    expect tab.texts(css(".record tbody tr")) == [
      "Term 6 Election Stale leader {leaders[5]} now 3 3",
      "Term 5 Election Stale leader {leaders[4]} now 3 3",
      "Term 4 Election Called off Nobody now 3 3",
      "Term 3 Election Stale leader {leaders[2]} now 3 3",
      "Term 2 Election Split brain Nobody now 3 3",
      "Term 1 Election Perfect election {leaders[0]} now 3 1",
    ]
    tab.click("Term 2")
    expect tab.texts(css("h1")) == ["Split brain"]
    tab.click("Join term 7")
    expect tab.is_visible("Round 1 of 6")
  })
}

test "the record has the latest 100 games" {
  play(() => {
    var party = started()
    for _ in 0..101 {
      party.call_off()
      party.restart()
    }

    past = party.people[0].send(Server.history.recent(party.id))
    expect past.size == 100 and past[0].term == 101 and past[99].term == 2
  })
}

test "a game that an earlier release saved at its vote goes on as an Election, with no score" {
  // These give no kind and no marks, so they have the defaults that older rows are read with.
  choices = [0, 1, 2].map(voter => Choice { voter, leader: 1 })
  voting = Game { ..sample_game(), closed_rounds: 6, choices: choices[1..] }
  var db = with_old_cluster([Game { ..voting, status: :decided, choices }, voting])
  var tx = saved_state.fake_tx("ann", Moment.epoch())

  expect games.name_leader(edit db, edit tx, "old", 2, 0, [1]) fails calls.CallError(e)
    and e.message.contains("only marked in a Post-mortem")
  games.name_leader(edit db, edit tx, "old", 2, 0)
  past = recent(backend.fake_user("ann"), db, "old")
  expect past.map(played => played.outcome) == [:split, :perfect]
  expect past.all(it => it.kind is :election and it.score is none and not it.is_full_recovery)
}
