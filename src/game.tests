import ./cluster { Member }
import ./samples { sample_game }

fn outcome_of(leaders: [Seat]) -> Outcome? {
  var voted = Game { ..sample_game(), closed_rounds: 6 }
  for voter, leader in leaders { voted.name_leader(voter, leader) }
  voted.close_turn(Moment.epoch())
  voted.outcome()
}

test "the group wins if everyone names the same leader, and perfectly if that's the freshest" {
  expect outcome_of([1, 1, 1]) == :perfect
  expect outcome_of([2, 2, 2]) == :stale
  expect outcome_of([1, 1, 0]) == :split
  expect outcome_of([1, 1]) == :split and outcome_of([]) == :split
}

test "a player sends one note in the open round, to someone else who is playing" {
  var played = sample_game()
  expect played.send(1, 0, each(0, 3), "hi") fails e and e.message.contains("another player")
  expect played.send(2, 0, 1, "hi") fails e and e.message.contains("Round 2 isn't open")
  played.send(1, 0, 1, "hi")
  expect played.send(1, 0, 2, "hi") fails e and e.message.contains("already sent")
  expect played.notes.size == 1 and not played.has_everyone_moved()
}

test "a player names a leader once, after the sixth round" {
  var played = Game { ..sample_game(), closed_rounds: 5 }
  expect played.name_leader(0, 1) fails e and e.message.contains("after the sixth round")
  played.close_turn(Moment.epoch())
  expect played.send(6, 0, 1, "hi") fails e and e.message.contains("isn't open")
  expect played.name_leader(0, 3) fails e and e.message.contains("one of the players")
  played.name_leader(0, 0)
  expect played.name_leader(0, 1) fails e and e.message.contains("already named")
}

test "a report marks none, some or all of the others, and a refusal saves neither part" {
  var played = Game { ..sample_game(), closed_rounds: 6, kind: :post_mortem }
  expect played.name_leader(0, 1, [1, each(0, 3)]) fails e and e.message.contains("other players")
  expect played.name_leader(0, 3, [1]) fails e and e.message.contains("one of the players")
  expect played.choices.is_empty() and played.report_of(0) is none

  played.name_leader(0, 1, [2, 1, 2, 2])
  played.name_leader(1, 1, [])
  expect played.report_of(0) == some([1, 2]) and played.report_of(1) == some([])
}

test "nobody moves in a game that has been called off" {
  var played = Game { ..sample_game(), status: :called_off }
  expect played.send(1, 0, 1, "hi") fails e and e.message.contains("already over")
  played.closed_rounds = 6
  expect played.name_leader(0, 1) fails e and e.message.contains("already over")
}

test "any seat may be dealt the highest number" {
  members = ["Ann", "Bo", "Cy", "Di"].map(name => Member { name, user_id: name })
  deals = List.filled_by(100, _ => deal.draw(members, :meltdown))
  for seat in 0..4 { expect deals.any(dealt => dealt.is_freshest(seat)) }
}
