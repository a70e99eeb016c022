import ../share/setup { Damage }
import ./cluster { Member }
import ./deal
import ./game { Game, sample_game }
import ./turns

// Cy has 12, and has been sent this by Ann.
fn cy_after_hearing(text: NoteText) -> Perspective {
  var played = sample_game()
  played.send(1, 0, 2, text)
  played.close_turn(Moment.epoch())
  perspective.of(played, 2)
}

test "a bot passes the best news on to someone who may not have it" {
  known = cy_after_hearing("I'm 40")
  expect note_text(known) == "I have 12. Highest so far: Ann 40."
  expect recipient(known) == 1 and leader(known) == 0
}

test "a bot believes a rumor about anyone but itself" {
  expect leader(cy_after_hearing("me 40, Bo 87")) == 1
  expect note_text(cy_after_hearing("Cy 99")) == "I have 12, the highest so far."
}

// How many of 100 games a table of bots wins perfectly. Their names are as long as a name can be.
fn perfect_games(size: Size, damage: Damage) -> Int {
  members = List.filled_by(size, seat => Member { name: "LongestName{seat}", user_id: none })
  var wins = 0
  for _ in 0..100 {
    var played = Game { ..sample_game(), deal: deal.draw(members, damage), damage }
    while not played.is_over() { turns.close_if_ready(edit played, Moment.epoch()) }
    if played.outcome() == :perfect { wins += 1 }
  }

  wins
}

test "bots are good company: on a flaky network they nearly always elect the freshest" {
  expect perfect_games(each(3..=7), :flaky) >= 90
}
