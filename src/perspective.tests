import ./samples { sample_game }

fn inboxes(played: Game) -> List<Text> {
  List.filled_by(3, seat => of(played, seat).inbox.map(note => "{note.text}").join(", "))
}

test "a note reaches only its recipient, once its round closes, and only over a working link" {
  var played = sample_game()
  played.send(1, 0, 1, "lost")
  played.send(1, 1, 0, "the way back works")
  played.send(1, 2, 0, "hello")
  expect inboxes(played) == ["", "", ""]

  played.close_turn(Moment.epoch())
  played.send(2, 0, 2, "too early")
  expect inboxes(played) == ["the way back works, hello", "", ""]
  expect of(played, 0).outbox.map(note => "{note.text}") == ["lost", "too early"]
  expect of(played, 2).peers.map(it => it.has_moved) == [true, false, false]
}

test "a player sees only their own number and choice" {
  var played = Game { ..sample_game(), closed_rounds: 6 }
  played.name_leader(0, 2)
  expect (of(played, 0).freshness, of(played, 0).choice) == (40, some(2))
  expect of(played, 1).freshness == 87 and of(played, 1).choice is none
}
