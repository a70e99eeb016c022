// When a turn ends. A turn is one of the six rounds, or the vote.
import ../share/basics { round_count, Seat }
import ./bots
import ./game { Game }
import ./game_rules
import ./perspective

// The bots move along with the first person who does, or else when the time is up.
pub fn close_if_ready(edit played: Game, now: Moment) {
  require not played.is_over()

  // Nobody is kept waiting, whether for a bot or for a person whose time is up.
  claim has_closed(old played, played)
    == (have_people_moved(old played) or (old played).is_out_of_time(now))

  claim game_rules.turn_closes_when_ready(old played, played)

  move_bots(edit played)
  if played.has_everyone_moved() or played.is_out_of_time(now) { played.close_turn(now) }
}

// Whether the turn that was open in `was` has closed.
pub spec fn has_closed(was: Game, now: Game) -> Bool {
  if was.closed_rounds == round_count { return now.status == :decided }
  now.closed_rounds == was.closed_rounds + 1 and now.status == :running
}

spec fn have_people_moved(played: Game) -> Bool {
  every seat, player in played.deal.players { player.is_bot() or played.has_moved(seat) }
}

fn move_bots(edit played: Game) {
  claim only_bots_moved(old played, played)
  claim every seat, player in played.deal.players {
    played.has_moved(seat) == (player.is_bot() or (old played).has_moved(seat))
  }

  for seat in 0..played.deal.players.size {
    invariant only_bots_moved(old played, played)
    invariant every earlier in 0..seat {
      if is_bot(played, earlier) { played.has_moved(earlier) }
    }

    if played.deal.players[seat].is_bot() and not played.has_moved(seat) {
      move_bot(edit played, seat) catch _ { panic("a bot only makes moves that are allowed") }
    }
  }
}

fn move_bot(edit played: Game, seat: Seat) {
  // A bot's move comes from what a person in its seat would be shown, and from nothing else.
  spec shown = perspective.of(old played, seat)
  claim every note in played.notes {
    (old played).notes.has(note)
      or (note.to == bots.recipient(shown) and note.text == bots.note_text(shown))
  }

  claim every choice in played.choices {
    (old played).choices.has(choice)
      or (choice.leader == bots.leader(shown)
        and every marked in choice.marked { bots.marked(shown).has(marked) }
        and every marked in bots.marked(shown) { choice.marked.has(marked) })
  }

  known = perspective.of(played, seat)
  match played.round() {
    some(round) => played.send(round, seat, bots.recipient(known), bots.note_text(known))
    none => played.name_leader(seat, bots.leader(known), bots.marked(known))
  }
}

spec fn only_bots_moved(was: Game, now: Game) -> Bool {
  identical(now, Game { ..was, notes: now.notes, choices: now.choices })
    and every note in was.notes { now.notes.has(note) }
    and every choice in was.choices { now.choices.has(choice) }
    and every note in now.notes { was.notes.has(note) or is_bot(was, note.from) }
    and every choice in now.choices { was.choices.has(choice) or is_bot(was, choice.voter) }
    and game_rules.moves_are_in_turn(was, now)
    and game_rules.repeats_no_move(was, now)
    and game_rules.moves_name_players(was, now)
    and game_rules.marks_are_own_links(was, now)
}

spec fn is_bot(played: Game, seat: Seat) -> Bool {
  played.deal.players.get(seat) is some(player) and player.is_bot()
}
