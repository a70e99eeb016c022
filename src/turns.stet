// When a turn ends. A turn is one of the six rounds, or the vote.
import ../share/basics { Seat }
import ./bots
import ./game { Game }
import ./game_rules
import ./perspective

// The bots move along with the first person who does.
pub fn close_if_ready(edit played: Game) {
  move_bots(edit played)
  if played.has_everyone_moved() { played.close_turn() }
}

fn move_bots(edit played: Game) {
  for seat in 0..played.deal.players.size {
    invariant game_rules.moves_are_in_turn(old played, played)

    if played.deal.players[seat].is_bot() and not played.has_moved(seat) {
      move_bot(edit played, seat)
    }
  }
}

fn move_bot(edit played: Game, seat: Seat) {
  known = perspective.of(played, seat)
  match played.round() {
    some(round) => played.send(round, seat, bots.recipient(known), bots.note_text(known))
    none => played.name_leader(seat, bots.leader(known))
  }
}
