// When a turn ends. A turn is one of the six rounds, or the vote.
import ./game { Game }

pub fn close_if_ready(edit played: Game) {
  if played.has_everyone_moved() { played.close_turn() }
}
