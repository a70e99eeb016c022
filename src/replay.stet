// A game that's over, with all of its secrets told.
import ../share/basics { Freshness, Link, Note, Seat }
import ../share/outcome { Outcome }
import ./game { Game }

pub data RevealedPlayer { name: Text, freshness: Freshness, choice: Seat? }
pub data TracedNote { note: Note, has_arrived: Bool }

// `leader` is whom they all agreed on, if they did.
pub data Replay {
  outcome: Outcome,
  players: List<RevealedPlayer>,
  freshest: Seat,
  leader: Seat?,
  broken: List<Link>,
  closed_rounds: Size,
  notes: List<TracedNote>,
}

pub fn of(played: Game) -> Replay {
  // It has every note of every round that closed, and says truly whether each arrived.
  claim every note in played.notes {
    note.round > played.closed_rounds or any traced in result.notes { traced.note == note }
  }

  claim every traced in result.notes {
    played.notes.has(traced.note)
      and traced.has_arrived != played.deal.broken.has(traced.note.link())
  }

  players = played.deal.players

  // A turn that never closed stays secret, whether it was a round or the vote.
  has_voted = played.status is :decided
  Replay {
    outcome: played.outcome() else panic("only a game that's over has a replay"),
    players: List.filled_by(players.size, seat => RevealedPlayer {
      name: players[seat].name,
      freshness: players[seat].freshness,
      choice: if has_voted { played.choice_of(seat) } else { none },
    }),
    freshest: played.deal.freshest(),
    leader: if has_voted { played.agreed_leader() } else { none },
    broken: played.deal.broken.sorted_by(link => (link.from, link.to)),
    closed_rounds: played.closed_rounds,
    notes: played.notes
      .filter(note => note.round <= played.closed_rounds)
      .map(note => TracedNote { note, has_arrived: played.has_arrived(note) }),
  }
}
