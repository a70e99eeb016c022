// A game that's over, with all of its secrets told.
import ../share/basics { Freshness, Link, Note, Seat }
import ../share/outcome { Outcome }
import ../share/setup { Kind }
import ./game { Game }
import ./score { Score }

pub data RevealedPlayer { name: Text, freshness: Freshness, choice: Seat?, report: List<Seat>? }
pub data TracedNote { note: Note, has_arrived: Bool }

// `leader` is whom they all agreed on, if they did.
pub data Replay {
  kind: Kind,
  outcome: Outcome,
  players: List<RevealedPlayer>,
  freshest: Seat,
  leader: Seat?,
  broken: List<Link>,
  closed_rounds: Size,
  notes: List<TracedNote>,
  score: Score?,
}

pub fn of(played: Game) -> Replay {
  claim result.outcome == played.outcome() and result.closed_rounds == played.closed_rounds
  claim result.kind == played.kind and played.deal.is_freshest(result.freshest)
  claim result.score == score.of(played)
  claim is_permutation(result.broken, played.deal.broken)

  // It has each player's true number, and their true choice and report if the vote closed.
  claim result.players.size == played.deal.players.size
  claim every seat, shown in result.players {
    shown.name == played.deal.players[seat].name
      and shown.freshness == played.deal.players[seat].freshness
      and shown.choice == if played.status == :decided { played.choice_of(seat) } else { none }
      and shown.report == if played.status == :decided { played.report_of(seat) } else { none }
  }

  // It has a leader just if the group won, and that's whom every player named.
  claim (result.leader is not none) == result.outcome.is_win
  claim if result.outcome.is_win {
    every shown in result.players { shown.choice == result.leader }
  }

  // It has just the notes of the rounds that closed, and says truly whether each arrived.
  claim result.notes.map(traced => traced.note)
    == played.notes.filter(note => note.round <= played.closed_rounds)
  claim every traced in result.notes {
    traced.has_arrived
      != played.deal.broken.has(Link { from: traced.note.from, to: traced.note.to })
  }

  players = played.deal.players

  // A turn that never closed stays secret, whether it was a round or the vote.
  has_voted = played.status is :decided
  Replay {
    kind: played.kind,
    outcome: played.outcome() else panic("only a game that's over has a replay"),
    players: List.filled_by(players.size, seat => RevealedPlayer {
      name: players[seat].name,
      freshness: players[seat].freshness,
      choice: if has_voted { played.choice_of(seat) } else { none },
      report: if has_voted { played.report_of(seat) } else { none },
    }),
    freshest: played.deal.freshest(),
    leader: if has_voted { played.agreed_leader() } else { none },
    broken: played.deal.broken.sorted_by(link => (link.from, link.to)),
    closed_rounds: played.closed_rounds,
    notes: played.notes
      .filter(note => note.round <= played.closed_rounds)
      .map(note => TracedNote { note, has_arrived: played.has_arrived(note) }),
    score: score.of(played),
  }
}
