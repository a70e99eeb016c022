// Picks out of a running game all that one player may know. It's what their page is sent.
import ../share/basics { Link, Note, Seat }
import ../share/knowledge { Peer, Perspective }
import ./deal { Deal }
import ./game { Game }

pub fn of(played: Game, seat: Seat) -> Perspective {
  require seat < played.deal.players.size

  claim result.seat == seat and result.freshness == played.deal.players[seat].freshness
  claim result.choice == played.choice_of(seat) and result.deadline == played.deadline
  claim result.report == played.report_of(seat)
  claim result.kind == played.kind and result.round == played.round()
  claim result.break_count == played.damage.break_count(played.deal.players.size)
  claim result.peers.size == played.deal.players.size and every at, shown in result.peers {
    shown.name == played.deal.players[at].name and shown.has_moved == played.has_moved(at)
  }

  // A note appears only to its recipient, after its round closes, and only over a working link.
  // Every such note does appear.
  claim every note: Note {
    result.inbox.has(note)
      == (played.notes.has(note)
        and note.to == seat
        and note.round <= played.closed_rounds
        and not played.deal.broken.has(Link { from: note.from, to: seat }))
  }

  claim every note: Note {
    result.outbox.has(note) == (played.notes.has(note) and note.from == seat)
  }

  players = played.deal.players
  Perspective {
    kind: played.kind,
    seat,
    freshness: players[seat].freshness,
    peers: List.filled_by(players.size, other => peer(played, other)),
    round: played.round(),
    deadline: played.deadline,
    break_count: played.damage.break_count(players.size),
    inbox: played.notes.filter(note => note.to == seat and played.has_arrived(note)),
    outbox: played.notes.filter(note => note.from == seat),
    choice: played.choice_of(seat),
    report: played.report_of(seat),
  }
}

fn peer(played: Game, seat: Seat) -> Peer {
  player = played.deal.players[seat]
  Peer { name: player.name, is_bot: player.is_bot(), has_moved: played.has_moved(seat) }
}

// A player would see just the same if everyone else had other numbers, and other links were broken,
// apart from those that lead to them. So they can't tell whether their own notes arrived.
// `secrecy.seat_sees_the_same` only covers games that it defines as alike, and would still be
// proved if that definition let in too few. This names the deal's secrets directly, so it doesn't
// rest on it.
pub proof fn hides_the_deal(played: Game, seat: Seat, other: Deal) {
  require seat < played.deal.players.size and other.players.size == played.deal.players.size
  require every at, player in played.deal.players {
    other.players[at].name == player.name and other.players[at].user_id == player.user_id
  }

  require other.players[seat].freshness == played.deal.players[seat].freshness
  require every link: Link {
    if link.to == seat { other.broken.has(link) == played.deal.broken.has(link) }
  }

  claim of(Game { ..played, deal: other }, seat) == of(played, seat)
}
