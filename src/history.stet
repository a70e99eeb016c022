// A cluster's record: the games that it has finished.
import fields
import server/backend { User }
import ../share/outcome { Outcome }
import ./access
import ./game { Game }
import ./replay
import ./state { State }

// This keeps the query's work from growing with a cluster's age.
const games_listed = 100

pub data PastGame {
  term: Int,
  outcome: Outcome,
  leader: Text,
  players: Int,
  dead_links: Int,
  started: Moment,
}

pub PastGame is fields.Fields

// The newest comes first.
export query recent(user: User, db: State, id: Text) -> List<PastGame> {
  latest = access.own_cluster(db, user, id).latest_term
  var past = List<PastGame>()
  for term in reverse 1..=latest {
    if past.size == games_listed { break }
    if access.sight_of_game(db, user, id, term) is :everything(played) {
      past.push(summary(term, played))
    }
  }

  past
}

fn summary(term: Int, played: Game) -> PastGame {
  shown = replay.of(played)
  PastGame {
    term,
    outcome: shown.outcome,
    leader: if shown.leader is some(seat) { shown.players[seat].name } else { "Nobody" },
    players: shown.players.size,
    dead_links: shown.broken.size,
    started: played.started,
  }
}
