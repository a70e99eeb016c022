// A cluster's record: the games that it has finished.
import fields
import server/backend { User }
import ../share/outcome { Outcome }
import ../share/setup { Kind }
import ./access
import ./game { Game }
import ./replay
import ./score
import ./state { State }

// This keeps the query's work from growing with a cluster's age.
const games_listed = 100

// `score` is how many of the `links` were reported rightly, in a game that has a score.
pub data PastGame {
  term: Int,
  kind: Kind,
  outcome: Outcome,
  score: Int?,
  is_full_recovery: Bool,
  leader: Text,
  players: Int,
  links: Int,
  dead_links: Int,
  started: Moment,
}

pub PastGame is fields.Fields

// The newest comes first. These claims follow from `covered_games`, but don't use it, so they would
// catch a slip in that definition.
export query recent(user: User, db: State, id: Text) -> List<PastGame> {
  spec latest_term = db.clusters.row(id)?.latest_term else 0
  claim if succeeds { db.is_member(id, user.id) and is_true_record(db, id, result) }
  claim if succeeds { result.size <= 100 }
  claim if fails and db.is_member(id, user.id) {
    any term in 1..=latest_term { db.saved_game(id, term) is none }
  }

  // A finished game is only left out if the list is full of later ones.
  claim every term in 1..=latest_term {
    if succeeds and is_finished(db, id, term) and not is_listed(result, term) {
      result.size == 100 and every listed in result { listed.term > term }
    }
  }

  proof finds_the_latest(db, id, latest_term, 100)
  latest_games(db, user, id).map(((term, played)) => summary(term, played))
}

// The games that the record covers, each with its term. The newest comes first.
pub fn latest_games(db: State, user: User, id: Str) -> List<(Int, Game)> {
  claim succeeds == (db.is_member(id, user.id) and covered_games(db, id) is not none)
  claim if succeeds { identical(some(result), covered_games(db, id)) }
  claim if fails refusal and db.is_member(id, user.id) { identical(refusal, access.no_such_game()) }

  latest = access.own_cluster(db, user, id).latest_term
  var found = List<(Int, Game)>()
  for term in reverse 1..=latest {
    invariant found.size <= games_listed
    invariant match finished_down_from(db, id, term, 100 - found.size) {
      some(rest) => identical(covered_games(db, id), some(found + rest))
      none => covered_games(db, id) is none
    }

    if found.size == games_listed { break }
    if access.sight_of_game(db, user, id, term) is :everything(played) {
      found.push((term, played))
    }
  }

  found
}

fn summary(term: Int, played: Game) -> PastGame {
  claim result.term == term and describes(result, played)

  shown = replay.of(played)
  PastGame {
    term,
    kind: shown.kind,
    outcome: shown.outcome,
    score: shown.score?.right,
    is_full_recovery: shown.score?.is_full_recovery == true,
    leader: if shown.leader is some(seat) { shown.players[seat].name } else { "Nobody" },
    players: shown.players.size,
    links: setup.link_count(played.deal.players.size),
    dead_links: shown.broken.size,
    started: played.started,
  }
}

// ## What the claims mean

// A cluster's latest 100 games that are over, each with its term. It's none if a game is missing.
pub spec fn covered_games(db: State, id: Str) -> List<(Int, Game)>? {
  finished_down_from(db, id, db.clusters.row(id)?.latest_term else 0, 100)
}

pub spec fn finished_down_from(db: State, id: Str, term: Int, most: Int) -> List<(Int, Game)>? {
  if term < 1 or most < 1 { return [] }
  played = try db.saved_game(id, term)
  if played.status == :running { return finished_down_from(db, id, term - 1, most) }
  [(term, played)] + (try finished_down_from(db, id, term - 1, most - 1))
}

spec fn describes(listed: PastGame, played: Game) -> Bool {
  players = played.deal.players
  listed.outcome == played.outcome()
    and listed.kind == played.kind
    and listed.score == score.of(played)?.right
    and listed.is_full_recovery == (score.of(played)?.is_full_recovery == true)
    and listed.players == players.size
    and listed.links == players.size * (players.size - 1)
    and listed.dead_links == played.deal.broken.size
    and listed.started == played.started
    and if listed.outcome.is_win {
      every choice in played.choices { players.get(choice.leader)?.name == listed.leader }
    } else {
      listed.leader == "Nobody"
    }
}

spec fn is_true_record(db: State, id: Str, past: [PastGame]) -> Bool {
  every listed in past {
    db.saved_game(id, listed.term) is some(played) and describes(listed, played)
  } and every at in 1..past.size { past[at - 1].term > past[at].term }
}

spec fn is_finished(db: State, id: Str, term: Int) -> Bool {
  db.saved_game(id, term) is some(played) and played.status != :running
}

spec fn is_listed(past: [PastGame], term: Int) -> Bool {
  any listed in past { listed.term == term }
}

// ## Why the covered games make a true record

proof fn finds_the_latest(db: State, id: Str, term: Int, most: Int) {
  require term <= Int.max_value() and most >= 0
  claim match finished_down_from(db, id, term, most) {
    none => any at in 1..=term { db.saved_game(id, at) is none }
    some(found) => found.size <= most
      and every (at, played) in found {
        1 <= at <= term
          and played.status != :running
          and identical(db.saved_game(id, at), some(played))
      }
      and every at in 1..found.size { found[at - 1].0 > found[at].0 }
      and every left_out in 1..=term {
        if is_finished(db, id, left_out) and every entry in found { entry.0 != left_out } {
          found.size == most and every entry in found { entry.0 > left_out }
        }
      }
  }

  decreases term

  if term < 1 or most < 1 { return }
  finds_the_latest(db, id, term - 1, if is_finished(db, id, term) { most - 1 } else { most })
}
