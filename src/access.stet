// Who may see and do what. Queries and mutations get their rows from these functions, and don't
// test the user themselves.
import calls
import server/backend { Tx, User }
import server/private_rows
import ../share/basics { Seat }
import ../share/knowledge { Perspective }
import ./cluster { Cluster }
import ./game { Game }
import ./invite_code
import ./perspective
import ./state { State }

// ## Clusters

// The user's clusters with their ids, newest first.
pub fn clusters_of(db: State, user: User) -> List<(Text, Cluster)> {
  db.clusters.all_with_key(it => it.member, user.id).reversed().to_list()
}

// A stranger gets the same answer as they would for a cluster that doesn't exist.
pub fn own_cluster(db: State, user: User, id: Str) -> Cluster {
  claim if succeeds {
    any member in result.members { member.user_id == user.id }
  }

  if db.clusters.get(id) is some(saved) and saved.has_member(user.id) { return saved }
  fail calls.not_found("You aren't in this cluster. Ask its host for an invitation.")
}

// The timer that grants a request to be host may run late, so a change can't rely on it.
pub fn cluster_to_change(db: State, user: User, id: Str, now: Moment) -> Cluster {
  own_cluster(db, user, id).as_of(now)
}

pub fn is_host(user: User, saved: Cluster) -> Bool { saved.host_id == user.id }

pub fn hosted_cluster(db: State, user: User, id: Str, now: Moment) -> Cluster {
  saved = cluster_to_change(db, user, id, now)
  if not is_host(user, saved) { fail calls.forbidden("Only the host can do that.") }
  saved
}

pub fn cluster_to_ask_for(db: State, user: User, id: Str, now: Moment) -> Cluster {
  saved = cluster_to_change(db, user, id, now)
  if is_host(user, saved) { fail calls.forbidden("You're already the host.") }
  latest = read_game(db, user.id, id, saved.latest_term)
    else fail calls.forbidden("Nobody can ask to be host before the cluster's first game.")
  if latest.deal.seat_of(user.id) is none {
    fail calls.forbidden("You can't ask to be host, because you had no seat in the latest game.")
  }

  if saved.stayer_ids is some(ids) and not ids.has(user.id) {
    fail calls.forbidden(
      "You can't ask to be host, because you left or were removed after the latest game began."
    )
  }

  saved
}

// The code is all that it takes to be invited. Returns the cluster with its id.
pub fn inviting_cluster(db: State, code: Str) -> (Text, Cluster) {
  db.clusters.find(it => it.code, invite_code.from_typed(code))
    else fail calls.not_found("No cluster has that code. It may have changed, so ask the host.")
}

// ## Games
// A saved game is private to its cluster, and even a member isn't shown all of it until it's over.

fn read_game(db: State, user_id: Str, id: Str, term: Int) -> Game? {
  claim identical(result, if db.is_member(id, user_id) { db.saved_game(id, term) } else { none })

  if not (try db.clusters.get(id)).has_member(user_id) { return none }
  stored = try db.games.get((id, term))
  copy try stored.read(private_rows.read_as(id))
}

// How much of a game someone may see. A member who joined after it began sees nothing yet.
pub type Sight = own_seat(Perspective) | nothing | everything(Game)

// It's none if they mustn't even learn that the game exists.
pub spec fn due_sight(db: State, user_id: Str, id: Str, term: Int) -> Sight? {
  opaque
  if not db.is_member(id, user_id) { return none }
  saved = try db.saved_game(id, term)
  if saved.status != :running { return :everything(saved) }
  seat = saved.deal.seat_of(user_id) else return :nothing
  :own_seat(perspective.of(saved, seat))
}

pub spec fn show_the_same_games(one: State, other: State) -> Bool {
  every user_id: Text {
    every id: Text {
      every term: Int {
        identical(due_sight(one, user_id, id, term), due_sight(other, user_id, id, term))
      }
    }
  }
}

// This is the only way for a query to get at a game.
pub fn sight_of_game(db: State, user: User, id: Str, term: Int) -> Sight {
  claim if succeeds { identical(some(result), due_sight(db, user.id, id, term)) }
  claim succeeds == (db.is_member(id, user.id) and db.saved_game(id, term) is not none)
  claim if succeeds and db.saved_game(id, term) is some(saved) {
    match result {
      :own_seat(known) => saved.status == :running
        and saved.deal.players.get(known.seat)?.user_id == user.id
        and known == perspective.of(saved, known.seat)
      :nothing => saved.status == :running
        and every player in saved.deal.players { player.user_id != user.id }
      :everything(shown) => saved.status != :running and shown == saved
    }
  }

  played = read_game(db, user.id, id, term) else fail no_such_game()
  if played.is_over() { return :everything(played) }
  seat = played.deal.seat_of(user.id) else return :nothing
  :own_seat(perspective.of(played, seat))
}

// The rest return a game with its secrets. Each takes a Tx, which a query doesn't have.

pub fn game_to_change(db: State, tx: Tx, id: Str, term: Int) -> Game {
  read_game(db, tx.user_id, id, term) else fail no_such_game()
}

pub fn seat_in_game(db: State, tx: Tx, id: Str, term: Int) -> (Game, Seat) {
  played = game_to_change(db, tx, id, term)
  seat = played.deal.seat_of(tx.user_id)
    else fail calls.forbidden("You joined after this game began. You'll be in the next one.")
  (played, seat)
}

pub fn running_game(db: State, tx: Tx, id: Str) -> Game? {
  played = try read_game(db, tx.user_id, id, (try db.clusters.get(id)).latest_term)
  if played.is_over() { none } else { played }
}

pub fn no_such_game() -> calls.CallError {
  calls.not_found("That game isn't in any of your clusters.")
}
