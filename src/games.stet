// Restarting a cluster, and playing. As in Raft, each of a cluster's games is a numbered term.
import calls
import server/backend { Tx, User }
import ../share/basics { min_players, Note, NoteText, Round, Seat }
import ../share/knowledge { Perspective }
import ../share/setup { Damage, Kind, Pace }
import ./access
import ./cluster { Cluster, max_terms }
import ./deal
import ./game { Game }
import ./perspective
import ./replay { Replay }
import ./state { State }
import ./turns

pub type Board = playing(Perspective) | sitting_out | over(Replay)

export query board(user: User, db: State, id: Text, term: Int) -> Board {
  claim succeeds == (db.is_member(id, user.id) and db.saved_game(id, term) is not none)
  claim if succeeds and db.saved_game(id, term) is some(saved) {
    match (saved.status, saved.deal.seat_of(user.id)) {
      (:running, some(seat)) => result == :playing(perspective.of(saved, seat))
      (:running, none) => result == :sitting_out
      else => if replay.of(saved) returns shown { result == :over(shown) }
    }
  }

  match access.sight_of_game(db, user, id, term) {
    :own_seat(known) => :playing(known)
    :nothing => :sitting_out
    :everything(played) => :over(replay.of(played))
  }
}

// Returns the new game's term.
export mutation restart(
  user: User,
  edit db: State,
  edit tx: Tx,
  id: Text,
  damage: Damage,
  pace: Pace = :untimed,
  kind: Kind = :election,
) -> Int {
  claim if user.id == old tx.user_id { succeeds == may_restart(old db, user.id, id, old tx.now) }
  claim if succeeds {
    db.saved_game(id, result) is some(new)
      and new.damage == damage
      and new.pace == pace
      and new.kind == kind
  }

  saved = access.hosted_cluster(db, user, id, tx.now)
  if access.running_game(db, tx, id) is not none {
    fail calls.invalid("A game is already running.")
  }

  if saved.members.size < min_players {
    fail calls.invalid("It takes at least {min_players} players.")
  }

  if saved.latest_term >= max_terms {
    fail calls.invalid("A cluster can play up to {max_terms} games. Create a new one to play on.")
  }

  term = saved.latest_term + 1
  stayer_ids = saved.members.filter_map(member => member.user_id)
  db.clusters.put(id, Cluster { ..saved, latest_term: term, stayer_ids })
  db.add_game(id, term, Game {
    deal: deal.draw(saved.members, damage),
    damage,
    started: tx.now,
    pace,
    deadline: pace.deadline(tx.now),
    kind,
  })

  term
}

spec fn may_restart(db: State, user_id: Str, id: Str, now: Moment) -> Bool {
  db.clusters.row(id) is some(saved)
    and saved.as_of(now).host_id == user_id
    and saved.has_member(user_id)
    and saved.members.size >= 3
    and saved.latest_term < 500
    and db.saved_game(id, saved.latest_term)?.status != :running
}

export mutation send(
  edit db: State,
  edit tx: Tx,
  id: Text,
  term: Int,
  round: Round,
  to: Seat,
  text: NoteText,
) {
  spec turn = turn_of(old db, old tx, id, term)
  claim succeeds == (turn is some((was, from)) and was.may_send(round, from, to))
  claim if succeeds and turn is some((_, from)) {
    db.saved_game(id, term) is some(now) and now.notes.has(Note { round, from, to, text })
  }

  var (played, seat) = access.seat_in_game(db, tx, id, term)
  check_in_time(played, tx.now)
  played.send(round, seat, to, text)
  turns.close_if_ready(edit played, tx.now)
  db.put_game(id, term, played)
}

export mutation name_leader(
  edit db: State,
  edit tx: Tx,
  id: Text,
  term: Int,
  leader: Seat,
  marked: List<Seat> = [],
) {
  spec turn = turn_of(old db, old tx, id, term)
  claim succeeds == (turn is some((was, voter)) and was.may_name(voter, leader, marked))
  claim if succeeds and turn is some((_, voter)) {
    db.saved_game(id, term) is some(now) and any choice in now.choices {
      choice.voter == voter
        and choice.leader == leader
        and every seat: Seat { choice.marked.has(seat) == marked.has(seat) }
    }
  }

  var (played, seat) = access.seat_in_game(db, tx, id, term)
  check_in_time(played, tx.now)
  played.name_leader(seat, leader, marked)
  turns.close_if_ready(edit played, tx.now)
  db.put_game(id, term, played)
}

// The game and the caller's seat in it, if they're playing and the turn's time hasn't run out.
spec fn turn_of(db: State, tx: Tx, id: Str, term: Int) -> (Game, Seat)? {
  played = try db.saved_game(id, term)
  is_late = played.deadline is some(end) and end <= tx.now
  if is_late or not db.is_member(id, tx.user_id) { return none }
  (played, try played.deal.seat_of(tx.user_id))
}

// The job that closes a turn may run late, so a move can't rely on it.
fn check_in_time(played: Game, now: Moment) {
  if played.is_out_of_time(now) { fail calls.invalid("The time for that move has run out.") }
}

// This names the term, so that a screen that's out of date can't call off a later game.
export mutation call_off(user: User, edit db: State, edit tx: Tx, id: Text, term: Int) {
  _ = access.hosted_cluster(db, user, id, tx.now)
  var played = access.game_to_change(db, tx, id, term)
  played.call_off()
  db.put_game(id, term, played)
}
