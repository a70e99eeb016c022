// Proves that a running game's secrets make no difference to what anyone is told. Nothing calls
// this code. main.stet imports it so that it's proved.
import server/backend { Tx, User }
import ../share/basics { Link, Note, NoteText, Round, Seat }
import ./access
import ./clusters
import ./game { Game }
import ./games
import ./history
import ./hosting
import ./luck
import ./perspective
import ./state { State }

// ## What isn't secret
// Two games that are alike may differ in anything else: the others' numbers, choices and
// reports, the breaks, and the text and recipient of each note that the seat didn't write and
// hasn't received.

spec fn are_alike_in_public(one: Game, other: Game) -> Bool {
  one.status == :running
    and other.status == :running
    and one.kind == other.kind
    and one.damage == other.damage
    and one.deadline == other.deadline
    and one.closed_rounds == other.closed_rounds
    and one.deal.players.size == other.deal.players.size
    and every seat, player in one.deal.players {
      player.name == other.deal.players[seat].name
        and player.user_id == other.deal.players[seat].user_id
        and one.has_moved(seat) == other.has_moved(seat)
    }
}

spec fn are_alike_to_seat(one: Game, other: Game, seat: Seat) -> Bool {
  opaque
  one.deal.players.get(seat)?.freshness == other.deal.players.get(seat)?.freshness
    and one.choice_of(seat) == other.choice_of(seat)
    and one.report_of(seat) == other.report_of(seat)
    and one.notes.filter(note => note.from == seat) == other.notes.filter(note => note.from == seat)
    and received(one, seat) == received(other, seat)
}

spec fn received(played: Game, seat: Seat) -> List<Note> {
  played.notes.filter(note => {
    note.to == seat
      and note.round <= played.closed_rounds
      and not played.deal.broken.has(Link { from: note.from, to: seat })
  })
}

// A latecomer and a stranger have no seat, so for them the games need only be alike in public.
spec fn are_alike_to_user(one: Game, other: Game, user_id: Str) -> Bool {
  are_alike_in_public(one, other) and every seat, player in one.deal.players {
    if player.user_id == user_id { are_alike_to_seat(one, other, seat) }
  }
}

// ## What a seat is shown

// This covers the bots too, which are given only a Perspective.
pub proof fn seat_sees_the_same(one: Game, other: Game, seat: Seat) {
  require seat < one.deal.players.size
  require are_alike_in_public(one, other) and are_alike_to_seat(one, other, seat)
  claim identical(perspective.of(one, seat), perspective.of(other, seat))

  prove identical(perspective.of(one, seat).peers, perspective.of(other, seat).peers)
  prove identical(perspective.of(one, seat).inbox, received(one, seat))
  prove identical(perspective.of(other, seat).inbox, received(other, seat))
}

// ## What the server replies

// Whether two states of the server differ only in secrets of their running games.
spec fn are_twins(one: State, other: State, user_id: Str) -> Bool {
  identical(one.names, other.names) and identical(one.clusters, other.clusters) and every id: Text {
    every term: Int {
      are_twin_games(one.saved_game(id, term), other.saved_game(id, term), user_id)
    }
  }
}

spec fn are_twin_games(one: Game?, other: Game?, user_id: Str) -> Bool {
  opaque
  identical(one, other)
    or (one is some(first) and other is some(second) and are_alike_to_user(first, second, user_id))
}

// A refusal could give a secret away too, so it's compared like any other reply.
type Reply<T, E> = answered(T) | refused(E)

fn reply<T, E>(call: fn() -> T fails E) -> Reply<T, E> {
  :answered(call() catch refusal { return :refused(refusal) })
}

// There's one of these for each query that shows something of a running game, for the Luck table,
// and for each move.
pub fn board_tells_nothing(
  one: State,
  other: State,
  user: User,
  id: Text,
  term: Int,
) -> ProofOnly<Bool> fails nothing {
  claim if are_twins(one, other, user.id) { result }

  proof twins_give_the_same_sights(one, other, user.id)
  first = reply(() => games.board(user, one, id, term))
  second = reply(() => games.board(user, other, id, term))
  proof_only(identical(first, second))
}

pub fn lobby_tells_nothing(one: State, other: State, user: User, id: Text) -> ProofOnly<Bool>
    fails nothing {
  claim if are_twins(one, other, user.id) { result }

  proof twins_give_the_same_sights(one, other, user.id)
  first = reply(() => clusters.lobby(user, one, id))
  second = reply(() => clusters.lobby(user, other, id))
  proof_only(identical(first, second))
}

pub fn mine_tells_nothing(one: State, other: State, user: User) -> ProofOnly<Bool> fails nothing {
  claim if are_twins(one, other, user.id) { result }

  proof twins_give_the_same_sights(one, other, user.id)
  first = reply(() => clusters.mine(user, one))
  second = reply(() => clusters.mine(user, other))
  proof_only(identical(first, second))
}

pub fn luck_tells_nothing(one: State, other: State, user: User, id: Text) -> ProofOnly<Bool>
    fails nothing {
  claim if are_twins(one, other, user.id) { result }

  proof twins_have_the_same_past(
    one,
    other,
    user.id,
    id,
    one.clusters.row(id)?.latest_term else 0,
    100,
  )
  first = reply(() => luck.standings(user, one, id))
  second = reply(() => luck.standings(user, other, id))
  proof_only(identical(first, second))
}

pub fn send_tells_nothing(
  edit one: State,
  edit other: State,
  edit tx: Tx,
  id: Text,
  term: Int,
  round: Round,
  to: Seat,
  text: NoteText,
) -> ProofOnly<Bool> fails nothing {
  claim if are_twins(old one, old other, old tx.user_id) { result }

  proof twins_give_the_same_turn(one, other, tx.user_id, id, term)
  first = reply(() => games.send(edit one, edit tx, id, term, round, to, text))
  second = reply(() => games.send(edit other, edit tx, id, term, round, to, text))
  proof_only(identical(first, second))
}

pub fn name_leader_tells_nothing(
  edit one: State,
  edit other: State,
  edit tx: Tx,
  id: Text,
  term: Int,
  leader: Seat,
  marked: List<Seat>,
) -> ProofOnly<Bool> fails nothing {
  claim if are_twins(old one, old other, old tx.user_id) { result }

  proof twins_give_the_same_turn(one, other, tx.user_id, id, term)
  first = reply(() => games.name_leader(edit one, edit tx, id, term, leader, marked))
  second = reply(() => games.name_leader(edit other, edit tx, id, term, leader, marked))
  proof_only(identical(first, second))
}

pub fn ask_tells_nothing(
  edit one: State,
  edit other: State,
  edit tx: Tx,
  user: User,
  id: Text,
) -> ProofOnly<Bool> fails nothing {
  claim if are_twins(old one, old other, user.id) { result }

  proof twins_give_the_same_turn(one, other, user.id, id, one.clusters.row(id)?.latest_term else 0)
  first = reply(() => hosting.ask(user, edit one, edit tx, id))
  second = reply(() => hosting.ask(user, edit other, edit tx, id))
  proof_only(identical(first, second))
}

pub fn answer_tells_nothing(
  edit one: State,
  edit other: State,
  edit tx: Tx,
  user: User,
  id: Text,
) -> ProofOnly<Bool> fails nothing {
  claim if are_twins(old one, old other, user.id) { result }

  first = reply(() => hosting.answer(user, edit one, edit tx, id))
  second = reply(() => hosting.answer(user, edit other, edit tx, id))
  proof_only(identical(first, second))
}

// ## Lemmas

proof fn twins_give_the_same_sights(one: State, other: State, user_id: Str) {
  claim every id: Text {
    every term: Int {
      if are_twins(one, other, user_id) {
        identical(
          access.due_sight(one, user_id, id, term),
          access.due_sight(other, user_id, id, term),
        )
      }
    }
  } by {
    if one.saved_game(id, term) is some(first)
        and other.saved_game(id, term) is some(second)
        and are_alike_to_user(first, second, user_id)
        and first.deal.seat_of(user_id) is some(seat) {
      seat_sees_the_same(first, second, seat)
    }
  }
}

proof fn twins_have_the_same_past(
  one: State,
  other: State,
  user_id: Str,
  id: Text,
  term: Int,
  most: Int,
) {
  claim if are_twins(one, other, user_id) {
    identical(
      history.finished_down_from(one, id, term, most),
      history.finished_down_from(other, id, term, most),
    )
  }

  decreases term

  if term < 1 { return }
  twins_have_the_same_past(one, other, user_id, id, term - 1, most)
  twins_have_the_same_past(one, other, user_id, id, term - 1, most - 1)
}

// This lists all that a move is checked against.
proof fn twins_give_the_same_turn(one: State, other: State, user_id: Str, id: Text, term: Int) {
  claim if are_twins(one, other, user_id) {
    one.is_member(id, user_id) == other.is_member(id, user_id)
      and match (one.saved_game(id, term), other.saved_game(id, term)) {
        (some(first), some(second)) => are_at_the_same_turn(first, second, user_id)
        (first, second) => first is none and second is none
      }
  }
}

spec fn are_at_the_same_turn(one: Game, other: Game, user_id: Str) -> Bool {
  one.status == other.status
    and one.kind == other.kind
    and one.deadline == other.deadline
    and one.closed_rounds == other.closed_rounds
    and one.deal.players.size == other.deal.players.size
    and one.deal.seat_of(user_id) == other.deal.seat_of(user_id)
    and if one.deal.seat_of(user_id) is some(seat) { one.has_moved(seat) == other.has_moved(seat) }
}
