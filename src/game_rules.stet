// How a saved game may change, from `was` to `now`. `State.rules` asks these about each one that a
// change has touched. They don't use Game's methods, so a mistake there isn't repeated here.
import ../share/basics { round_count, Seat }
import ../share/setup { Pace }
import ./cluster { Cluster }
import ./cluster_rules { host_at }
import ./game { Game }

pub fn is_fresh(new: Game, time: Moment) -> Bool {
  new.status == :running
    and new.closed_rounds == 0
    and new.notes.is_empty()
    and new.choices.is_empty()
    and new.deal.broken.size == new.damage.break_count(new.deal.players.size)
    and new.started == time
    and new.deadline == end_of_turn(new.pace, time)
}

pub fn keeps_its_past(was: Game, now: Game) -> Bool {
  was.status == :running
    and now.deal == was.deal
    and now.kind == was.kind
    and (now.damage, now.pace, now.started) == (was.damage, was.pace, was.started)
    and was.notes.all(note => now.notes.has(note))
    and was.choices.all(choice => now.choices.has(choice))
}

pub fn moves_are_own(was: Game, now: Game, user_id: Str) -> Bool {
  now.notes.all(note => was.notes.has(note) or may_move(was, note.from, user_id))
    and now.choices.all(choice => was.choices.has(choice) or may_move(was, choice.voter, user_id))
}

fn may_move(was: Game, seat: Seat, user_id: Str) -> Bool {
  was.deal.players.get(seat) is some(player)
    and (player.user_id == user_id or player.user_id is none)
}

// A new note is for the open round, and is its sender's only one there. Likewise for a choice.
pub fn moves_are_in_turn(was: Game, now: Game) -> Bool {
  are_notes_in_turn = now.notes.all(note => {
    was.notes.has(note)
      or (note.round == was.closed_rounds + 1
        and now.notes.all(
          other => other == note or other.round != note.round or other.from != note.from
        ))
  })

  are_choices_in_turn = now.choices.all(choice => {
    was.choices.has(choice)
      or (was.closed_rounds == round_count
        and now.choices.all(other => other == choice or other.voter != choice.voter))
  })

  are_notes_in_turn and are_choices_in_turn
}

// `moves_are_in_turn` can't tell a second copy of a move from the first.
pub fn repeats_no_move(was: Game, now: Game) -> Bool {
  (are_distinct(now.notes) or not are_distinct(was.notes))
    and (are_distinct(now.choices) or not are_distinct(was.choices))
}

fn are_distinct<T: Equal>(moves: [T]) -> Bool {
  every later in 0..moves.size {
    every earlier in 0..later { moves[earlier] != moves[later] }
  }
}

pub fn moves_name_players(was: Game, now: Game) -> Bool {
  size = was.deal.players.size
  now.notes.all(note => was.notes.has(note) or note.to < size)
    and now.choices.all(choice => was.choices.has(choice) or choice.leader < size)
}

pub fn marks_are_own_links(was: Game, now: Game) -> Bool {
  now.choices.all(choice => {
    was.choices.has(choice) or choice.marked.all(seat => {
      was.kind == :post_mortem and seat != choice.voter and seat < was.deal.players.size
    })
  })
}

// A deadline is set when its turn opens, and never moves.
pub fn keeps_to_its_pace(was: Game, now: Game, time: Moment) -> Bool {
  if now.status != :running { return now.deadline is none }
  if now.closed_rounds == was.closed_rounds { return now.deadline == was.deadline }
  now.deadline == end_of_turn(was.pace, time)
}

fn end_of_turn(pace: Pace, opened: Moment) -> Moment? {
  match pace {
    :untimed => none
    :steady => opened + 2m
    :brisk => opened + 45s
  }
}

pub fn turn_waits_for_everyone(was: Game, now: Game, time: Moment) -> Bool {
  is_time_up = was.deadline is some(end) and end <= time
  if now.status == :decided {
    return was.closed_rounds == round_count
      and now.closed_rounds == round_count
      and (is_time_up or all_seats(was, seat => now.choices.any(choice => choice.voter == seat)))
  }

  if now.closed_rounds == was.closed_rounds { return true }
  round = was.closed_rounds + 1
  have_all_sent = all_seats(was, seat => now.notes.any(it => it.round == round and it.from == seat))
  now.closed_rounds == round and (is_time_up or have_all_sent)
}

pub fn turn_closes_when_ready(was: Game, now: Game) -> Bool {
  if now.status != :running or now.closed_rounds != was.closed_rounds { return true }
  any seat, player in now.deal.players {
    player.user_id is not none and not has_moved_in_open_turn(now, seat)
  }
}

fn has_moved_in_open_turn(played: Game, seat: Seat) -> Bool {
  if played.closed_rounds == round_count { return played.choices.any(it => it.voter == seat) }
  played.notes.any(it => it.round == played.closed_rounds + 1 and it.from == seat)
}

fn all_seats(played: Game, has_moved: pure fn(Seat) -> Bool) -> Bool {
  claim result == every seat in 0..played.deal.players.size { has_moved(seat) }

  for seat in 0..played.deal.players.size {
    if not has_moved(seat) { return false }
  }

  true
}

// ## A game and its cluster
// `earlier` and `later` are the game's cluster, before the change and after it.

pub fn is_next_game_of(new: Game, term: Int, earlier: Cluster, later: Cluster) -> Bool {
  (players, members) = (new.deal.players, later.members)
  earlier.latest_term < term
    and later.latest_term == term
    and players.size == members.size
    and every seat, player in players {
      player.name == members[seat].name and player.user_id == members[seat].user_id
    }
}

pub fn may_call_off(
  played: Game,
  earlier: Cluster,
  later: Cluster,
  user_id: Str,
  time: Moment,
) -> Bool {
  is_leaving = earlier.has_member(user_id) and not later.has_member(user_id)
  host_at(earlier, time) == user_id
    or (is_leaving and played.deal.players.any(player => player.user_id == user_id))
}

// Such a game would wait for a note that can never be sent.
pub fn is_stranded(played: Game, earlier: Cluster, later: Cluster) -> Bool {
  played.status == :running and played.deal.players.any(player => {
    player.user_id is some(user_id)
      and earlier.has_member(user_id)
      and not later.has_member(user_id)
  })
}
