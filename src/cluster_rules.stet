// How a cluster may change. `State.rules` asks these about each row that a change has touched.
// `was` is none for a row that's being added, and `now` is none for one that's being deleted.
import ./cluster { Cluster, Member }
import ./game { Game }

// An asker is the host from the moment that their request's time is up, even before that's saved.
pub fn host_at(saved: Cluster, time: Moment) -> Text {
  if saved.host_request is some(request) and request.deadline <= time { return request.asker_id }
  saved.host_id
}

pub fn people_join_by_themselves(was: Cluster?, now: Cluster?, user_id: Str, time: Moment) -> Bool {
  changed = now else return true
  is_host = was is some(earlier) and host_at(earlier, time) == user_id
  changed.members.all(member => {
    is_in(was, member) or member.user_id == user_id or (member.is_bot() and is_host)
  })
}

pub fn only_host_removes_others(was: Cluster?, now: Cluster?, user_id: Str, time: Moment) -> Bool {
  earlier = was else return true
  host_at(earlier, time) == user_id or earlier.members.all(member => {
    is_in(now, member) or member.user_id == user_id or (member.is_bot() and now is none)
  })
}

pub fn host_changes_fairly(was: Cluster?, now: Cluster?, user_id: Str, time: Moment) -> Bool {
  changed = now else return true
  earlier = was else return changed.host_id == user_id
  host_id = host_at(earlier, time)
  if is_going(earlier, changed, host_id) {
    longest_here = changed.members.first_where(member => not member.is_bot())
    return host_id == user_id and longest_here?.user_id == changed.host_id
  }

  is_left_to_the_timer =
    changed.host_id == earlier.host_id and changed.host_request == earlier.host_request
  changed.host_id == host_id or is_left_to_the_timer
}

// `latest_game_of` is only called for a new request, so that other changes don't open a game.
pub fn request_begins_fairly(
  was: Cluster?,
  now: Cluster?,
  user_id: Str,
  time: Moment,
  latest_game_of: fn(Cluster) -> Game?,
) -> Bool {
  request = now?.host_request else return true
  earlier = was else return false
  if earlier.host_request == request { return true }
  request.asker_id == user_id
    and request.deadline == time + 5m
    and may_ask_to_be_host(latest_game_of(earlier), earlier, user_id, time)
}

pub fn may_ask_to_be_host(latest: Game?, earlier: Cluster, user_id: Str, time: Moment) -> Bool {
  has_seat = latest is some(played) and played.deal.players.any(it => it.user_id == user_id)
  has_gone_since = earlier.stayer_ids is some(ids) and not ids.has(user_id)
  is_one_open = earlier.host_request is some(request) and time < request.deadline
  earlier.has_member(user_id)
    and host_at(earlier, time) != user_id
    and has_seat
    and not has_gone_since
    and not is_one_open
}

// `host_changes_fairly` says what becomes of a request whose time is up.
pub fn request_ends_fairly(was: Cluster?, now: Cluster?, user_id: Str, time: Moment) -> Bool {
  (some(earlier), some(changed)) = (was, now) else return true
  request = earlier.host_request else return true
  if request.deadline <= time { return true }
  if is_going(earlier, changed, earlier.host_id) or is_going(earlier, changed, request.asker_id) {
    return changed.host_request is none
  }

  is_answer = earlier.host_id == user_id and changed == Cluster { ..earlier, host_request: none }
  changed.host_request == request or is_answer
}

pub fn only_host_changes_code(was: Cluster?, now: Cluster?, user_id: Str, time: Moment) -> Bool {
  (some(earlier), some(changed)) = (was, now) else return true
  changed.code == earlier.code or host_at(earlier, time) == user_id
}

// Otherwise nobody could restart it.
pub fn keeps_a_host(was: Cluster?, now: Cluster?) -> Bool {
  changed = now else return true
  has_host(changed) or (was is some(earlier) and not has_host(earlier))
}

fn has_host(saved: Cluster) -> Bool { saved.has_member(saved.host_id) }

// A game would wait for ever for a move from a person's second seat.
pub fn seats_nobody_twice(was: Cluster?, now: Cluster?) -> Bool {
  changed = now else return true
  changed.has_nobody_twice() or (was is some(earlier) and not earlier.has_nobody_twice())
}

pub fn only_last_person_deletes(was: Cluster?, now: Cluster?, user_id: Str) -> Bool {
  (some(deleted), none) = (was, now) else return true
  deleted.members.all(member => member.is_bot() or member.user_id == user_id)
}

// A new term begins with every person on the list, and each comes off it just when they go.
pub fn tracks_who_has_stayed(was: Cluster?, now: Cluster?) -> Bool {
  (some(earlier), some(changed)) = (was, now) else return true
  is_new_term = changed.latest_term != earlier.latest_term
  ids = changed.stayer_ids else return earlier.stayer_ids is none and not is_new_term
  if is_new_term {
    return ids.all(id => changed.has_member(id))
      and changed.members.all(member => member.is_bot() or ids.any(id => member.user_id == id))
  }

  earlier_ids = earlier.stayer_ids else return false
  ids.all(id => earlier_ids.has(id))
    and earlier_ids.all(id => ids.has(id) != is_going(earlier, changed, id))
}

fn is_going(earlier: Cluster, changed: Cluster, user_id: Str) -> Bool {
  earlier.has_member(user_id) and not changed.has_member(user_id)
}

pub fn is_joining(was: Cluster?, now: Cluster?, user_id: Str) -> Bool {
  now?.has_member(user_id) == true and was?.has_member(user_id) != true
}

fn is_in(saved: Cluster?, member: Member) -> Bool {
  saved is some(found) and found.members.has(member)
}
