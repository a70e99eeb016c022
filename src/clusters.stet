// Creating a cluster, joining one and leaving it.
import calls
import server/backend { Tx, User }
import ../share/names { bot_names }
import ./access
import ./account
import ./cluster { Cluster, max_clusters_each, Member }
import ./invite_code
import ./state { State }

pub type ClusterName = cluster.ClusterName

// What a cluster's latest game wants of one member.
pub type Activity = idle | to_move | waiting | sitting_out

pub data ClusterCard { key id: Text, name: Text, members: List<Text>, activity: Activity }
pub data ListedMember { key name: Text, is_host: Bool, is_me: Bool, is_bot: Bool }
pub data ShownRequest { asker: Text, deadline: Moment }

pub data Lobby {
  name: Text,
  code: Text,
  members: List<ListedMember>,
  is_host: Bool,
  host_request: ShownRequest?,
  latest_term: Int,
  activity: Activity,
}

pub data Invitation { name: Text, members: List<Text> }

export query mine(user: User, db: State) -> List<ClusterCard> {
  access.clusters_of(db, user).map(((id, saved)) => ClusterCard {
    id,
    name: saved.name,
    members: saved.members.map(member => member.name),
    activity: activity_of(db, user, id, saved),
  })
}

export query lobby(user: User, db: State, id: Text) -> Lobby {
  claim if succeeds {
    db.is_member(id, user.id) and db.clusters.row(id)?.code == result.code
  }

  saved = access.own_cluster(db, user, id)
  members = saved.members.map(member => ListedMember {
    name: member.name,
    is_host: member.user_id == saved.host_id,
    is_me: member.user_id == user.id,
    is_bot: member.is_bot(),
  })

  host_request = saved.host_request.map(request => {
    asker = saved.members.first_where(member => member.user_id == request.asker_id) else never
    ShownRequest { asker: asker.name, deadline: request.deadline }
  })

  Lobby {
    name: saved.name,
    code: saved.code,
    members,
    is_host: access.is_host(user, saved),
    host_request,
    latest_term: saved.latest_term,
    activity: activity_of(db, user, id, saved),
  }
}

fn activity_of(db: State, user: User, id: Str, saved: Cluster) -> Activity {
  if saved.latest_term == 0 { return :idle }
  match access.sight_of_game(db, user, id, saved.latest_term) {
    :own_seat(known) => if known.has_moved() { :waiting } else { :to_move }
    :nothing => :sitting_out
    :everything(_) => :idle
  }
}

export query invitation(_user: User, db: State, code: Text) -> Invitation {
  claim succeeds == any id: Text { db.clusters.row(id)?.code == invite_code.from_typed(code) }

  (_, saved) = access.inviting_cluster(db, code)
  Invitation { name: saved.name, members: saved.members.map(member => member.name) }
}

// Returns the new cluster's id.
export mutation create(user: User, edit db: State, edit tx: Tx, name: ClusterName) -> Text {
  id = tx.new_id()
  code = invite_code.draw()
  db.clusters.insert(id, Cluster { name, code, host_id: user.id, members: [as_member(db, user)] })
  check_not_in_too_many(db, user)
  id
}

// Returns the cluster's id. Joining a second time changes nothing.
export mutation join(user: User, edit db: State, code: Text) -> Text {
  claim if succeeds {
    (old db).clusters.row(result)?.code == invite_code.from_typed(code)
      and db.is_member(result, user.id)
      and db.clusters.differs_only_at((old db).clusters, result)
  }

  var (id, saved) = access.inviting_cluster(db, code)
  if not saved.has_member(user.id) {
    saved.add(as_member(db, user))
    db.clusters.put(id, saved)
    check_not_in_too_many(db, user)
  }

  id
}

fn check_not_in_too_many(db: State, user: User) {
  if db.clusters.count_by(it => it.member, user.id) > max_clusters_each {
    fail calls.invalid("You can be in up to {max_clusters_each} clusters. Leave one to make room.")
  }
}

export mutation new_code(user: User, edit db: State, edit tx: Tx, id: Text) {
  spec was = (old db).clusters.row(id)?.as_of(old tx.now)
  claim succeeds == (was?.host_id == user.id and (old db).is_member(id, user.id))
  claim if succeeds and was is some(earlier) {
    db.clusters.row(id) is some(later) and later == Cluster { ..earlier, code: later.code }
  }

  claim db.changes_only_cluster(old db, id) and access.show_the_same_games(old db, db)

  saved = access.hosted_cluster(db, user, id, tx.now)
  db.clusters.put(id, Cluster { ..saved, code: invite_code.draw() })
}

export mutation add_bot(user: User, edit db: State, edit tx: Tx, id: Text) {
  var saved = access.hosted_cluster(db, user, id, tx.now)
  name = bot_names.first_where(it => saved.members.all(member => member.name != it))
    else fail calls.invalid("Every bot is here already.")
  saved.add(Member { name, user_id: none })
  db.clusters.put(id, saved)
}

export mutation leave(user: User, edit db: State, edit tx: Tx, id: Text) {
  saved = access.cluster_to_change(db, user, id, tx.now)
  save_without(edit db, tx, id, saved, as_member(db, user))
}

export mutation remove(user: User, edit db: State, edit tx: Tx, id: Text, name: Text) {
  saved = access.hosted_cluster(db, user, id, tx.now)
  leaver = saved.members.first_where(member => member.name == name)
    else fail calls.invalid("They have already left.")

  // A person who is removed still knows the old code.
  code = if leaver.is_bot() { saved.code } else { invite_code.draw() }
  save_without(edit db, tx, id, Cluster { ..saved, code }, leaver)
}

fn as_member(db: State, user: User) -> Member {
  Member { name: account.name_of(db, user.id), user_id: user.id }
}

fn save_without(edit db: State, tx: Tx, id: Str, saved: Cluster, leaver: Member) {
  smaller = saved.without(leaver) else return delete(edit db, id)
  var running = access.running_game(db, tx, id)
  if edit running is some(played)
      and played.deal.players.any(it => leaver.is_known_as(it.name, it.user_id)) {
    played.call_off()
    db.put_game(id, saved.latest_term, played)
  }

  db.clusters.put(id, smaller)
}

fn delete(edit db: State, id: Str) {
  db.clusters.remove(id)
  _ = db.games.remove_range(:under(id))
}
