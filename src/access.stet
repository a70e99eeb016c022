// Who may see and do what. Queries and mutations get their rows from these functions, and don't
// test the user themselves.
import calls
import server/backend { User }
import ./cluster { Cluster }
import ./invite_code
import ./state { State }

// The user's clusters with their ids, newest first.
pub fn clusters_of(db: State, user: User) -> List<(Text, Cluster)> {
  db.clusters.all_with_key(it => it.member, user.id).reversed().to_list()
}

// A stranger gets the same answer as they would for a cluster that doesn't exist.
pub fn own_cluster(db: State, user: User, id: Str) -> Cluster {
  claim if succeeds {
    any member in result.members { member.user_id == user.id }
  }

  if db.clusters.get(id) is some(saved) and saved.has_member(user.id) { return saved }
  fail calls.not_found("You aren't in this cluster. Ask its host for an invitation.")
}

pub fn is_host(user: User, saved: Cluster) -> Bool { saved.host_id == user.id }

pub fn hosted_cluster(db: State, user: User, id: Str) -> Cluster {
  saved = own_cluster(db, user, id)
  if not is_host(user, saved) { fail calls.forbidden("Only the host can do that.") }
  saved
}

// The code is all that it takes to be invited. Returns the cluster with its id.
pub fn inviting_cluster(db: State, code: Str) -> (Text, Cluster) {
  db.clusters.find(it => it.code, invite_code.from_typed(code))
    else fail calls.not_found("No cluster has that code. It may have changed, so ask the host.")
}
