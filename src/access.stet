// Who may see and do what. Queries and mutations get their rows from these functions, and don't
// test the user themselves.
import server/backend { User }
import ./cluster { Cluster }
import ./state { State }

// The user's clusters with their ids, newest first.
pub fn clusters_of(db: State, user: User) -> List<(Text, Cluster)> {
  db.clusters.all_with_key(it => it.member, user.id).reversed().to_list()
}
