// Creating a cluster, and finding one's own.
import server/backend { Tx, User }
import ./access
import ./account
import ./cluster { Cluster, Member }
import ./state { State }

pub type ClusterName = cluster.ClusterName

pub data ClusterCard { key id: Text, name: Text, members: List<Text> }

export query mine(user: User, db: State) -> List<ClusterCard> {
  access.clusters_of(db, user).map(((id, saved)) => ClusterCard {
    id,
    name: saved.name,
    members: saved.members.map(member => member.name),
  })
}

// Returns the new cluster's id.
export mutation create(user: User, edit db: State, edit tx: Tx, name: ClusterName) -> Text {
  id = tx.new_id()
  host = Member { name: account.name_of(db, user.id), user_id: user.id }
  db.clusters.insert(id, Cluster { name, host_id: user.id, members: [host] })
  id
}
