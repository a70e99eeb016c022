// What the server saves, and the rules that it follows. Rows are held in memory, and each change is
// synced to a log on disk before the reply is sent.
import server/members
import server/saved_state
import server/store
import ./cluster { Cluster }

pub data ClusterIndexes { member: store.Index<Text> }

pub ClusterIndexes is store.Indexes<Text, Cluster> {
  fn add_keys(edit self, _id: Text, saved: Cluster) {
    for each_member in saved.members {
      if each_member.user_id is some(user_id) { @member.add(user_id) }
    }
  }
}

pub type State {
  pub names: store.Table<Text, Text> = store.Table(),  // by user id
  pub clusters: store.Table<Text, Cluster, store.InMemory, ClusterIndexes> = store.Table(),
}

pub State is store.Tables

pub const database = saved_state.Database<State>.new()

// Users sign in by name, and their session is in a cookie.
pub const store_options: saved_state.Options = saved_state.Options {
  members: members.Options { token_transport: :cookie },
}

pub State is saved_state.Stored {
  keeps_members = true

  // This runs after every change, whichever mutation, job or sign-up made it. If a rule is broken,
  // nothing is saved.
  fn rules(before: State, after: State, edit tx: saved_state.Tx) {
    State { names, clusters } = after

    only_own_name = names.all_changes(before.names, (member_id, _, _) => member_id == tx.user_id)
    tx.guard_rule("nobody sets someone else's name", only_own_name)

    founded_alone = clusters.all_changes(before.clusters, (_, was, now) => {
      founded = now else return true
      was is not none or founded.host_id == tx.user_id
    })

    tx.guard_rule("whoever creates a cluster is its host", founded_alone)
  }
}
