// What the server saves, and the rules that it follows. Rows are held in memory, and each change is
// synced to a log on disk before the reply is sent.
import server/members
import server/private_rows { Private }
import server/saved_state
import server/store
import ./cluster { Cluster }
import ./cluster_rules
import ./game { Game }

pub data ClusterIndexes { code: store.Index<Text>, member: store.Index<Text> }

pub ClusterIndexes is store.Indexes<Text, Cluster> {
  fn add_keys(edit self, _id: Text, saved: Cluster) {
    @code.add_unique(saved.code)
    for each_member in saved.members {
      if each_member.user_id is some(user_id) { @member.add(user_id) }
    }
  }
}

pub type State {
  pub names: store.Table<Text, Text> = store.Table(),  // by user id
  pub clusters: store.Table<Text, Cluster, store.InMemory, ClusterIndexes> = store.Table(),

  // By the cluster's id and the term. Each row's owner is its cluster.
  pub games: store.Table<(Text, Int), Private<Game>> = store.Table(),
}

pub State is store.Tables

pub fn State.put_game(edit self, cluster_id: Str, term: Int, take played: Game) {
  @games.put((cluster_id, term), Private(cluster_id, played))
}

pub const database = saved_state.Database<State>.new()

// Users sign in by name, and their session is in a cookie.
pub const store_options: saved_state.Options = saved_state.Options {
  members: members.Options { token_transport: :cookie },
}

pub State is saved_state.Stored {
  keeps_members = true

  // This runs after every change, whichever mutation, job or sign-up made it. If a rule is broken,
  // nothing is saved.
  fn rules(before: State, after: State, edit tx: saved_state.Tx) {
    State { names, clusters, games: _ } = after

    only_own_name = names.all_changes(before.names, (member_id, _, _) => member_id == tx.user_id)
    tx.guard_rule("nobody sets someone else's name", only_own_name)

    joins = clusters.all_changes(before.clusters, (_, was, now) => {
      cluster_rules.people_join_by_themselves(was, now, tx.user_id)
    })

    kept_joins = tx.keeps_rule("people join by themselves, and only the host adds a bot", joins)
    proved require kept_joins

    removals = clusters.all_changes(before.clusters, (_, was, now) => {
      cluster_rules.only_host_removes_others(was, now, tx.user_id)
    })

    kept_removals = tx.keeps_rule("only the host removes someone else", removals)
    proved require kept_removals

    hosts = clusters.all_changes(before.clusters, (_, was, now) => {
      cluster_rules.only_host_hands_over(was, now, tx.user_id)
    })

    kept_hosts = tx.keeps_rule("whoever creates a cluster is its host, until they hand over", hosts)
    proved require kept_hosts
  }
}
