// These tests break each rule in `State.rules` on purpose. The mutations never do, so nothing else
// would notice if a rule were weakened or removed.
import ./cluster { Member }

fn person(id: Str) -> Member { Member { name: id, user_id: id } }
fn bot() -> Member { Member { name: "Raft", user_id: none } }

// Ann hosts Bo and a bot.
fn lunch() -> Cluster {
  Cluster {
    name: "Lunch",
    code: "CODE",
    host_id: "ann",
    members: [person("ann"), person("bo"), bot()],
  }
}

fn state_with_lunch() -> State {
  var db = State {}
  db.clusters.insert("lunch", lunch())
  db
}

// Returns the name of the rule that stops `user_id` from making this edit, if one does.
fn broken_rule(before: State, user_id: Str, make_edit: fn(edit State)) -> Text? {
  var after = copy before, tx = saved_state.fake_tx(user_id, Moment.epoch())
  make_edit(edit after)
  saved_state.run_rules(before, after, edit tx)
  tx.broken_rule.map(rule => "{rule.text()}")
}

fn may_save_cluster(user_id: Str, changed: Cluster) -> Bool {
  broken_rule(state_with_lunch(), user_id, db => db.clusters.put("lunch", changed)) is none
}

test "nobody sets someone else's name" {
  expect broken_rule(State {}, "ann", db => db.names.put("ann", "Ann")) is none
  expect broken_rule(State {}, "bo", db => db.names.put("ann", "Ann")) is not none
}

test "people join by themselves, and only the host adds a bot" {
  with_cy = Cluster { ..lunch(), members: lunch().members + [person("cy")] }
  expect may_save_cluster("cy", with_cy) and not may_save_cluster("ann", with_cy)

  with_bot = Cluster { ..lunch(), members: lunch().members + [Member { ..bot(), name: "Zab" }] }
  expect may_save_cluster("ann", with_bot) and not may_save_cluster("bo", with_bot)
}

test "only the host removes someone else" {
  without_bo = Cluster { ..lunch(), members: [person("ann"), bot()] }
  expect may_save_cluster(each("ann", "bo"), without_bo) and not may_save_cluster("cy", without_bo)
  expect not may_save_cluster("bo", Cluster { ..lunch(), members: [person("ann"), person("bo")] })
  expect broken_rule(state_with_lunch(), "bo", db => db.clusters.remove("lunch")) is not none
}

test "whoever creates a cluster is its host, until they hand over" {
  expect not may_save_cluster("bo", Cluster { ..lunch(), host_id: "bo" })
  founded = Cluster { ..lunch(), members: [person("bo")] }
  expect broken_rule(State {}, "bo", db => db.clusters.put("new", founded)) is not none
}
