// Replacing a host who has gone. A player asks, and takes over unless the host answers in time.
import calls
import server/backend { Tx, User }
import server/jobs
import ./access
import ./cluster { Cluster, HostRequest }
import ./state { database, State }

const time_to_answer = 5m

export mutation ask(user: User, edit db: State, edit tx: Tx, id: Text) {
  saved = access.cluster_to_ask_for(db, user, id, tx.now)
  if saved.host_request is not none { fail calls.invalid("Someone has already asked to be host.") }
  host_request = HostRequest { asker_id: user.id, deadline: tx.now + time_to_answer }
  db.clusters.put(id, Cluster { ..saved, host_request })
}

export mutation answer(user: User, edit db: State, edit tx: Tx, id: Text) {
  saved = access.hosted_cluster(db, user, id, tx.now)
  if saved.host_request is none { fail calls.invalid("Nobody is asking to be host now.") }
  db.clusters.put(id, Cluster { ..saved, host_request: none })
}

pub fn grant_unanswered_requests() {
  jobs.when_due(database, db => db.clusters.times(it => it.request_deadline), grant)
}

fn grant(edit db: State, edit tx: Tx, id: Text) {
  saved = db.clusters.get(id) else panic("a cluster that's due is there")
  db.clusters.put(id, saved.as_of(tx.now))
}
