// Replacing a host who has gone. A player asks, and takes over unless the host answers in time.
import calls
import server/backend { Tx, User }
import server/jobs
import ./access
import ./cluster { Cluster, HostRequest }
import ./cluster_rules
import ./state { database, State }

const time_to_answer = 5m

export mutation ask(user: User, edit db: State, edit tx: Tx, id: Text) {
  claim succeeds == may_ask(old db, user.id, id, old tx.now)
  claim if succeeds { db.clusters.row(id)?.host_request?.asker_id == user.id }

  saved = access.cluster_to_ask_for(db, user, id, tx.now)
  if saved.host_request is not none { fail calls.invalid("Someone has already asked to be host.") }
  host_request = HostRequest { asker_id: user.id, deadline: tx.now + time_to_answer }
  db.clusters.put(id, Cluster { ..saved, host_request })
}

spec fn may_ask(db: State, user_id: Str, id: Str, now: Moment) -> Bool {
  db.clusters.row(id) is some(saved)
    and cluster_rules.may_ask_to_be_host(db.saved_game(id, saved.latest_term), saved, user_id, now)
}

export mutation answer(user: User, edit db: State, edit tx: Tx, id: Text) {
  spec was = (old db).clusters.row(id)
  spec is_in_time = was?.host_request is some(request) and old tx.now < request.deadline
  claim succeeds == (is_in_time and was?.host_id == user.id and (old db).is_member(id, user.id))
  claim if succeeds and was is some(earlier) {
    db.clusters.row(id) == Cluster { ..earlier, host_request: none }
  }

  saved = access.hosted_cluster(db, user, id, tx.now)
  if saved.host_request is none { fail calls.invalid("Nobody is asking to be host now.") }
  db.clusters.put(id, Cluster { ..saved, host_request: none })
}

pub fn grant_unanswered_requests() {
  jobs.when_due(database, db => db.clusters.times(it => it.request_deadline), grant)
}

fn grant(edit db: State, edit tx: Tx, id: Text) {
  claim if (old db).clusters.row(id) is some(was)
      and was.host_request is some(request)
      and request.deadline <= old tx.now {
    db.clusters.row(id) == Cluster { ..was, host_id: request.asker_id, host_request: none }
  }

  claim db.changes_only_cluster(old db, id) and access.show_the_same_games(old db, db)

  saved = db.clusters.get(id) else panic("a cluster that's due is there")
  db.clusters.put(id, saved.as_of(tx.now))
}
