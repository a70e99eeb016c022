// Games with a clock. A turn closes when its time is up, whether or not anyone is looking.
import server/backend { Now, Tx, User }
import server/jobs
import server/private_rows
import ./state { database, State }
import ./turns

// A page counts down by this, since its own device's clock may be wrong.
export query server_time(_user: User, now: Now) -> Moment { now }

pub fn close_late_turns() {
  jobs.when_due(database, db => db.games.times(it => it.deadline), close_late_turn)
}

fn close_late_turn(edit db: State, edit tx: Tx, key: (Text, Int)) {
  claim if (old db).saved_game(key.0, key.1) is some(was)
      and was.deadline is some(end)
      and end <= old tx.now {
    db.saved_game(key.0, key.1) is some(now) and turns.has_closed(was, now)
  }

  stored = db.games.get(key) else panic("a game that's due is there")
  var played = copy (stored.read(private_rows.read_as(stored.owner)) else never)
  turns.close_if_ready(edit played, tx.now)
  db.put_game(key.0, key.1, played)
}
