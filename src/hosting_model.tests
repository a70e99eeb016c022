// Compares the server with a plain model of who is host, over drawn sequences of events.
import server/scenarios { kill, start, TestClient, wait }
import ./account { joined }
import ./clusters
import ./games
import ./hosting
import ./main { play }
import ./party { code_of, started }

with scenarios

const names: [Str] = ["Ann", "Bo", "Cy", "Di", "Ed"]

type Person = Size where it < 5

type Event =
  | asks(Person)
  | answers(Person)
  | leaves(Person)
  | is_removed(Person)
  | joins(Person)
  | new_code
  | new_game
  | short_wait
  | long_wait
  | crash

type Events = List<Event> where it.size <= 40

// It starts with the first four people in a game.
data Model {
  members: List<Person> = [0, 1, 2, 3],
  entitled: List<Person> = [0, 1, 2, 3],
  host: Person = 0,
  asker: Person? = none,
  unanswered_for: Duration = 0s,
}

// Two short waits fall just short of five minutes, and a long one just passes them.
fn length_of(event: Event) -> Duration {
  if event is :short_wait { 145s } else { 302s }
}

// Returns whether the event is accepted.
fn Model.apply(edit self, event: Event) -> Bool {
  match event {
    :asks(who) => {
      if who == @host or not @entitled.has(who) or @asker is not none { return false }
      @asker = who
      @unanswered_for = 0s
    }
    :answers(who) => {
      if who != @host or @asker is none { return false }
      @asker = none
    }
    :leaves(who) | :is_removed(who) => {
      if not @members.has(who) { return false }
      @members.retain(other => other != who)
      @entitled.retain(other => other != who)
      if @asker == who or @host == who { @asker = none }
      if @host == who and @members.first() is some(next) { @host = next }
    }
    :joins(who) => if not @members.has(who) { @members.push(who) }
    :new_game => {
      if @members.size < 3 { return false }
      @entitled = @members
    }
    :short_wait | :long_wait => {
      @unanswered_for += length_of(event)
      if @unanswered_for >= 5m and @asker.take() is some(asker) { @host = asker }
    }
    :new_code | :crash => {}
  }

  true
}

fn is_accepted(event: Event, id: Text, people: [TestClient], host: TestClient) -> Bool {
  reply = match event {
    :asks(who) => people[who].post_call(Server.hosting.ask(id))
    :answers(who) => people[who].post_call(Server.hosting.answer(id))
    :leaves(who) => people[who].post_call(Server.clusters.leave(id))
    :is_removed(who) => host.post_call(Server.clusters.remove(id, names[who]))
    :joins(who) => people[who].post_call(Server.clusters.join(code_of(host, id)))
    :new_code => host.post_call(Server.clusters.new_code(id))
    :new_game => {
      shown = host.send(Server.clusters.lobby(id))
      if shown.activity is not :idle { host.send(Server.games.call_off(id, shown.latest_term)) }
      host.post_call(Server.games.restart(id, :flaky))
    }
    :short_wait | :long_wait => {
      wait(length_of(event))
      return true
    }
    :crash => {
      kill()
      start([])
      return true
    }
  }

  expect reply.status() < 500
  reply.status() == 200
}

test "the server agrees with a plain model of who is host" (events: Events) {
  set_time_limit(5m)
  play(() => {
    party = started(names[..4])
    (id, people) = (party.id, party.people + [joined(names[4])])
    var model = Model {}
    for event in events {
      was_accepted = is_accepted(event, id, people, people[model.host])
      expect was_accepted == model.apply(event)
      if model.members.is_empty() { return }

      shown = people[model.host].send(Server.clusters.lobby(id))
      expect shown.is_host and shown.members.size == model.members.size
      expect shown.host_request?.asker == model.asker.map(who => "{names[who]}")
    }
  })
}
