import server/access_test { Customer }
import server/scenarios
import server/two_worlds
import ../share/basics { Link }
import ./account { joined }
import ./clusters { code_of }
import ./games { Party, started }
import ./main { play }

with scenarios

// This finds each export by itself, and fails if a user can see or change what's another's.
test "each route keeps users apart" {
  set_time_limit(5m)
  access_test.run(play, set_up_users, [
    :shared("/_calls/account/join"),

    // A code works for whoever has it.
    :shared("/_calls/clusters/invitation /_calls/clusters/join"),
  ])
}

// This is called for each of two users, on one server.
fn set_up_users(name: Str) -> Customer {
  (user, signed_out) = (joined(name), joined("old{name}"))
  expect signed_out.post("/_calls/sign_out", "").status() == 204

  (friend, spare) = (joined("pal{name}"), joined("spare{name}"))
  id = user.send(Server.clusters.create("{name}'s cluster"))
  for guest in [copy friend, copy spare, joined("ex{name}")] {
    _ = guest.send(Server.clusters.join(code_of(user, id)))
  }

  user.send(Server.clusters.remove(id, "ex{name}"))
  play_into_third_game(Party { id, people: [user, friend, spare] })
  Customer {
    people: [user, friend],
    refused: [(signed_out, "/_calls/account/my_name"), (friend, only_for_the_host)],
    leavers: [(spare, user.new_call(Server.clusters.remove(id, "spare{name}")))],
  }
}

const only_for_the_host = """
  /_calls/clusters/add_bot /_calls/clusters/remove /_calls/games/restart /_calls/games/call_off
  """

fn play_into_third_game(party: Party) {
  (host, restarting) = (party.people[0], Server.games.restart(party.id, :flaky))
  _ = host.send(restarting)
  party.play_rounds()
  party.vote([0, 0, 0])
  host.send(Server.games.call_off(party.id, host.send(restarting)))
  _ = host.send(restarting)
}

// ## Secrets among the players
// Each of these plays a scene twice, changing only a secret, and fails if any route then sends an
// outsider something different. Ann is the host.

// The replay is meant to show every note once the game is over, and these routes can end it. To try
// a restart, the test first calls the game off.
const ending_the_game: [Str] = [
  "POST /_calls/games/call_off",
  "POST /_calls/games/restart",
  "POST /_calls/clusters/remove",
  "POST /_calls/clusters/leave",
]

test "not even the host can tell what was written between others, or to whom" {
  set_time_limit(5m)
  two_worlds.run(play, worlds => {
    party = started(["Ann", "Bo", "Cy", "Di"])
    bo = party.people[1]
    _ = worlds.secretly_either(
      owner: bo,
      outsiders: [party.people[0]],
      () => bo.post_call(Server.games.send(party.id, 1, 1, 2, "for Cy")),
      () => bo.post_call(Server.games.send(party.id, 1, 1, 3, "something for Di")),
    )
    for from in [0, 2, 3] { party.write(1, from, 1, "hello") }
  }, except: ending_the_game)
}

test "a recipient can't tell that a note is on its way" {
  set_time_limit(5m)
  two_worlds.run(play, worlds => {
    party = started()
    bo = party.people[1]
    _ = worlds.secretly_either(
      owner: bo,
      outsiders: [party.people[0], party.people[2]],
      () => bo.post_call(Server.games.send(party.id, 1, 1, 0, "for Ann")),
      () => bo.post_call(Server.games.send(party.id, 1, 1, 2, "something for Cy")),
    )
  })
}

test "a note that's sent over a broken link reaches nobody" {
  set_time_limit(5m)
  two_worlds.run(play, worlds => {
    party = started()
    Link { from, to } = party.find_broken_link()
    (sender, others) = (party.people[from], [0, 1, 2].filter(seat => seat != from))
    _ = worlds.secretly_either(
      owner: sender,
      outsiders: others.map(seat => party.people[seat]),
      () => sender.post_call(Server.games.send(party.id, 1, 3, to, "one thing")),
      () => sender.post_call(Server.games.send(party.id, 1, 3, to, "another")),
    )
    for seat in others { party.write(3, seat, from, "hello") }
  }, except: ending_the_game)
}

test "nobody can tell whom another player has named" {
  set_time_limit(5m)
  two_worlds.run(play, worlds => {
    party = started()
    party.play_rounds()
    bo = party.people[1]
    _ = worlds.secretly_either(
      owner: bo,
      outsiders: [party.people[0], party.people[2]],
      () => bo.post_call(Server.games.name_leader(party.id, 1, 0)),
      () => bo.post_call(Server.games.name_leader(party.id, 1, 2)),
    )
  })
}
