import server/access_test { Customer }
import server/scenarios
import ./account { joined }
import ./clusters { code_of }
import ./games { Party }
import ./main { play }

with scenarios

// This finds each export by itself, and fails if a user can see or change what's another's.
test "each route keeps users apart" {
  set_time_limit(5m)
  access_test.run(play, set_up_users, [
    :shared("/_calls/account/join"),

    // A code works for whoever has it.
    :shared("/_calls/clusters/invitation /_calls/clusters/join"),
  ])
}

// This is called for each of two users, on one server.
fn set_up_users(name: Str) -> Customer {
  (user, signed_out) = (joined(name), joined("old{name}"))
  expect signed_out.post("/_calls/sign_out", "").status() == 204

  (friend, spare) = (joined("pal{name}"), joined("spare{name}"))
  id = user.send(Server.clusters.create("{name}'s cluster"))
  for guest in [copy friend, copy spare, joined("ex{name}")] {
    _ = guest.send(Server.clusters.join(code_of(user, id)))
  }

  user.send(Server.clusters.remove(id, "ex{name}"))
  play_into_third_game(Party { id, people: [user, friend, spare] })
  Customer {
    people: [user, friend],
    refused: [(signed_out, "/_calls/account/my_name"), (friend, only_for_the_host)],
    leavers: [(spare, user.new_call(Server.clusters.remove(id, "spare{name}")))],
  }
}

const only_for_the_host = "/_calls/clusters/remove /_calls/games/restart /_calls/games/call_off"

fn play_into_third_game(party: Party) {
  (host, restarting) = (party.people[0], Server.games.restart(party.id, :flaky))
  _ = host.send(restarting)
  party.play_rounds()
  party.vote([0, 0, 0])
  host.send(Server.games.call_off(party.id, host.send(restarting)))
  _ = host.send(restarting)
}
