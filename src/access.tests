import server/access_test { Customer }
import server/scenarios { Reply, TestClient, wait }
import server/two_worlds
import ../share/basics { Link }
import ../share/setup { Kind }
import ./account { joined }
import ./clusters
import ./fixed_deal { FixedDeal, usual_deal }
import ./games
import ./hosting
import ./luck
import ./main { play }
import ./party { code_of, gathered, Party, started }

with scenarios

// This finds each export by itself, and fails if a user can see or change what's another's.
test "each route keeps users apart" {
  set_time_limit(5m)
  access_test.run(play, set_up_users, [
    :shared("/_calls/account/join"),

    // A code works for whoever has it.
    :shared("/_calls/clusters/invitation /_calls/clusters/join"),
  ])
}

// This is called for each of two users, on one server.
fn set_up_users(name: Str) -> Customer {
  (user, signed_out) = (joined(name), joined("old{name}"))
  expect signed_out.post("/_calls/sign_out", "").status() == 204

  (friend, spare) = (joined("pal{name}"), joined("spare{name}"))
  id = user.send(Server.clusters.create("{name}'s cluster"))
  for guest in [copy friend, copy spare, joined("ex{name}")] {
    _ = guest.send(Server.clusters.join(code_of(user, id)))
  }

  user.send(Server.clusters.remove(id, "ex{name}"))
  play_into_third_game(Party { id, people: [user, friend, spare] })
  Customer {
    people: [user, friend],
    refused: [(signed_out, "/_calls/account/my_name"), (friend, only_for_the_host)],
    leavers: [(spare, user.new_call(Server.clusters.remove(id, "spare{name}")))],
  }
}

const only_for_the_host = """
  /_calls/clusters/add_bot /_calls/clusters/remove /_calls/games/restart /_calls/games/call_off
  /_calls/clusters/new_code /_calls/hosting/answer
  """

fn play_into_third_game(take party: Party) {
  party.restart()
  party.play_rounds()
  party.vote([0, 0, 0])
  party.people[1].send(Server.hosting.ask(party.id))
  party.people[0].send(Server.hosting.answer(party.id))
  party.restart()
  party.call_off()
  party.restart()
}

// ## Secrets among the players
// Each of these plays a scene twice, changing only a secret, and fails if any route then sends an
// outsider something different. Ann is the host.

// The replay is meant to show every note once the game is over, and these routes can end it. To try
// a restart, the test first calls the game off.
const ending_the_game: [Str] = [
  "POST /_calls/games/call_off",
  "POST /_calls/games/restart",
  "POST /_calls/clusters/remove",
  "POST /_calls/clusters/leave",
]

// The test can't get this route to work before the vote, so a scene has to ask for its refusals.
fn vote_too_early(party: Party, voters: [Int]) {
  for voter in voters {
    for leader in 0..party.people.size {
      expect party.name_leader(voter, leader) fails e and e.kind is :invalid
    }
  }
}

test "not even the host can tell what was written between others, or to whom" {
  set_time_limit(5m)
  two_worlds.run(play, worlds => {
    party = started(["Ann", "Bo", "Cy", "Di"])
    bo = party.people[1]
    _ = worlds.secretly_either(
      owner: bo,
      outsiders: [party.people[0]],
      () => bo.post_call(Server.games.send(party.id, 1, 1, 2, "for Cy")),
      () => bo.post_call(Server.games.send(party.id, 1, 1, 3, "something for Di")),
    )
    for from in [0, 2, 3] { party.write(1, from, 1, "hello") }
    vote_too_early(party, [0])
  }, except: ending_the_game)
}

test "becoming host, and drawing a new code, show a player no more of the game" {
  set_time_limit(5m)
  two_worlds.run(play, worlds => {
    party = started(["Ann", "Bo", "Cy", "Di"])
    [ann, bo, cy, _] = party.people else never
    _ = worlds.secretly_either(
      owner: bo,
      outsiders: [cy],
      () => bo.post_call(Server.games.send(party.id, 1, 1, 0, "for Ann")),
      () => bo.post_call(Server.games.send(party.id, 1, 1, 3, "something for Di")),
    )
    for from in [0, 2, 3] { party.write(1, from, 1, "hello") }
    cy.send(Server.hosting.ask(party.id))
    wait(301s)
    cy.send(Server.clusters.new_code(party.id))
    ann.send(Server.hosting.ask(party.id))
    cy.send(Server.hosting.answer(party.id))
    vote_too_early(party, [2])
  }, except: ending_the_game)
}

test "a recipient can't tell that a note is on its way" {
  set_time_limit(5m)
  two_worlds.run(play, worlds => {
    party = started()
    bo = party.people[1]
    _ = worlds.secretly_either(
      owner: bo,
      outsiders: [party.people[0], party.people[2]],
      () => bo.post_call(Server.games.send(party.id, 1, 1, 0, "for Ann")),
      () => bo.post_call(Server.games.send(party.id, 1, 1, 2, "something for Cy")),
    )
    vote_too_early(party, [0, 2])
  })
}

test "a note that's sent over a broken link reaches nobody" {
  set_time_limit(5m)
  two_worlds.run(play, worlds => {
    party = started()
    Link { from, to } = party.find_broken_link()
    (sender, others) = (party.people[from], [0, 1, 2].filter(seat => seat != from))
    _ = worlds.secretly_either(
      owner: sender,
      outsiders: others.map(seat => party.people[seat]),
      () => sender.post_call(Server.games.send(party.id, 1, 3, to, "one thing")),
      () => sender.post_call(Server.games.send(party.id, 1, 3, to, "another")),
    )
    for seat in others { party.write(3, seat, from, "hello") }
    vote_too_early(party, others)
  }, except: ending_the_game)
}

test "nobody can tell whom another player has named" {
  set_time_limit(5m)
  two_worlds.run(play, worlds => {
    party = started()
    party.play_rounds()
    bo = party.people[1]
    _ = worlds.secretly_either(
      owner: bo,
      outsiders: [party.people[0], party.people[2]],
      () => bo.post_call(Server.games.name_leader(party.id, 1, 0)),
      () => bo.post_call(Server.games.name_leader(party.id, 1, 2)),
    )
  })
}

test "nobody can tell what another player has marked" {
  set_time_limit(5m)
  two_worlds.run(play, worlds => {
    party = started(kind: :post_mortem, deal: usual_deal)
    party.play_rounds()
    bo = party.people[1]
    _ = worlds.secretly_either(
      owner: bo,
      outsiders: [party.people[0], party.people[2]],
      () => bo.post_call(Server.games.name_leader(party.id, 1, 1, [])),
      () => bo.post_call(Server.games.name_leader(party.id, 1, 1, [0, 2])),
    )
  })
}

// ## Secrets of the deal

// Each of these deals has one dead link, which is either one of Ann's own or not.
const ann_to_bo = Link { from: 0, to: 1 }
const bo_to_cy = Link { from: 1, to: 2 }

// Has the host ask for a game with this deal. The worlds compare her reply too.
fn restart_reply(party: Party, numbers: List<Int>, dead: Link, kind: Kind = :election) -> Reply {
  FixedDeal { numbers, dead: [dead] }.load_dice()
  party.people[0].post_call(Server.games.restart(party.id, :flaky, :untimed, kind))
}

// How far a scene goes before the outsiders try every route.
type Stage = about_to_write | written | about_to_vote | voted

// Ann writes to Bo in odd rounds, and names him. Di joins too late to play.
fn play_until(party: Party, di: TestClient, stage: Stage) {
  ann = party.people[0]
  party.admit(di)
  party.play_rounds(last: 2)
  vote_too_early(party, [0])
  if stage is :about_to_vote | :voted { party.play_rounds(first: 3) }
  move = match stage {
    :written => Server.games.send(party.id, 1, 3, 1, "are you there?")
    :voted => Server.games.name_leader(party.id, 1, 1)
    else => return
  }

  ann.send(move)
  expect ann.send(move) fails e and e.kind is :invalid
  expect di.send(move) fails e and e.kind is :forbidden
}

test "a sender can't tell whether their note arrived, even if they're the host" {
  set_time_limit(5m)
  stage = each(Stage.all)
  two_worlds.run(play, worlds => {
    (party, di) = (gathered(), joined("Di"))
    _ = worlds.secretly_either(
      owner: party.people[1],
      outsiders: [party.people[0], di],
      () => restart_reply(party, [40, 87, 12], ann_to_bo),
      () => restart_reply(party, [40, 87, 12], bo_to_cy),
    )
    play_until(party, di, stage)
  }, except: ending_the_game)
}

test "nobody can tell another player's number, or whether their own is the highest" {
  set_time_limit(5m)
  stage = each(Stage.all)
  two_worlds.run(play, worlds => {
    (party, di) = (gathered(), joined("Di"))
    _ = worlds.secretly_either(
      owner: party.people[1],
      outsiders: [party.people[0], di],
      () => restart_reply(party, [40, 87, 55], bo_to_cy),
      () => restart_reply(party, [40, 5, 12], bo_to_cy),
    )
    play_until(party, di, stage)
  }, except: ending_the_game)
}

test "the Luck table of earlier games tells nothing of a running one's numbers or dead links" {
  set_time_limit(5m)
  two_worlds.run(play, worlds => {
    party = started(deal: FixedDeal { numbers: [40, 87, 12], dead: [ann_to_bo] })
    ann = party.people[0]
    party.play_rounds(last: 2)
    party.call_off()
    _ = worlds.secretly_either(
      owner: party.people[1],
      outsiders: [ann],
      () => restart_reply(party, [40, 87, 55], ann_to_bo),
      () => restart_reply(party, [40, 5, 12], bo_to_cy),
    )
    Party { ..party, term: 2 }.play_rounds()
    expect ann.send(Server.luck.standings(party.id)) is some(rows) and rows.all(it => it.sent == 2)
  }, except: ending_the_game)
}

test "a player can't tell whether a link that they read, write or mark is dead" {
  set_time_limit(5m)
  two_worlds.run(play, worlds => {
    party = gathered()
    _ = worlds.secretly_either(
      owner: party.people[1],
      outsiders: [party.people[0]],
      () => restart_reply(party, [40, 87, 12], ann_to_bo, kind: :post_mortem),
      () => restart_reply(party, [40, 87, 12], bo_to_cy, kind: :post_mortem),
    )
    for from in 0..3 { party.write(1, from, (from + 1) % 3, "Ann>Bo>Cy") }
    party.play_rounds(first: 2)
    party.name_leader(0, 1, [1])
  }, except: ending_the_game)
}

// The tests above leave these routes out. This calls each in a way that leaves the game running.
test "a route that could end the game tells no secret when it doesn't" {
  numbers = each([40, 87, 55], [40, 5, 12])
  (dead, secret_seat) = each((ann_to_bo, 0), (bo_to_cy, 2))
  is_voting = each(false, true)
  play(() => {
    party = started(deal: FixedDeal { numbers, dead: [dead] })
    (id, ann, cy, di) = (party.id, party.people[0], party.people[2], joined("Di"))
    for latecomer in [copy di, joined("Ed")] { party.admit(latecomer) }

    if is_voting {
      party.play_rounds()
      party.name_leader(1, secret_seat)
    } else {
      party.write(1, 1, secret_seat, "a secret")
    }

    restarting = Server.games.restart(id, :flaky)
    expect ann.send(restarting) fails e and e.message == "A game is already running."
    expect cy.send(restarting) fails e and e.message == "Only the host can do that."
    expect cy.send(Server.games.call_off(id, 1)) fails e
      and e.message == "Only the host can do that."
    expect ann.post_call(Server.clusters.remove(id, "Ed")).body == "null"
    expect di.post_call(Server.clusters.leave(id)).body == "null"
    expect party.board_of(0) is :playing(_)
  })
}
