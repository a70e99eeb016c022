// Games that are played by calling the server directly, as anyone could.
import tasks
import server/scenarios { anonymous, kill, start }
import ../share/outcome { Outcome }
import ./account { joined }
import ./clusters
import ./main { play }
import ./party { gathered, Party, started }
import ./samples { sample_game }

with scenarios

fn outcome_of(party: Party) -> Outcome? {
  :over(shown) = party.board_of(0) else return none
  shown.outcome
}

test "a game runs through six rounds and a vote, and survives a restart of the server" {
  play(() => {
    party = started()
    party.play_rounds(last: 3)
    known = party.known_to(1)
    kill()
    start([])
    expect party.known_to(1) == known and known.round == 4

    party.play_rounds(first: 4)

    // Each of the six links was used three times, and one of them is broken.
    expect [0, 1, 2].sum(seat => party.known_to(seat).inbox.size) == 15
    freshest = [0, 1, 2].max_by(seat => party.known_to(seat).freshness) else never
    party.vote([freshest, freshest, freshest])
    expect outcome_of(party) == :perfect
  })
}

test "only the host restarts a cluster, with three players or more, and one game at a time" {
  play(() => {
    party = gathered(["Ann", "Bo"])
    (people, restarting) = (party.people, Server.games.restart(party.id, :flaky))
    expect people[0].send(restarting) fails e and e.message.contains("at least 3 players")
    party.admit(joined("Cy"))
    expect people[1].send(restarting) fails e and e.kind is :forbidden
    expect people[0].send(restarting) == 1
    expect people[0].send(restarting) fails e and e.message == "A game is already running."
  })
}

test "a cluster can play 500 games, and then keeps their replays" {
  set_time_limit(2m)
  play(() => {
    var party = gathered()
    for _ in 0..500 {
      party.restart()
      party.call_off()
    }

    expect party.restart() fails e and e.message.contains("Create a new one")
    expect outcome_of(Party { ..party, term: 1 }) == :called_off
  })
}

test "when everyone sends twice at once, each has one note and one round closes" {
  play(() => {
    simulate(only: [], () => {
      party = started()
      replies = tasks.map_index(6, i => {
        party.people[i % 3].post_call(Server.games.send(party.id, 1, 1, (i + 1) % 3, "try {i}"))
      })

      expect replies.count(reply => reply.status() == 200) == 3
      for seat in 0..3 {
        expect party.known_to(seat).outbox.size == 1 and party.known_to(seat).round == 2
      }
    })
  })
}

test "a round's last note is saved once, even if the server crashes or its disk fails" {
  play(() => {
    party = started()
    party.write(1, 1, 0, "first")
    party.write(1, 2, 0, "second")
    ann = party.people[0].with_header("idempotency-key", "last-note")
    sending = Server.games.send(party.id, 1, 1, 1, "last")
    _ = simulate(() => ann.post_call(sending))
    ann.send(sending)
    expect party.known_to(0).outbox.size == 1 and party.known_to(0).round == 2
  })
}

test "a latecomer sits out, and a stranger sees nothing" {
  play(() => {
    (party, di) = (started(), joined("Di"))
    (looking, sending) =
      (Server.games.board(party.id, 1), Server.games.send(party.id, 1, 1, 1, "hi"))
    expect anonymous().send(looking) fails e and e.kind is :signed_out
    expect di.send(looking) fails e and e.kind is :not_found
    expect di.send(sending) fails e and e.kind is :not_found

    party.admit(di)
    expect di.send(looking) is :sitting_out
    expect di.send(sending) fails e and e.kind is :forbidden
    di.send(Server.clusters.leave(party.id))
    expect outcome_of(party) is none
  })
}

test "only the host calls a game off, and an old screen can't touch the next one" {
  play(() => {
    party = started()
    (ann, calling_off) = (party.people[0], Server.games.call_off(party.id, 1))
    expect party.people[1].send(calling_off) fails e and e.kind is :forbidden
    ann.send(calling_off)
    expect outcome_of(party) == :called_off

    _ = ann.send(Server.games.restart(party.id, :flaky))
    expect ann.send(calling_off) fails e and e.message == "This game is already over."
    expect party.write(1, 0, 1, "late") fails e and e.message == "This game is already over."
    expect Party { ..party, term: 2 }.known_to(0).outbox.is_empty()
  })
}

test "a game is called off if a player leaves or is removed, and they lose all access" {
  play(() => {
    party = started()
    if each(true, false) {
      party.people[1].send(Server.clusters.leave(party.id))
    } else {
      party.people[0].send(Server.clusters.remove(party.id, "Bo"))
    }

    expect outcome_of(party) == :called_off
    expect party.board_of(1) fails e and e.kind is :not_found
    expect party.write(1, 1, 0, "still here") fails e and e.kind is :not_found
    for call in [Server.games.name_leader(party.id, 1, 0), Server.games.call_off(party.id, 1)] {
      expect party.people[1].send(call) fails e and e.kind is :not_found
    }

    expect party.people[1].send(Server.games.restart(party.id, :flaky)) fails e
      and e.kind is :not_found
  })
}

test "removing a bot calls its game off, unless it came late, and leaves the other bots" {
  play(() => {
    party = started(["Ann"], bots: 2)
    (id, ann) = (party.id, party.people[0])
    party.add_bots(1)
    ann.send(Server.clusters.remove(id, "Zab"))
    expect outcome_of(party) is none

    ann.send(Server.clusters.remove(id, "Raft"))
    expect outcome_of(party) == :called_off
    expect ann.send(Server.clusters.lobby(id)).members.map(it => it.name) == ["Ann", "Paxos"]
  })
}

test "a move at the deadline is refused, even if the turn hasn't been closed yet" {
  timed = Game { ..sample_game(), deadline: Moment.epoch() + 45s }
  expect check_in_time(timed, Moment.epoch() + 44s) succeeds
  expect check_in_time(timed, Moment.epoch() + 45s) fails e and e.message.contains("has run out")
}
