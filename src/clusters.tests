import tasks
import test_tabs { css, open_tab }
import server/saved_state
import server/scenarios { becomes_true, kill, start, wait }
import ./account { join_by_form, joined }
import ./games
import ./main { play }
import ./party { code_of, gathered, Party, started }
import ./samples { short_code, with_old_cluster }

with scenarios

test "the first screen lists only one's own clusters, newest first" with test_tabs {
  play(() => {
    _ = joined("Bo").send(Server.clusters.create("Not Ann's"))
    tab = open_tab("/")
    join_by_form(tab, "Ann")
    expect tab.is_visible("You aren't in a cluster yet.")
    for name in ["Lunch", "Game night"] {
      tab.type("Cluster name", name)
      tab.click("Create a cluster")
      tab.visit("/")
    }

    expect tab.texts(css(".cluster-card h2")) == ["Game night", "Lunch"]
  })
}

test "a newcomer follows the host's link, makes an account and joins" with test_tabs {
  play(() => {
    Party { id, people, .. } = gathered(["Ann"])
    (host, path) = (people[0].open_tab("/clusters/{id}"), "/join/{code_of(people[0], id)}")
    expect host.is_visible("Whoever joins can read this cluster's earlier replays.")
    host.click("Copy link")
    expect host.copied() is some(link) and link.ends_with(path)

    guest = open_tab(path, browser: "phone")
    join_by_form(guest, "Bo")
    expect guest.is_visible("Already here: Ann")
    guest.click("Join this cluster")
    expect guest.address() == "/clusters/{id}" and not guest.is_visible("Remove Ann")
    expect becomes_true(2s, () => host.texts(css(".roster strong")) == ["Ann", "Bo"])
    expect guest.texts(css(".roster li")) == ["Ann host", "Bo you"]
    expect host.is_visible("2 of 7")
  })
}

test "a code can be typed in lower case, and a wrong one is explained" with test_tabs {
  play(() => {
    Party { id, people, .. } = gathered(["Ann"])
    tab = joined("Bo").open_tab("/")
    tab.type("Invite code", "AAAAAAAA")
    tab.click("Join")
    expect tab.has_text(css("main"), "No cluster has that code.")
    wait(1s)
    tab.type("Invite code", code_of(people[0], id).lower_ascii())
    tab.click("Join")
    expect tab.address() == "/clusters/{id}"
  })
}

test "joining twice takes one seat, and of three who race for the last, one gets it" {
  play(() => {
    Party { id, people, .. } = gathered(["Ann", "Bo", "Cy", "Di", "Ed", "Flo"])
    code = code_of(people[0], id)
    _ = people[1].send(Server.clusters.join(code))
    late = ["Gus", "Hal", "Ivy"].map(name => joined(name))
    replies = tasks.map_index(late.size, i => late[i].post_call(Server.clusters.join(code)))
    expect replies.count(reply => reply.status() == 200) == 1
    expect replies.count(reply => reply.contains("This cluster is full.")) == 2
  })
}

test "a person can be in 20 clusters, and has to leave one to create or join another" {
  play(() => {
    (bos_code, ann) = (gathered(["Bo"]).code(), joined("Ann"))
    ids = List.filled_by(20, _ => ann.send(Server.clusters.create("Game night")))
    one_more = each(Server.clusters.create("One more"), Server.clusters.join(bos_code))
    expect ann.send(one_more) fails e and e.message.contains("Leave one")
    expect ann.send(Server.clusters.join(code_of(ann, ids[0]))) == ids[0]

    ann.send(Server.clusters.leave(ids[0]))
    _ = ann.send(one_more)
    expect ann.send(Server.clusters.mine()).size == 20
  })
}

test "only the host removes someone, who then can't come back with the old code" with test_tabs {
  play(() => {
    Party { id, people, .. } = gathered()
    old_code = code_of(people[1], id)
    expect people[2].send(Server.clusters.remove(id, "Bo")) fails e and e.kind is :forbidden

    host = people[0].open_tab("/clusters/{id}")
    host.click("Remove Bo")
    host.click("Remove")
    expect host.texts(css(".roster strong")) == ["Ann", "Cy"]
    expect people[1].send(Server.clusters.lobby(id)) fails e and e.kind is :not_found
    expect people[1].send(Server.clusters.join(old_code)) fails e and e.kind is :not_found
  })
}

test "a host who leaves hands over, and the last to leave deletes the cluster" with test_tabs {
  play(() => {
    Party { id, people, .. } = gathered()
    (code, tab) = (code_of(people[0], id), people[0].open_tab("/clusters/{id}"))
    tab.click("Leave the cluster")
    tab.click("Leave")
    expect tab.is_visible("You aren't in a cluster yet.")
    expect people[1..].map(it => it.send(Server.clusters.lobby(id)).is_host) == [true, false]

    for person in people[1..] { person.send(Server.clusters.leave(id)) }
    expect people[0].send(Server.clusters.invitation(code)) fails e and e.kind is :not_found
  })
}

test "only the host adds bots, until the cluster is full, and a bot never becomes the host"
    with test_tabs {
  play(() => {
    Party { id, people, .. } = gathered(["Ann"])
    (code, host, bo) = (code_of(people[0], id), people[0].open_tab("/clusters/{id}"), joined("Bo"))
    host.click("Add a bot")
    expect host.texts(css(".roster strong")) == ["Ann", "Raft"]
    _ = bo.send(Server.clusters.join(code))
    expect bo.send(Server.clusters.add_bot(id)) fails e and e.kind is :forbidden

    people[0].send(Server.clusters.leave(id))
    for _ in 0..5 { bo.send(Server.clusters.add_bot(id)) }
    expect bo.send(Server.clusters.add_bot(id)) fails e and e.kind is :invalid
    _ = bo.send(Server.games.restart(id, :flaky))
    bo.send(Server.clusters.leave(id))
    expect bo.send(Server.clusters.invitation(code)) fails e and e.kind is :not_found
  })
}

// ## A new code

test "a new code shuts out someone who left, and lets a newcomer in" with test_tabs {
  play(() => {
    party = started(["Ann", "Bo", "Cy", "Di"])
    [ann, bo, _, di] = party.people else never
    (id, old_code) = (party.id, code_of(di, party.id))
    di.send(Server.clusters.leave(id))
    (old_link, bos_lobby) = (di.open_tab("/join/{old_code}"), bo.open_tab("/clusters/{id}"))
    expect old_link.is_visible("Join this cluster") and not bos_lobby.is_visible("New code")

    ann.open_tab("/clusters/{id}").click("New code")
    expect di.send(Server.clusters.join(old_code)) fails e and e.kind is :not_found
    expect becomes_true(2s, () => old_link.has_text(css("h1"), "No cluster has that code."))

    code = code_of(bo, id)
    expect code != old_code and code.size == 12
    expect becomes_true(2s, () => bos_lobby.texts(css(".invite-code")) == [code])
    expect joined("Ed").send(Server.clusters.join(code)) == id
  })
}

test "only the host draws a new code, which leaves a running game as it was" {
  play(() => {
    party = started(["Ann", "Bo", "Cy", "Di"])
    [ann, bo, ..] = party.people else never
    (before, known) = (bo.send(Server.clusters.lobby(party.id)), party.known_to(1))
    expect bo.send(Server.clusters.new_code(party.id)) fails e and e.kind is :forbidden
    expect code_of(bo, party.id) == before.code

    ann.send(Server.clusters.new_code(party.id))
    after = bo.send(Server.clusters.lobby(party.id))
    expect after.code != before.code and after == Lobby { ..before, code: after.code }
    expect party.known_to(1) == known and known.round == 1
    party.write(1, 1, 0, "still playing")
  })
}

test "a new code has 12 characters, in place of an older one of 8" {
  var db = with_old_cluster([]), tx = saved_state.fake_tx("ann", Moment.epoch())
  ann = backend.fake_user("ann")
  expect invitation(ann, db, short_code).name == "Lunch"
  new_code(ann, edit db, edit tx, "old")
  expect lobby(ann, db, "old").code.size == 12
  expect invitation(ann, db, short_code) fails calls.CallError(e) and e.kind is :not_found
}

type Guest = Size where 1 <= it <= 3
type Traffic = leaves(Guest) | is_removed(Guest) | joins(Guest) | crash
type Evening = List<Traffic> where it.size <= 8

test "however people came and went, the host can void every code that they saw" (evening: Evening)
    with test_tabs {
  set_time_limit(5m)
  play(() => {
    party = started(["Ann", "Bo", "Cy", "Di"])
    (id, people, ann) = (party.id, party.people, party.people[0])
    var seen: List<Text> = [code_of(ann, id)], is_in = [true; 4]
    for step in evening {
      match step {
        :leaves(guest) if is_in[guest] => {
          people[guest].send(Server.clusters.leave(id))
          is_in[guest] = false
        }
        :is_removed(guest) if is_in[guest] => {
          ann.send(Server.clusters.remove(id, people[guest].send(Server.account.my_name())))
          is_in[guest] = false
          seen.push(code_of(ann, id))
        }
        :joins(guest) => {
          party.admit(people[guest])
          is_in[guest] = true
        }
        :crash => {
          kill()
          start([])
        }
        else => {}
      }

      expect seen.last() == code_of(ann, id)
    }

    ann.open_tab("/clusters/{id}").click("New code")
    for code in seen {
      for guest in people[1..] {
        expect guest.send(Server.clusters.invitation(code)) fails e and e.kind is :not_found
        expect guest.send(Server.clusters.join(code)) fails e and e.kind is :not_found
      }
    }
  })
}
