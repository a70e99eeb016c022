import test_tabs { css }
import server/scenarios { wait }
import ../share/setup { Pace }
import ./clusters
import ./games { Party, started }
import ./history
import ./main { play }

with scenarios

const four: [Str] = ["Ann", "Bo", "Cy", "Di"]

// Bo stays in every scene, so this asks him.
fn host_of(party: Party) -> Text {
  members = party.people[1].send(Server.clusters.lobby(party.id)).members
  members.filter(it => it.is_host).map(it => it.name).join(" and ")
}

test "a player becomes host when their request has gone unanswered for five minutes"
    with test_tabs {
  play(() => {
    party = started(four)
    [ann, _, cy, _] = party.people else never
    party.write(1, 1, 0, "anyone there?")
    (before, known) = (ann.send(Server.clusters.lobby(party.id)), party.known_to(1))
    tab = cy.open_tab("/clusters/{party.id}")
    tab.click("Ask to be host")
    tab.close()
    wait(299s)
    expect host_of(party) == "Ann"
    wait(2s)
    expect host_of(party) == "Cy"

    after = ann.send(Server.clusters.lobby(party.id))
    expect after.code == before.code and after.members.size == 4 and not after.is_host
    expect party.known_to(1) == known and known.round == 1 and known.outbox.size == 1
    expect ann.send(Server.games.call_off(party.id, 1)) fails e and e.kind is :forbidden
    cy.send(Server.games.call_off(party.id, 1))
  })
}

// How far the latest game had got when its host vanished.
type Stage = in_a_round | at_the_vote | decided | called_off

test "whenever the host vanishes, any player can get the group playing again, with its record"
    with test_tabs {
  (stage, seat, pace) = (each(Stage.all), each(1, 3), each(Pace.untimed, :brisk))
  play(() => {
    party = started(four, pace: pace)
    (id, heir) = (party.id, party.people[seat])
    if stage is :at_the_vote | :decided { party.play_rounds() }
    if stage is :decided { party.vote([0, 0, 0, 0]) }
    if stage is :called_off { party.people[0].send(Server.games.call_off(id, 1)) }

    tab = heir.open_tab("/clusters/{id}")
    tab.click("Ask to be host")
    tab.close()
    wait(301s)
    heir.send(Server.clusters.remove(id, "Ann"))
    expect heir.send(Server.games.restart(id, :flaky)) == 2
    expect heir.send(Server.history.recent(id)).map(it => it.term) == [1]
  })
}
