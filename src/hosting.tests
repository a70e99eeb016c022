import test_tabs { css }
import server/scenarios { wait }
import ./clusters
import ./games { Party, started }
import ./main { play }

with scenarios

const four: [Str] = ["Ann", "Bo", "Cy", "Di"]

// Bo stays in every scene, so this asks him.
fn host_of(party: Party) -> Text {
  members = party.people[1].send(Server.clusters.lobby(party.id)).members
  members.filter(it => it.is_host).map(it => it.name).join(" and ")
}

test "a player becomes host when their request has gone unanswered for five minutes"
    with test_tabs {
  play(() => {
    party = started(four)
    [ann, _, cy, _] = party.people else never
    party.write(1, 1, 0, "anyone there?")
    (before, known) = (ann.send(Server.clusters.lobby(party.id)), party.known_to(1))
    tab = cy.open_tab("/clusters/{party.id}")
    tab.click("Ask to be host")
    tab.close()
    wait(299s)
    expect host_of(party) == "Ann"
    wait(2s)
    expect host_of(party) == "Cy"

    after = ann.send(Server.clusters.lobby(party.id))
    expect after.code == before.code and after.members.size == 4 and not after.is_host
    expect party.known_to(1) == known and known.round == 1 and known.outbox.size == 1
    expect ann.send(Server.games.call_off(party.id, 1)) fails e and e.kind is :forbidden
    cy.send(Server.games.call_off(party.id, 1))
  })
}
