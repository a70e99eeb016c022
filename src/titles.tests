// What a tab's title says about whose move it is.
import test_tabs { BrowserTab }
import server/scenarios { becomes_true, wait }
import ./account { joined }
import ./clusters { code_of }
import ./games { Party, started }
import ./main { play }
import ./playing { tab_of }

with scenarios, test_tabs

fn says_your_move(tab: BrowserTab) -> Bool { tab.title().starts_with("Your move") }

test "a tab that's left on a replay, the list or the lobby says when the next game wants a move" {
  play(() => {
    first = started()
    first.play_rounds()
    first.vote([0, 0, 0])
    (id, ann, bo) = (first.id, first.people[0], first.people[1])
    elsewhere = bo.open_tab("/clusters/{bo.send(Server.clusters.create("Lunch"))}")
    (replay, list) = (tab_of(first, 1), bo.open_tab("/"))
    replay.hide()

    second = Party { ..first, term: ann.send(Server.games.restart(id, :flaky)) }
    expect becomes_true(5s, () => says_your_move(replay) and says_your_move(list))
    expect elsewhere.title() == "Lunch"
    expect replay.address() == "/clusters/{id}/terms/1" and replay.is_visible("Term 1")
    tabs = [copy replay, copy list, bo.open_tab("/clusters/{id}")]
    expect tabs.all(says_your_move)

    di = joined("Di")
    _ = di.send(Server.clusters.join(code_of(ann, id)))
    latecomer = ["/", "/clusters/{id}", "/clusters/{id}/terms/1", "/clusters/{id}/terms/2"].map(
      address => di.open_tab(address)
    )
    expect not latecomer.any(says_your_move)

    second.write(1, 1, 0, "from my phone")
    expect becomes_true(5s, () => not tabs.any(says_your_move))
    for from in [0, 2] { second.write(1, from, 1, "hello") }
    expect becomes_true(5s, () => tabs.all(says_your_move))
    expect not latecomer.any(says_your_move)

    ann.send(Server.games.call_off(id, 2))
    expect becomes_true(5s, () => not tabs.any(says_your_move))
    expect tabs.map(tab => tab.title())
      == ["Term 1 · Game night", "Who Is Leader Now", "Game night"]
  })
}
