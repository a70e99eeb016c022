// Post-mortems, played against the server and through the page.
import test_tabs { css }
import server/scenarios { becomes_true }
import ./clusters { gathered }
import ./games { Party }
import ./main { play }
import ./playing { names }

with scenarios, test_tabs

test "the host picks the kind, which is an Election unless they say, and everyone sees it" {
  (picked, label) = each((false, "Election"), (true, "Post-mortem"))
  play(() => {
    (id, people) = gathered(names)
    (host, bo) = (people[0].open_tab("/clusters/{id}"), people[1].open_tab("/clusters/{id}"))
    expect host.is_checked("Election")
    if picked { host.click("Post-mortem") }
    host.click("Meltdown")
    host.click("2 min")
    host.click("Restart the cluster")
    for tab in [host, bo] {
      expect becomes_true(2s, () => tab.is_visible("Round 1 of 6"))
      expect tab.texts(css("nav .badge")) == [label] and tab.is_visible("3 of 6")
    }

    expect Party { id, people }.known_to(1).deadline is not none
    people[0].send(Server.games.call_off(id, 1))
    expect becomes_true(2s, () => bo.is_visible("Called off"))
    expect bo.texts(css("nav .badge")) == [label]
    bo.visit("/clusters/{id}")
    expect bo.texts(css("tbody td"))[..3] == ["Term 1", label, "Called off"]
  })
}
