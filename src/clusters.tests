import test_tabs { css, open_tab }
import server/scenarios
import ./account { join_by_form, joined }
import ./main { play }

with scenarios

test "the first screen lists only one's own clusters, newest first" with test_tabs {
  play(() => {
    _ = joined("Bo").send(Server.clusters.create("Not Ann's"))
    tab = open_tab("/")
    join_by_form(tab, "Ann")
    expect tab.is_visible("You aren't in a cluster yet.")
    for name in ["Lunch", "Game night"] {
      tab.type("Cluster name", name)
      tab.click("Create a cluster")
      tab.visit("/")
    }

    expect tab.texts(css(".cluster-card h2")) == ["Game night", "Lunch"]
  })
}
