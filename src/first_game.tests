// README.md's "A first game", step by step. If this has to change, so does that.
import test_tabs { css, open_tab }
import server/scenarios { wait }
import ./account { join_by_form }
import ./fixed_deal { usual_deal }
import ./main { play }
import ./party { freshest_on_map }

with scenarios, test_tabs

test "a newcomer gets from the first screen to the replay of a game with two bots" {
  play(() => {
    tab = open_tab("/")
    join_by_form(tab, "Ann")
    tab.type("Cluster name", "Practice")
    tab.click("Create a cluster")
    for _ in 0..2 {
      wait(1s)
      tab.click("Add a bot")
    }

    usual_deal.load_dice()
    tab.click("Restart the cluster")
    for round in 1..=6 {
      wait(2s)
      tab.click(if round % 2 == 1 { "Raft" } else { "Paxos" })
      tab.click("Add {freshest_on_map(tab)}")
      tab.click("Send")
    }

    wait(1s)
    tab.click(freshest_on_map(tab).cut(' ').0)
    tab.click("Lock it in")
    expect tab.texts(css("h1")) == ["Perfect election"]
    expect tab.is_visible("You win! Everyone named Raft, who was the freshest, with 87.")
    expect tab.texts(css(".step li")) == ["Ann couldn't reach Paxos", "Raft couldn't reach Ann"]

    wait(1s)
    tab.click("Play the replay")
    expect tab.is_visible("Round 1: 3 of 3 arrived")
    expect tab.texts(css("tbody tr"))[..6] == [
      "Ann 40 1 Ann Raft Arrived",
      "I have 87, the highest so far. 1 Raft Paxos Arrived",
      "I have 12, the highest so far. 1 Paxos Ann Arrived",
      "Ann 40 2 Ann Paxos Vanished",
      "I have 87, the highest so far. 2 Raft Ann Vanished",
      "I have 12. Highest so far: Raft 87. 2 Paxos Ann Arrived",
    ]
  })
}
