// Restarting a cluster from its lobby.
import test_tabs { css }
import server/scenarios { becomes_true, wait }
import ./main { play }
import ./party { ann, bo, gathered }

with scenarios, test_tabs

test "a restart takes everyone in the lobby to the game, and they can still go back" {
  play(() => {
    party = gathered(["Ann", "Bo"])
    (host, guest) = (party.lobby_tab_of(ann), party.lobby_tab_of(bo))
    expect host.is_visible("You need 1 more server") and not host.is_visible("Restart the cluster")
    party.add_bots(2)
    wait(2s)
    expect host.texts(css("[name=damage] ~ small")) == ["2 dead", "4 dead", "6 dead"]
    expect guest.is_visible("Waiting for the host to restart it")

    host.click("Meltdown")
    host.click("45 sec")
    host.click("Restart the cluster")
    for tab in [host, guest] {
      expect becomes_true(2s, () => tab.is_visible("Round 1 of 6")) and tab.is_visible("6 of 12")
      expect becomes_true(1s, () => tab.is_visible("0:45"))
    }

    guest.back()
    wait(2s)
    expect guest.is_visible("Back to the game")
  })
}

test "the host picks the kind, which is an Election unless they say, and everyone sees it" {
  (picked, label) = each((false, "Election"), (true, "Post-mortem"))
  play(() => {
    party = gathered()
    (host, guest) = (party.lobby_tab_of(ann), party.lobby_tab_of(bo))
    expect host.is_checked("Election")
    if picked { host.click("Post-mortem") }
    host.click("Meltdown")
    host.click("2 min")
    host.click("Restart the cluster")
    for tab in [host, guest] {
      expect becomes_true(2s, () => tab.is_visible("Round 1 of 6"))
      expect tab.texts(css("nav .badge")) == [label] and tab.is_visible("3 of 6")
    }

    expect party.known_to(bo).deadline is not none
    party.call_off()
    expect becomes_true(2s, () => guest.is_visible("Called off"))
    expect guest.texts(css("nav .badge")) == [label]
    guest.visit("/clusters/{party.id}")
    expect guest.texts(css(".record tbody td"))[..3] == ["Term 1", label, "Called off"]
  })
}

test "a game that the host sits through ends by itself, and her picks last until a reload" {
  play(() => {
    tab = gathered(["Ann"], bots: 2).lobby_tab_of(ann)
    picks = ["Post-mortem", "Meltdown", "45 sec"]
    for pick in picks { tab.click(pick) }
    tab.click("Restart the cluster")
    wait(320s)
    expect tab.texts(css("h1")) == ["Split brain"]
    expect tab.has_text(css(".verdict"), "not everyone named a leader in time")
    expect tab.has_text(css("section h2"), "Every note 12 sent")

    tab.click("Play again")
    expect picks.all(pick => tab.is_checked(pick))
    expect tab.texts(css(".luck tbody tr"))[2].starts_with("Ann 0 0 –")
    tab.reload()
    expect ["Election", "Degraded", "None"].all(pick => tab.is_checked(pick))
  })
}
