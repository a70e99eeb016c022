import test_tabs { css, open_tab }
import server/scenarios
import ./account { join_by_form }
import ./main { play }
import ./party { ann, started }

with scenarios, test_tabs

test "how to play explains both games, to a visitor and to a player" {
  play(() => {
    (visitor, player) = (open_tab("/"), started().tab_of(ann))
    player.resize(360, 700)
    player.click("How to play")
    expect player.bounding_boxes(css("dialog h3"))[0].y > 0.0
    expect visitor.is_visible("Pass notes")
    for tab in [visitor, player] {
      expect tab.texts(css(".kinds h3")) == ["Election", "Post-mortem"]
      expect tab.has_text(css(".kinds"), "Ann>Bo") and tab.has_text(css(".kinds"), "Full recovery")
    }
  })
}

test "someone who has just made an account can open the rules, and close them" {
  play(() => {
    tab = open_tab("/")
    join_by_form(tab, "Ann")
    tab.click("How to play")
    expect tab.has_text(css("dialog"), "Pass notes")
    tab.click("Got it")
    expect not tab.is_visible(css("dialog"))
  })
}
