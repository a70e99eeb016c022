// What a player is shown of the others' moves, before making their own.
import test_tabs { BoundingBox, BrowserTab, css }
import server/scenarios { becomes_true, wait }
import ../share/basics { Round, Seat }
import ./clusters { gathered }
import ./games { Party }
import ./main { play }
import ./playing { tab_of }

with scenarios, test_tabs

// A Post-mortem in which Raft has the last seat.
fn with_a_bot(names: [Str]) -> Party {
  (id, people) = gathered(names)
  people[0].send(Server.clusters.add_bot(id))
  _ = people[0].send(Server.games.restart(id, :flaky, :untimed, :post_mortem))
  Party { id, people }
}

// Makes a move that differs in every secret way as `variant` does.
fn move(party: Party, seat: Seat, variant: Bool = false) {
  other = if variant { party.people.size } else { (seat + 1) % party.people.size }
  match party.known_to(seat).round {
    some(round) => party.write(round, seat, other, if variant { "Ann>Raft, me 99" } else { "hi" })
    none => party.people[seat].send(
      Server.games.name_leader(party.id, 1, other, if variant { [other] } else { [] })
    )
  }
}

fn sign(tab: BrowserTab) -> List<Text> { tab.texts(css(".movers p, .movers li")) }

fn form_boxes(tab: BrowserTab) -> List<BoundingBox> {
  tab.bounding_boxes(css(".move, .move label, .move input, .move button"))
}

test "before she moves, a player sees who has, and is told when she's the last" {
  set_time_limit(2m)
  (turn, is_voting) = each(("round", false), ("vote", true))
  play(() => {
    party = with_a_bot(["Ann", "Bo", "Cy"])
    if is_voting { party.play_rounds() }
    tab = tab_of(party, 0)
    tab.resize(360, 640)
    tab.click("Cy")
    mark = css(".report .seat-1 input")
    if is_voting { tab.click(mark) } else { tab.type("Your note", "Ann 4") }
    at_first = ["The {turn} waits for you and 2 others.", "Bo hasn't moved", "Cy hasn't moved"]
    expect sign(tab) == at_first
    boxes = form_boxes(tab)

    for (seat, shown) in [
      (1, ["The {turn} waits for you and 1 other.", "Bo has moved", "Cy hasn't moved"]),
      (2, ["The {turn} waits only for you.", "Bo has moved", "Cy has moved"]),
    ] {
      move(party, seat)
      expect becomes_true(2s, () => sign(tab) == shown)
      expect form_boxes(tab) == boxes and tab.is_checked("Cy")
      expect if is_voting { tab.is_checked(mark) } else { tab.value("Your note") == "Ann 4" }
    }

    if is_voting { return }
    tab.click("Send")
    expect becomes_true(2s, () => tab.is_visible("Round 2 of 6")) and sign(tab) == at_first
  })
}
