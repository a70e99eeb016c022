// What a player is shown of the others' moves, before making their own and after.
import test_tabs { BoundingBox, BrowserTab, css }
import server/scenarios { becomes_true, wait }
import ../share/basics { Round, Seat }
import ./main { play }
import ./party { Party, send_note, started }

with scenarios, test_tabs

// Makes a move in a Post-mortem with Raft, which differs in every secret way as `variant` does.
fn move(party: Party, seat: Seat, variant: Bool = false) {
  other = if variant { party.people.size } else { (seat + 1) % party.people.size }
  match party.known_to(seat).round {
    some(round) => party.write(round, seat, other, if variant { "Ann>Raft, me 99" } else { "hi" })
    none => party.name_leader(seat, other, if variant { [other] } else { [] })
  }
}

fn sign(tab: BrowserTab) -> List<Text> { tab.texts(css(".movers p, .movers li")) }

fn form_boxes(tab: BrowserTab) -> List<BoundingBox> {
  tab.bounding_boxes(css(".move, .move label, .move input, .move button"))
}

test "before she moves, a player sees who has, and is told when she's the last" {
  set_time_limit(2m)
  (turn, is_voting) = each(("round", false), ("vote", true))
  play(() => {
    party = started(["Ann", "Bo", "Cy"], bots: 1, kind: :post_mortem)
    if is_voting { party.play_rounds() }
    tab = party.tab_of(0)
    tab.resize(360, 640)
    tab.click("Cy")
    mark = css(".report .seat-1 input")
    if is_voting { tab.click(mark) } else { tab.type("Your note", "Ann 4") }
    at_first = ["The {turn} waits for you and 2 others.", "Bo hasn't moved", "Cy hasn't moved"]
    expect sign(tab) == at_first
    boxes = form_boxes(tab)

    for (seat, shown) in [
      (1, ["The {turn} waits for you and 1 other.", "Bo has moved", "Cy hasn't moved"]),
      (2, ["The {turn} waits only for you.", "Bo has moved", "Cy has moved"]),
    ] {
      move(party, seat)
      expect becomes_true(2s, () => sign(tab) == shown)
      expect form_boxes(tab) == boxes and tab.is_checked("Cy")
      expect if is_voting { tab.is_checked(mark) } else { tab.value("Your note") == "Ann 4" }
    }

    if is_voting { return }
    tab.click("Send")
    expect becomes_true(2s, () => tab.is_visible("Round 2 of 6")) and sign(tab) == at_first
  })
}

test "once she has moved, the sign gives way to the names of the people who haven't" {
  play(() => {
    party = started(bots: 1)
    tab = party.tab_of(0)
    send_note(tab, "Bo", "hi")
    expect tab.is_visible("Waiting for Bo, Cy") and sign(tab).is_empty()
    party.write(1, 2, 0, "hi")
    expect becomes_true(2s, () => tab.is_visible("Waiting for Bo"))
  })
}

// ## Any table, in any order

const people_names: [Str] = ["Ann", "Bartholomews", "WWWWWWWWWWWW", "דן", "Di", "Jo"]

type PeopleCount = Size where 2 <= it <= 6
type Moves = List<(u8, Bool)> where it.size <= 8

// What's expected is worked out from who has moved alone, so it can tell no secret of a move.
test "the sign and the title say just who has moved, whatever their moves were" (
  size: PeopleCount,
  viewer_pick: u8,
  is_voting: Bool,
  moves: Moves,
) {
  set_time_limit(2m)
  play(() => {
    party = started(people_names[..size], bots: 1, kind: :post_mortem)
    viewer = Int(viewer_pick) % size
    if is_voting { party.play_rounds() }
    tab = party.tab_of(viewer)
    others = List.filled_by(size, seat => seat).filter(seat => seat != viewer)
    var moved = Set<Seat>()
    for (pick, variant) in moves + [(0, true)] {
      seat = others[Int(pick) % others.size]
      if moved.has(seat) { continue }
      move(party, seat, variant)
      moved.add(seat)
      wait(2s)
      expect sign(tab)[1..] == others.map(other => {
        "{people_names[other]} {if moved.has(other) { "has" } else { "hasn't" }} moved"
      })

      expect sign(tab)[0].ends_with("only for you.") == (moved.size == others.size)
      expect tab.title() == "Your move · Who Is Leader Now"
    }
  })
}

test "at a full table, nobody's move shifts the form" {
  set_time_limit(2m)
  width = each(320, 360, 1280)
  play(() => {
    party = started(people_names, bots: 1, kind: :post_mortem)
    tab = party.tab_of(0)
    tab.resize(width, 640)
    boxes = form_boxes(tab)
    for seat in 1..6 {
      move(party, seat)
      expect becomes_true(2s, () => sign(tab).has("{people_names[seat]} has moved"))
      expect form_boxes(tab) == boxes and not tab.overflows_horizontally(css("html"))
    }
  })
}

test "someone who plays with bots alone is never shown waiting for one" {
  play(() => {
    expect sign(started(["Ann"], bots: 2).tab_of(0)) == ["The round waits only for you."]
  })
}
