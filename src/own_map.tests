// The map that a player is shown during a game.
import test_tabs { BrowserTab, css }
import server/scenarios { becomes_true, wait }
import ../share/basics { Link }
import ./fixed_deal { usual_deal }
import ./main { play }
import ./party { ann, bo, cy, Party, started, trio }

with scenarios, test_tabs

test "the log and the map show just the notes that arrived" {
  play(() => {
    party = started()
    Link { from: unheard, to: reader } = party.find_broken_link()
    heard = 3 - unheard - reader
    party.write(3, unheard, reader, "I have 98")
    party.write(3, heard, reader, "I have 55")
    party.write(3, reader, heard, "hello")

    tab = party.tab_of(reader)
    expect tab.count(css(".received")) == 2 and tab.texts(css(".received .words"))[0] == "I have 55"
    expect tab.texts(css(".node"))[heard] == "{trio[heard]} 55"
    expect tab.texts(css(".node"))[unheard] == "{trio[unheard]} ?"
    expect tab.count(css(".wire.working")) == 1 and tab.count(css(".wire.unknown")) == 2
    expect tab.count(css(".wire.working.from-{heard}.to-{reader}")) == 1
  })
}

test "an arrow starts at its sender, and points at its recipient" {
  play(() => {
    party = started()
    party.write(1, 0, 1, "hello")
    tab = party.tab_of(0)
    expect tab.attribute(css(".node.seat-0"), "transform") == "translate(220 99)"
    expect tab.attribute(css(".node.seat-1"), "transform") == "translate(348 321)"
    expect tab.attribute(css(".wire"), "transform")
      == "translate(220 99) rotate(60) translate(37 7)"
  })
}

test "a player has word of a link that a note came over, or that one which arrived says works" {
  play(() => {
    party = started(kind: :post_mortem, deal: usual_deal)
    party.write(1, cy, ann, "Ann>Cy")
    party.write(1, bo, ann, "Ann>Bo")
    tab = party.tab_of(ann)
    expect tab.count(css(".wire")) == 0 and tab.texts(css(".phrases .small")) == ["+ Ann 40"]

    party.write(1, ann, cy, "Bo>Cy")
    expect becomes_true(2s, () => tab.is_visible("Round 2 of 6"))
    expect tab.count(css(".wire")) == 2
    expect tab.count(css(".wire.working.from-{cy}.to-{ann}")) == 1
    expect tab.count(css(".wire.hearsay.from-{ann}.to-{cy}")) == 1
    expect tab.texts(css(".phrases .small")) == ["+ Ann 40", "+ Ann>Cy", "+ Cy>Ann"]
    wait(1s)
    for phrase in ["Cy>Ann", "Ann 40"] { tab.click("Add {phrase}") }
    expect tab.value("Your note") == "Cy>Ann, Ann 40"

    for round in 2..=6 {
      for from in [ann, bo, cy] { party.write(round, from, (from + 1) % 3, "Cy>Ann") }
    }

    expect becomes_true(2s, () => tab.is_visible("Lock it in"))
    expect tab.texts(css(".report label")) == ["To Bo No word", "To Cy Said to work"]
    expect tab.count(css(".report :checked")) == 0 and tab.count(css(".wire.hearsay")) == 1
  })
}

test "an Election's map and form take no links from notes" {
  play(() => {
    party = started()
    party.write(1, ann, bo, "hello")
    for from in [bo, cy] { party.write(1, from, ann, "Bo>Cy") }
    tab = party.tab_of(ann)
    expect tab.count(css(".wire.working")) > 0
    expect tab.count(css(".hearsay")) == 0 and tab.count(css(".links")) == 0
  })
}

// ## On a phone

const seven: [Str] = [
  "Ann", "Bartholomews", "Christabella", "Di", "Maximilianus", "Wilhelminaaa", "Jo",
]

// In five rounds, each of the others tries to tell Ann that all of their links work.
fn crowded_table() -> Party {
  party = started(seven, kind: :post_mortem)
  for round in 1..=5 {
    party.write(round, ann, round, "hello")
    for from in 1..7 {
      party.write(round, from, ann, "Ann>me>{seven[1 + (from + round - 1) % 6]} {10 * from}")
    }
  }

  party
}

test "a crowded map can be thinned to one sender's hearsay, and fits a phone" {
  set_time_limit(2m)
  play(() => {
    party = crowded_table()
    heard = Set.of(party.known_to(ann).inbox.map(note => note.from)).size
    tab = party.tab_of(ann)
    tab.resize(360, 800)
    expect tab.count(css(".wire.working")) == heard and tab.count(css(".wire.hearsay")) == 6 * heard
    expect tab.count(css(".links button")) == 7 * heard
    expect tab.bounding_boxes(css(".network-map .name"))
      .all(box => box.x >= 0.0 and box.x + box.width <= 360.0)

    tab.type("Show hearsay about links from", "Ann")
    expect tab.count(css(".wire.hearsay")) == heard
      and tab.count(css(".wire.hearsay.from-0")) == heard
    expect tab.count(css(".wire.working")) == heard
    tab.type("Show hearsay about links from", "Everyone")
    expect tab.count(css(".wire.hearsay")) == 6 * heard
  })
}

// Whether all of the target is on a screen of that height, below the bar at its top.
fn is_in_view(tab: BrowserTab, target: Str, height: Int) -> Bool {
  (box, bar) = (tab.bounding_box(target), tab.bounding_box(css(".shell > header")))
  box.y >= bar.y + bar.height and box.y + box.height <= F64(height)
}

// Goes to the map and back, with one tap each way, and finds each of the fields in view again.
fn visit_map(tab: BrowserTab, way_back: Str, fields: [Str], height: Int) {
  map = css(".network-map")
  expect is_in_view(tab, "See the map", height) and not is_in_view(tab, map, height)
  tab.tap("See the map")
  expect is_in_view(tab, map, height) and is_in_view(tab, way_back, height)
  expect tab.is_focused(css("#own-map")) and not is_in_view(tab, "See the map", height)
  wait(1s)
  tab.tap(way_back)
  expect tab.is_focused(css("#own-move")) and is_in_view(tab, "See the map", height)
  for field in fields { expect is_in_view(tab, field, height) }
  wait(1s)
}

test "on a phone, the map is one tap from either form, which keeps what was typed and picked" {
  set_time_limit(2m)
  height = each(640, 800)
  play(() => {
    party = started(seven[..4], bots: 3, kind: :post_mortem)
    for round in 1..=6 {
      for from in 1..4 {
        party.write(round, from, ann, "Ann>me>Raft>Zab>Paxos>me {from}")
      }

      if round < 6 { party.write(round, ann, 1, "hello") }
    }

    tab = party.tab_of(ann)
    tab.resize(1280, 800)
    expect not tab.is_visible("See the map") and not tab.is_visible("Back to your note")
    tab.resize(360, height)
    tab.click("Raft")
    tab.type("Your note", "Zab 86")
    visit_map(tab, "Back to your note", ["Raft", "Your note"], height)
    expect tab.is_checked("Raft") and tab.value("Your note") == "Zab 86"
    tab.click("Send")
    expect party.known_to(ann).outbox.last() is some(sent)
      and sent.to == 4
      and sent.text == "Zab 86"

    wait(1s)
    tab.click("Zab")
    tab.click(css(".report .seat-1 input"))
    visit_map(tab, "Back to your vote", ["Ann", "Zab"], height)
    tab.click("Lock it in")
    expect party.known_to(ann).choice == 6 and party.known_to(ann).report == some([1])
    expect not tab.is_visible("Back to your vote")
  })
}
