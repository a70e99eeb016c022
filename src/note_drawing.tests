// Where a note's words are drawn, when some of them are written from right to left.
import test_tabs { BrowserTab, css }
import server/scenarios { wait }
import ../share/basics { NoteText }
import ./clusters { gathered }
import ./games { Party }
import ./main { play }
import ./playing { tab_of }

with scenarios, test_tabs

// An editor would shuffle these tests as the page did, so capitals stand for the real words.
const stand_ins: [(Str, Str)] = [
  ("DAN", "דן"),
  ("RON", "רון"),
  ("ALI", "علي"),
  ("HELLO", "שלום"),
  ("ALL", "לכולם"),
  ("BEST", "الأفضل"),
]

fn spelled(text: Str) -> Text {
  var real = "{text}"
  for (stand_in, word) in stand_ins { real = real.replace(stand_in, word) }
  real
}

fn stand_in_for(word: Str) -> Text { stand_ins.first_where(pair => pair.1 == word)?.0 else word }

fn note(text: Str) -> NoteText { NoteText.of(spelled(text)) else never }

// The last seat is Raft's.
fn post_mortem_of(people_names: [Str]) -> Party {
  (id, people) = gathered(people_names.map(name => spelled(name)).map(name => name[..]))
  people[0].send(Server.clusters.add_bot(id))
  _ = people[0].send(Server.games.restart(id, :flaky, :untimed, :post_mortem))
  Party { id, people }
}

fn call_off(party: Party) {
  party.people[0].send(Server.games.call_off(party.id, party.term))
}

// The words of one line, as they stand from left to right.
fn drawn(tab: BrowserTab, place: Str) -> Text {
  (texts, boxes) = (tab.texts(css("{place} .word")), tab.bounding_boxes(css("{place} .word")))
  List
    .filled_by(texts.size, at => at)
    .sorted_by(at => boxes[at].x.to_int() else never)
    .map(at => stand_in_for(texts[at]))
    .join(" ")
}

// An arrow that's drawn from right to left is mirrored, so it still points at the second name.
const drawings: [(Str, Str)] = [
  ("Ann>DAN, RON>Raft", "Ann DAN RON Raft"),
  ("DAN 87, RON>Ann", "DAN 87 RON Ann"),
  ("DAN>RON", "RON DAN"),
  ("HELLO ALL", "ALL HELLO"),
]

test "a link's names are side by side, in the list of notes and in the replay" {
  set_time_limit(2m)
  (text, left_to_right) = each(drawings)
  play(() => {
    party = post_mortem_of(["Ann", "DAN", "RON"])
    party.write(1, 0, 1, note(text))
    tab = tab_of(party, 0)
    expect drawn(tab, ".sent") == left_to_right
    expect tab.texts(css(".sent .words")) == [spelled(text)]

    for from in [1, 2] { party.write(1, from, 0, "hello") }
    call_off(party)
    wait(2s)
    tab.click("R1")
    expect drawn(tab, ".step .note.seat-0") == left_to_right
    expect drawn(tab, "tbody tr:first-child") == left_to_right
  })
}

test "a note that begins with a right-to-left override is accepted, and drawn as if it didn't" {
  set_time_limit(2m)
  play(() => {
    var party = post_mortem_of(["Ann", "Bo"])
    loop {
      party.write(1, 1, 0, "\u{202e}Raft 87")
      party.write(1, 0, 1, "hello")
      if party.known_to(0).inbox.any(note => note.from == 1) { break }
      call_off(party)
      party.term = party.people[0].send(Server.games.restart(party.id, :flaky))
    }

    tab = tab_of(party, 0)
    expect drawn(tab, ".received.seat-1") == "Raft 87"
    expect tab.texts(css(".received.seat-1 .words")) == ["Raft 87"]
    expect tab.texts(css(".node"))[2] == "Raft 87"

    call_off(party)
    wait(2s)
    tab.click("R1")
    expect drawn(tab, ".step .note.seat-1") == "Raft 87"
    expect drawn(tab, "tbody tr:nth-child(2)") == "Raft 87"

    // It's saved as it was sent, just as an earlier release saved it.
    expect party.board_of(0) is :over(shown)
      and shown.notes.any(traced => traced.note.text == "\u{202e}Raft 87")
  })
}
