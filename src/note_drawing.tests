// Where a note's words are drawn, when some of them are written from right to left.
import random
import test_tabs { BoundingBox, BrowserTab, css }
import server/scenarios { wait }
import ../share/basics { Link, Note, NoteText }
import ../share/words
import ./fixed_deal { FixedDeal }
import ./main { play }
import ./party { started }

with scenarios, test_tabs

// An editor would shuffle these tests as the page did, so capitals stand for the real words.
const stand_ins: [(Str, Str)] = [
  ("DAN", "דן"),
  ("RON", "רון"),
  ("ALI", "علي"),
  ("HELLO", "שלום"),
  ("ALL", "לכולם"),
  ("BEST", "الأفضل"),
]

// These are Ann, DAN, RON, ALI and Bartholomews. Raft has the seat after them.
const people: [Str] = ["Ann", stand_ins[0].1, stand_ins[1].1, stand_ins[2].1, "Bartholomews"]

fn spelled(text: Str) -> Text {
  var real = "{text}"
  for (stand_in, word) in stand_ins { real = real.replace(stand_in, word) }
  real
}

fn stand_in_for(word: Str) -> Text { stand_ins.first_where(pair => pair.1 == word)?.0 else word }

fn note(text: Str) -> NoteText { NoteText.of(spelled(text)) else never }

// The words of one line, as they stand from left to right.
fn drawn(tab: BrowserTab, place: Str) -> Text {
  (texts, boxes) = (tab.texts(css("{place} .word")), tab.bounding_boxes(css("{place} .word")))
  List
    .filled_by(texts.size, at => at)
    .sorted_by(at => boxes[at].x.to_int() else never)
    .map(at => stand_in_for(texts[at]))
    .join(" ")
}

test "a note's arrow points at its recipient, even if their names are written right to left" {
  play(() => {
    party = started([people[1], people[2], "Cy"])
    party.write(1, 0, 1, "hello")
    [from, to] = party.tab_of(0).bounding_boxes(css(".route .player-name")) else never
    expect from.x < to.x
  })
}

// An arrow that's drawn from right to left is mirrored, so it still points at the second name.
const drawings: [(Str, Str)] = [
  ("Ann>DAN, RON>Raft", "Ann DAN RON Raft"),
  ("DAN 87, RON>Ann", "DAN 87 RON Ann"),
  ("DAN>RON", "RON DAN"),
  ("HELLO ALL", "ALL HELLO"),
]

test "a link's names are side by side, in the list of notes and in the replay" {
  set_time_limit(2m)
  (text, left_to_right) = each(drawings)
  play(() => {
    party = started(people[..3], bots: 1, kind: :post_mortem)
    party.write(1, 0, 1, note(text))
    tab = party.tab_of(0)
    expect drawn(tab, ".sent") == left_to_right
    expect tab.texts(css(".sent .words")) == [spelled(text)]

    for from in [1, 2] { party.write(1, from, 0, "hello") }
    party.call_off()
    wait(2s)
    tab.click("R1")
    expect drawn(tab, ".step .note.seat-0") == left_to_right
    expect drawn(tab, "tbody tr:first-child") == left_to_right
  })
}

test "a note that begins with a right-to-left override is accepted, and drawn as if it didn't" {
  set_time_limit(2m)
  play(() => {
    deal = FixedDeal { numbers: [40, 55, 12], dead: [Link { from: 0, to: 2 }] }
    party = started(["Ann", "Bo"], bots: 1, kind: :post_mortem, deal: deal)
    party.write(1, 1, 0, "\u{202e}Raft 87")
    party.write(1, 0, 1, "hello")
    tab = party.tab_of(0)
    expect drawn(tab, ".received.seat-1") == "Raft 87"
    expect tab.texts(css(".received.seat-1 .words")) == ["Raft 87"]
    expect tab.texts(css(".node"))[2] == "Raft 87"

    party.call_off()
    wait(2s)
    tab.click("R1")
    expect drawn(tab, ".step .note.seat-1") == "Raft 87"
    expect drawn(tab, "tbody tr:nth-child(2)") == "Raft 87"

    // It's saved as it was sent, just as an earlier release saved it.
    expect party.board_of(0) is :over(shown)
      and shown.notes.any(traced => traced.note.text == "\u{202e}Raft 87")
  })
}

// ## Any note

const seated: [Str] = ["Ann", "DAN", "RON", "ALI", "Bartholomews", "Raft"]

fn one_of(edit rng: random.Rng, choices: [Str]) -> Text { choices[rng.below(choices.size)] }

// Up to 50 characters of links, numbers, names and other words.
fn any_note(edit rng: random.Rng) -> Text {
  var text = ""
  loop {
    (name, other) = (one_of(edit rng, seated), one_of(edit rng, seated))
    phrase = match rng.below(6) {
      0 | 1 => name + one_of(edit rng, [">", " > ", "\u{2029}>"]) + other
      2 | 3 => name + one_of(edit rng, [" ", ": ", "="]) + one_of(edit rng, ["7", "87", "87,12"])
      4 => name
      else => one_of(edit rng, ["HELLO", "ALL", "BEST", "hello", "(ok)"])
    }

    longer = spelled(text + phrase + one_of(edit rng, [" ", ", "]))
    if longer.char_count() > 50 { return text.trim() }
    text = longer
  }
}

const direction_marks: [Str] = [
  "\u{61c}", "\u{200e}", "\u{200f}", "\u{202a}", "\u{202b}", "\u{202c}", "\u{202d}", "\u{202e}",
  "\u{2066}", "\u{2067}", "\u{2068}", "\u{2069}",
]

fn with_marks(edit rng: random.Rng, text: Str) -> Text {
  var marked = "", room = 10
  for character in text.chars {
    if room > 0 and rng.below(6) == 0 {
      marked.add(one_of(edit rng, direction_marks))
      room -= 1
    }

    marked.push_char(character)
  }

  marked
}

fn share_a_line(one: BoundingBox, other: BoundingBox) -> Bool { (one.y - other.y).abs() < 9.0 }

// Each name that's followed by an arrow or a number has that next word beside it.
fn expect_pairs_together(tab: BrowserTab, place: Str, text: Str) {
  players = seated.map(name => spelled(name))
  (written, boxes) = (words.of(text, players), tab.bounding_boxes(css("{place} .word")))
  expect tab.texts(css("{place} .word")) == written.map(word => word.text)
  for at in 1..written.size {
    is_pair = written[at].follows_arrow() or written[at].text.to_int() is not none
    if not is_pair or not players.has(written[at - 1].text) { continue }
    (one, other) = (boxes[at - 1], boxes[at])
    expect share_a_line(one, other)
    expect not boxes.any(box => {
      share_a_line(box, one) and min(one.x, other.x) < box.x < max(one.x, other.x)
    })
  }
}

fn lefts(tab: BrowserTab, place: Str) -> List<F64> {
  tab.bounding_boxes(css("{place} .word")).map(box => box.x)
}

test "any note keeps its links and numbers together, and direction marks change nothing" {
  set_time_limit(5m)
  seed = each(0..4)
  play(() => {
    party = started(people, bots: 1, kind: :post_mortem)
    var rng = random.new(seed)
    for round in 1..=6 {
      first = any_note(edit rng)
      texts = [copy first, with_marks(edit rng, first)] + List.filled_by(3, _ => any_note(edit rng))
      for from, text in texts { party.write(round, from, (from + 1) % 5, note(text)) }
    }

    tab = party.tab_of(0)
    tab.resize(360, 800)
    for row, sent in party.known_to(0).outbox.reversed() {
      expect_pairs_together(tab, ":nth-child({row + 1} of .logged-round) .sent", sent.text)
    }

    party.call_off()
    wait(2s)
    tab.type("Rows per page", "50")
    shown = party.replay_for(0)
    for row, traced in shown.notes.sorted_by(it => (it.note.round, it.note.from)) {
      Note { round, from, text, .. } = traced.note
      tab.click("R{round}")
      (card, cell) = (".step .note.seat-{from}", "tbody tr:nth-child({row + 1})")
      if from == 1 {
        expect lefts(tab, card) == lefts(tab, ".step .note.seat-0")
        expect lefts(tab, cell) == lefts(tab, "tbody tr:nth-child({row})")
      } else {
        for place in [card, cell] { expect_pairs_together(tab, place, text) }
      }
    }
  })
}

test "a sentence reads its own way, whatever names and numbers are in it" {
  set_time_limit(2m)
  play(() => {
    party = started(people[..3], bots: 1, kind: :post_mortem)
    sentences = [
      ("DAN 87 HELLO ALL", "ALL HELLO 87 DAN"),
      ("HELLO DAN>RON ALL", "ALL RON DAN HELLO"),
      ("Raft 87 HELLO ALL", "ALL HELLO Raft 87"),
      ("BEST Ann>DAN HELLO", "HELLO Ann DAN BEST"),
      ("RON 12 DAN 87", "87 DAN 12 RON"),
      ("hi, DAN 87 HELLO RON", "hi RON HELLO 87 DAN"),
      ("HELLO, Ann is best", "Ann is best HELLO"),
      ("DAN, RON 87 is best", "DAN RON 87 is best"),
      ("Raft DAN 87", "Raft DAN 87"),
    ]

    for at, (text, _) in sentences { party.write(at / 3 + 1, at % 3, (at + 1) % 3, note(text)) }
    party.call_off()
    tab = party.tab_of(0)
    for at, (_, left_to_right) in sentences {
      tab.click("R{at / 3 + 1}")
      expect drawn(tab, ".step .note.seat-{at % 3}") == left_to_right
    }
  })
}

test "the form's phrases are drawn as notes are" {
  play(() => {
    party = started(people[..3], bots: 1, kind: :post_mortem)
    party.write(1, 0, 1, "hello")
    for from in [1, 2] { party.write(1, from, 0, note("DAN 87 Ann>DAN>RON>Raft")) }
    tab = party.tab_of(0)
    for (phrase, left_to_right) in [
      ("DAN 87", "87 DAN"),
      ("Ann>DAN", "Ann DAN"),
      ("DAN>RON", "RON DAN"),
      ("RON>Raft", "RON Raft"),
    ] {
      expect drawn(tab, "[aria-label='Add {spelled(phrase)}']") == left_to_right
    }
  })
}
