import unicode
import ./basics { NoteText }

const players: List<Text> = ["Ann", "Zoë", "R2D2"]
const trio: List<Text> = ["Ann", "Bo", "Cy"]

fn from_ann(text: NoteText) -> Note { Note { round: 1, from: 0, to: 1, text } }

// What's read from a note: its numbers, and then its links.
fn gist(text: Str, kind: Kind = :election, among: [Text] = players, sender: Seat = 0) -> Text {
  reading = reading_of(text, sender, among, kind)
  numbers = reading.rumors.map(it => "{among[it.seat]} {it.freshness}")
  (numbers + reading.links.map(it => phrase(it, among))).join(", ")
}

expect gist("42") == "Ann 42"
expect gist("ZOË=87, r2d2 has 9") == "Zoë 87, R2D2 9"
expect gist("Zoë's on 87 and I'm 40") == "Zoë 87, Ann 40"
expect gist("Vote Zoë, 87!") == "Zoë 87"
expect gist("got your round 2 note") == ""
expect gist("0 or 100 or 99999999999999999999999") == ""

test "of two numbers for one player, the higher is kept" {
  heard = numbers_in([from_ann("Zoë 87"), from_ann("Zoë 78, me 5")], players, :election)
  expect heard[0] == 5 and heard[1] == 87 and heard[2] is none
}

test "a name is the same whether its accent is typed with its letter or after it" {
  expect gist("Zoe\u{308} 87") == "Zoë 87"
}

test "any note can be read" (text: NoteText, kind: Kind) {
  expect rumors_in(from_ann(text), players, kind).all(rumor => rumor.seat < players.size)
}

// ## Links

test "an arrow between two players is a link in a Post-mortem, whose names get no number" {
  (text, kind, meant) = each(
    ("bo 87, Ann > Bo>Cy", Kind.post_mortem, "Bo 87, Ann>Bo, Bo>Cy"),
    ("Ann>Bo 12", :post_mortem, "Cy 12, Ann>Bo"),
    ("Ann>Bo 12", :election, "Bo 12"),
    ("87 is Bo's", :post_mortem, "Cy 87"),
    ("87 is Bo's", :election, "Cy 87"),
    ("Bo Ann>Cy 87", :post_mortem, "Bo 87, Ann>Cy"),
    ("ANN\u{a0}>  bo>ann>bo", :post_mortem, "Ann>Bo, Bo>Ann"),
    ("Bo>me, I>Ann", :post_mortem, "Bo>Cy, Cy>Ann"),
    ("Ann>Ann 40", :post_mortem, "Ann 40"),
    ("Ann>Zed 40", :post_mortem, "Ann 40"),
    ("Ann>Ann>Bo 40", :post_mortem, "Ann 40, Ann>Bo"),
    ("Ann 40>Bo 87", :post_mortem, "Ann 40, Bo 87"),
  )
  expect gist(text, kind, trio, sender: 2) == meant
}

test "a link takes two different players" {
  text = each("Ann>Ann", "Ann>Zed", "Ann>Zed>Bo", "Cy>me", "Ann>Bo87", "Ann>Bö")
  expect gist(text, :post_mortem, trio, sender: 2) == ""
}

test "a link has one arrow between its names, and nothing else but spaces" {
  text = each("Ann>>Bo", "Ann->Bo", "Ann,>Bo", "Ann<Bo", ">Ann Bo>", "")
  expect gist(text, :post_mortem, trio, sender: 2) == ""
}

type Place = Seat where it < 3
type Phrase = number(Place, Freshness) | link(Place, Place)

test "any run of the form's phrases is read back as it was meant" (phrases: List<Phrase>) {
  var parts = List<Text>(), meant = Reading { rumors: [], links: [] }
  for phrase in phrases {
    match phrase {
      :number(seat, freshness) => {
        parts.push("{players[seat]} {freshness}")
        meant.rumors.push(Rumor { seat, freshness })
      }
      :link(from, to) => {
        parts.push("{players[from]}>{players[to]}")
        link = Link { from, to }
        if from != to and not meant.links.has(link) { meant.links.push(link) }
      }
    }
  }

  text = parts.join(each(" ", ", "))
  expect reading_of(text, 0, players, :post_mortem) == meant
  expect reading_of(text, 0, players, :election) == Reading { ..meant, links: [] }
}

// ## Emoji

const five: List<Text> = ["Ann", "Bo", "Ed", "Raft", "Zoë"]

test "an emoji ends a word" {
  (text, kind, meant) = each(
    ("⭐\u{fe0f}Bo 99", Kind.election, "Bo 99"),
    ("⭐Bo 99", :election, "Bo 99"),
    ("Bo ❤\u{fe0f}87", :election, "Bo 87"),
    ("Bo ➡\u{fe0f}87", :election, "Bo 87"),
    ("Bo 12, 9\u{fe0f}\u{20e3}", :election, "Bo 12"),
    ("✔\u{fe0f}Bo>Ed", :post_mortem, "Bo>Ed"),
    ("Bo❤\u{fe0f}>Ed", :post_mortem, ""),
    ("❤\u{fe0f}Zo\u{eb} 55", :post_mortem, "Zoë 55"),
    ("❤\u{fe0f}Zoe\u{308} 55", :post_mortem, "Zoë 55"),
    ("Zoe 55", :post_mortem, "Ann 55"),
  )
  expect gist(text, kind, five) == meant
}

// Every character that Unicode calls an emoji. Those in ASCII are only one in a keycap.
fn every_emoji() -> List<Text> {
  var found = List<Text>()
  for range in (unicode.property_ranges("Emoji") else never).chunks(2) {
    for code in range[0]..=range[1] {
      character = Char.of(u32(code)) else never
      if code < 128 {
        found.extend(["{character}\u{20e3}", "{character}\u{fe0f}\u{20e3}"])
      } else {
        found.push("{character}")
      }
    }
  }

  found
}

// Selectors, joiners, tags, a skin tone, a filler that counts as a letter, and an enclosing mark.
const emoji_endings: List<Text> = [
  "", "\u{fe0f}", "\u{fe0e}", "\u{fe0f}\u{fe0f}", "\u{200b}\u{fe0f}", "\u{e0100}", "\u{34f}",
  "\u{fe0f}\u{200d}♀\u{fe0f}", "\u{e0067}\u{e007f}", "\u{1f3fd}\u{fe0f}", "\u{3164}", "\u{20e0}",
]

test "every emoji is read as a comma is, wherever it's put and whatever comes with it" {
  ending = each(emoji_endings)
  for emoji in every_emoji() {
    text = ",Bo,12,Zoe\u{308},>Ed ,Bo>Ed,Ed>,Bo 8,7 round, 2 Ra,ft 3,"
    expect gist(text.replace(",", emoji + ending), :post_mortem, five)
      == "Bo 12, Bo 8, Bo 7, Bo 3, Bo>Ed"
  }
}

// Such a name can only be typed on purpose, but the bots and the form's phrases would use it.
test "a player whose own name has an emoji in it is still named by it" {
  name = each("Bo9\u{fe0f}\u{20e3}", "ℹ\u{fe0f}Bo", "Boℹ")
  expect names.is_one_word(name)
  expect gist("{name} 87, Bo 12 ❤\u{fe0f}{name}>Bo", :post_mortem, ["Ann", "Bo", name])
    == "{name} 87, Bo 12, {name}>Bo"
}

test "a mark that follows no emoji is part of a word" {
  text = each("Bo\u{301} 55", "Bo\u{fe0f} 55", "- \u{301}Bo 55", "❤\u{fe0f} \u{301}Bo 55")
  expect gist(text, among: five) == "Ann 55"
}

// ## Apostrophes

const with_don: List<Text> = ["Ann", "Bo", "Don", "Can"]

test "n't keeps a word from naming a player, and any other apostrophe doesn't" {
  (text, meant) = each(
    ("Bo is best, don't forget: 91", "Bo 91"),
    ("Bo is best, don’t forget: 91", "Bo 91"),
    ("Bo, DON'T forget 91", "Bo 91"),
    ("I don't lead, only 12", "Ann 12"),
    ("Bo can't beat 70", "Bo 70"),
    ("Don's 91", "Don 91"),
    ("Don 91, don't forget", "Don 91"),
    ("'Bo' 87", "Bo 87"),
    ("Bo 12, I'm 40", "Bo 12, Ann 40"),
    ("Bo 12, my number is 40", "Bo 12, Ann 40"),
    ("Bo 12, mine is 40", "Bo 12, Ann 40"),
  )
  expect gist(text, among: with_don) == meant
}

const ending_in_n: [Str] = ["Don", "Can", "Won", "Isn", "Ann", "Zoën", "R2N"]

test "a word that ends in n't is read as any other that names nobody, wherever it's put" {
  (name, apostrophe, t) = (each(ending_in_n), each("'", "’", "‘"), each("t", "T"))
  playing: List<Text> = ["Cy", "Bo", name]
  for stem in [name, unicode.lower(name), unicode.upper(name)] {
    for text in ["_ 91", "Bo _ 91", "Bo>_ 91", "_>Bo 91", "Bo '_' 91", "Bo ❤\u{fe0f}_ℹ\u{fe0f}91"] {
      for kind in Kind.all {
        expect gist(text.replace("_", "{stem}{apostrophe}{t}"), kind, playing)
          == gist(text.replace("_", "never"), kind, playing)
      }
    }
  }
}

test "any other apostrophe ends a name" {
  ending = each("'s", "’ll", "'", "'Tis", "'t2", "' t", "''t", " 't", "-t")
  expect gist("Don{ending} 91", among: with_don) == "Don 91"
  expect gist("Bo't 91", among: with_don) == "Bo 91"
}
