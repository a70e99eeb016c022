// Picks the freshness numbers and the links out of notes, which are free text. Bots rely on this,
// and the page uses it to jot down what a player has been told. It's never given the deal, so it
// reads what's false just as it reads what's true.
import ./basics { Freshness, Link, Note, Seat }
import ./names
import ./setup { Kind }
import ./words { Word }

pub data Rumor { seat: Seat, freshness: Freshness }

// What a note says. Each of the `links` is said to work.
pub data Reading { rumors: List<Rumor>, links: List<Link> }

// A number belongs to the last player who was named before it, outside a link, or else to the
// sender. `players` has everyone's name, by seat.
pub fn reading_of(text: Str, sender: Seat, players: [Text], kind: Kind) -> Reading {
  written = words.of(text, players)
  keys = written.map(word => names.key(word.text))
  named = keys.map(key => seat_named(key, sender, players))
  var reading = Reading { rumors: [], links: [] }, subject = sender, previous = ""
  for at, key in keys {
    if kind is :post_mortem and link_ending_at(at, written, named) is some(link) {
      if not reading.links.has(link) { reading.links.push(link) }
    } else if named[at] is some(seat) {
      starts_link = kind is :post_mortem and link_ending_at(at + 1, written, named) is not none
      if not starts_link { subject = seat }
    } else if previous != "round" and read_freshness(key) is some(freshness) {
      reading.rumors.push(Rumor { seat: subject, freshness })
    }

    previous = key
  }

  reading
}

pub fn rumors_in(note: Note, players: [Text], kind: Kind) -> List<Rumor> {
  reading_of(note.text, note.from, players, kind).rumors
}

// The highest number that the notes give to each player, by seat.
pub fn numbers_in(notes: [Note], players: [Text], kind: Kind) -> List<Freshness?> {
  highest(notes.flat_map(note => rumors_in(note, players, kind)), players.size)
}

pub fn highest(rumors: [Rumor], size: Size) -> List<Freshness?> {
  List.filled_by(size, seat => {
    rumors.filter(rumor => rumor.seat == seat).map(rumor => rumor.freshness).max()
  })
}

// The links that a player has word of: those that their notes came over, and those that the notes
// say work. They're in order of their senders, and then their recipients.
pub fn links_in(inbox: [Note], players: [Text], kind: Kind) -> List<Link> {
  var links = Set.of(inbox.map(note => note.link()))
  for note in inbox {
    for link in reading_of(note.text, note.from, players, kind).links { links.add(link) }
  }

  links.into_list().sorted_by(link => (link.from, link.to))
}

// How a note says that a link works.
pub fn phrase(link: Link, players: [Text]) -> Text { "{players[link.from]}>{players[link.to]}" }

// Whether a word names a player, whoever wrote it.
pub fn is_name(word: Str, players: [Text]) -> Bool {
  seat_named(names.key(word), 0, players) is not none
}

fn seat_named(word: Str, sender: Seat, players: [Text]) -> Seat? {
  if names.words_for_oneself.has(word) { return sender }
  players.find_where(name => names.key(name) == word)
}

// `named` has the player that each word names, if any.
fn link_ending_at(at: Size, written: [Word], named: [Seat?]) -> Link? {
  if at == 0 or not (try written.get(at)).follows_arrow() { return none }
  (from, to) = (try named[at - 1], try named[at])
  if from == to { none } else { Link { from, to } }
}

fn read_freshness(word: Str) -> Freshness? { Freshness.of(try word.to_int()) }
