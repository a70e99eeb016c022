// Picks the freshness numbers and the links out of notes, which are free text. Bots rely on this,
// and the page uses it to jot down what a player has been told. It's never given the deal, so it
// reads what's false just as it reads what's true.
import ./basics { Freshness, Link, Note, Seat }
import ./names
import ./setup { Kind }
import ./words

pub data Rumor { seat: Seat, freshness: Freshness }

// What a note says. Each of the `links` is said to work.
pub data Reading { rumors: List<Rumor>, links: List<Link> }

// A number belongs to the last player who was named before it, outside a link, or else to the
// sender. `players` has everyone's name, by seat.
pub fn reading_of(text: Str, sender: Seat, players: [Text], kind: Kind) -> Reading {
  var reading = Reading { rumors: [], links: [] }, subject = sender
  for mention in mentions_in(text, sender, players, kind) {
    match mention {
      :player(seat) => subject = seat
      :number(freshness) => reading.rumors.push(Rumor { seat: subject, freshness })
      :link(link) => if not reading.links.has(link) { reading.links.push(link) }
    }
  }

  reading
}

pub fn rumors_in(note: Note, players: [Text], kind: Kind) -> List<Rumor> {
  reading_of(note.text, note.from, players, kind).rumors
}

// The highest number that the notes give to each player, by seat.
pub fn numbers_in(notes: [Note], players: [Text], kind: Kind) -> List<Freshness?> {
  highest(notes.flat_map(note => rumors_in(note, players, kind)), players.size)
}

pub fn highest(rumors: [Rumor], size: Size) -> List<Freshness?> {
  List.filled_by(size, seat => {
    rumors.filter(rumor => rumor.seat == seat).map(rumor => rumor.freshness).max()
  })
}

// The links that a player has word of: those that their notes came over, and those that the notes
// say work. They're in order of their senders, and then their recipients.
pub fn links_in(inbox: [Note], players: [Text], kind: Kind) -> List<Link> {
  var links = Set.of(inbox.map(note => note.link()))
  for note in inbox {
    for link in reading_of(note.text, note.from, players, kind).links { links.add(link) }
  }

  links.into_list().sorted_by(link => (link.from, link.to))
}

// How a note says that a link works.
pub fn phrase(link: Link, players: [Text]) -> Text { "{players[link.from]}>{players[link.to]}" }

// Whether a word names a player, whoever wrote it.
pub fn is_name(word: Str, players: [Text]) -> Bool {
  key = names.key(word)
  names.words_for_oneself.has(key) or seat_of(key, players) is not none
}

// ## From words to what they mention

type Mention = player(Seat) | number(Freshness) | link(Link)

// These are in the note's order. A link stands for both of its names, and other words are skipped.
fn mentions_in(text: Str, sender: Seat, players: [Text], kind: Kind) -> List<Mention> {
  var mentions = List<Mention>(), previous_key = "", previous_seat: Seat? = none
  for word in words.of(text, players) {
    key = names.key(word.text)
    seat = if names.words_for_oneself.has(key) { some(sender) } else { seat_of(key, players) }
    if kind is :post_mortem
        and word.follows_arrow()
        and link_between(previous_seat, seat) is some(link) {
      // The first name was taken for a player, unless it ended another link.
      if mentions.last() is some(:player(_)) { _ = mentions.pop() }
      mentions.push(:link(link))
    } else if seat is some(named) {
      mentions.push(:player(named))
    } else if previous_key != "round" and read_freshness(key) is some(freshness) {
      mentions.push(:number(freshness))
    }

    (previous_key, previous_seat) = (key, seat)
  }

  mentions
}

fn seat_of(key: Str, players: [Text]) -> Seat? {
  players.find_where(name => names.key(name) == key)
}

fn link_between(from: Seat?, to: Seat?) -> Link? {
  if from == to { none } else { Link { from: try from, to: try to } }
}

fn read_freshness(word: Str) -> Freshness? { Freshness.of(try word.to_int()) }
