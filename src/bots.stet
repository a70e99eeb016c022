// How a bot plays. It's given only a Perspective, so it knows no more than a person would.
import ../share/basics { Note, NoteText, Seat }
import ../share/hearsay { Rumor }
import ./perspective { Perspective }

// A bot believes what it's told, and names the freshest player that it has heard of.
pub fn leader(known: Perspective) -> Seat { freshest(known).seat }

pub fn note_text(known: Perspective) -> NoteText {
  (names, best) = (names_of(known), freshest(known))
  text = if best.seat == known.seat {
    "I have {best.freshness}, the highest so far."
  } else {
    "I have {known.freshness}. Highest so far: {names[best.seat]} {best.freshness}."
  }

  NoteText.of(text) else panic("a name is short enough to fit")
}

// Writes to whoever is least likely to have the news. Ties go round the table, from a seat that
// moves on in each round, so that the bots don't all pick the same one.
pub fn recipient(known: Perspective) -> Seat {
  (size, best) = (known.peers.size, freshest(known))
  others = List.filled_by(size - 1, i => {
    (known.seat + 1 + (known.outbox.size + i) % (size - 1)) % size
  })

  others.min_by(seat => (surely_knows(known, seat, best), times_told(known, seat, best)))
    else panic("a game has other players")
}

fn surely_knows(known: Perspective, seat: Seat, news: Rumor) -> Bool {
  seat == news.seat or known.inbox.any(note => note.from == seat and tells(known, note, news))
}

fn times_told(known: Perspective, seat: Seat, news: Rumor) -> Int {
  known.outbox.count(note => note.to == seat and tells(known, note, news))
}

fn tells(known: Perspective, note: Note, news: Rumor) -> Bool {
  hearsay.rumors_in(note, names_of(known), known.kind).has(news)
}

// Two players can only tie if a note was wrong. Every bot then picks the same one.
fn freshest(known: Perspective) -> Rumor {
  own = Rumor { seat: known.seat, freshness: known.freshness }
  var rumors = known.inbox.flat_map(note => hearsay.rumors_in(note, names_of(known), known.kind))
  rumors.retain(rumor => rumor.seat != known.seat)
  rumors.push(own)
  rumors.max_by(rumor => (rumor.freshness, rumor.seat)) else never
}

fn names_of(known: Perspective) -> List<Text> { known.peers.map(peer => peer.name) }
