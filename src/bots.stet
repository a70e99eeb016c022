// How a bot plays. It's given only a Perspective, so it knows no more than a person would.
import ../share/basics { Link, max_note_length, Note, NoteText, Seat }
import ../share/hearsay { Rumor }
import ../share/knowledge { Perspective }
import ./network

// A bot believes what it's told, and names the freshest player that it has heard of.
pub fn leader(known: Perspective) -> Seat { freshest(known).seat }

// In a Post-mortem, it marks each of its own links of which it has no word.
pub fn marked(known: Perspective) -> List<Seat> {
  if known.kind is :election { return [] }
  heard = known.links_heard()
  network.seats(known.peers.size).filter(to => {
    to != known.seat and not heard.has(Link { from: known.seat, to })
  })
}

pub fn note_text(known: Perspective) -> NoteText {
  text = match known.kind {
    :election => election_note(known)
    :post_mortem => post_mortem_note(known)
  }

  NoteText.of(text) else panic("a name is short enough to fit")
}

pub fn recipient(known: Perspective) -> Seat {
  match known.kind {
    :election => least_informed(known)
    :post_mortem => next_in_turn(known, 0)
  }
}

fn election_note(known: Perspective) -> Text {
  (names, best) = (known.names(), freshest(known))
  if best.seat == known.seat {
    "I have {best.freshness}, the highest so far."
  } else {
    "I have {known.freshness}. Highest so far: {names[best.seat]} {best.freshness}."
  }
}

// The recipient's own links come first, since those are what they have to report on. After that
// the shorter come first, so that the most fit.
fn post_mortem_note(known: Perspective) -> Text {
  (names, best, reader) = (known.names(), freshest(known), recipient(known))
  links = known.links_heard().filter(link => link.from != known.seat).sorted_by(link => {
    (link.from != reader, hearsay.phrase(link, names).char_count())
  })

  var text = "{names[best.seat]} {best.freshness}"
  for link in links {
    longer = "{text} {hearsay.phrase(link, names)}"
    if longer.char_count() <= max_note_length { text = longer }
  }

  text
}

// The others take turns round the table, one for each note. This looks `ahead` that many turns.
fn next_in_turn(known: Perspective, ahead: Size) -> Seat {
  size = known.peers.size
  (known.seat + 1 + (known.outbox.size + ahead) % (size - 1)) % size
}

// Whoever is least likely to have the news. Ties go round the table, from a seat that moves on in
// each round, so that the bots don't all pick the same one.
fn least_informed(known: Perspective) -> Seat {
  best = freshest(known)
  others = List.filled_by(known.peers.size - 1, ahead => next_in_turn(known, ahead))
  others.min_by(seat => (surely_knows(known, seat, best), times_told(known, seat, best)))
    else panic("a game has other players")
}

fn surely_knows(known: Perspective, seat: Seat, news: Rumor) -> Bool {
  seat == news.seat or known.inbox.any(note => note.from == seat and tells(known, note, news))
}

fn times_told(known: Perspective, seat: Seat, news: Rumor) -> Int {
  known.outbox.count(note => note.to == seat and tells(known, note, news))
}

fn tells(known: Perspective, note: Note, news: Rumor) -> Bool {
  hearsay.rumors_in(note, known.names(), known.kind).has(news)
}

// Two players can only tie if a note was wrong. Every bot then picks the same one.
fn freshest(known: Perspective) -> Rumor {
  own = Rumor { seat: known.seat, freshness: known.freshness }
  var rumors = known.inbox.flat_map(note => hearsay.rumors_in(note, known.names(), known.kind))
  rumors.retain(rumor => rumor.seat != known.seat)
  rumors.push(own)
  rumors.max_by(rumor => (rumor.freshness, rumor.seat)) else never
}
