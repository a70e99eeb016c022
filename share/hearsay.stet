// Picks the freshness numbers out of notes, which are free text. Bots rely on this, and the page
// uses it to jot down what a player has been told.
import unicode
import ./basics { Freshness, Note, Seat }
import ./names

pub data Rumor { seat: Seat, freshness: Freshness }

// A number belongs to the last player who was named before it, or else to the note's sender.
// `players` has everyone's name, by seat.
pub fn rumors_in(note: Note, players: [Text]) -> List<Rumor> {
  var rumors = List<Rumor>(), subject = note.from, previous = ""
  for word in words_of(note.text) {
    if names.words_for_oneself.has(word) {
      subject = note.from
    } else if players.find_where(name => names.key(name) == word) is some(seat) {
      subject = seat
    } else if previous != "round" and read_freshness(word) is some(freshness) {
      rumors.push(Rumor { seat: subject, freshness })
    }

    previous = word
  }

  rumors
}

// The highest number that the notes give to each player, by seat.
pub fn numbers_in(notes: [Note], players: [Text]) -> List<Freshness?> {
  rumors = notes.flat_map(note => rumors_in(note, players))
  List.filled_by(players.size, seat => {
    rumors.filter(rumor => rumor.seat == seat).map(rumor => rumor.freshness).max()
  })
}

fn read_freshness(word: Str) -> Freshness? { Freshness.of(try word.to_int()) }

fn words_of(text: Str) -> List<Text> {
  var spaced = ""
  for character in text.chars {
    spaced.push_char(if unicode.is_word_char(character) { character } else { ' ' })
  }

  spaced.words().list().map(word => names.key(word))
}
