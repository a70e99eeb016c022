// Splits a note into words.
import unicode
import ./names

// `gap` is all that comes between the word before and this one.
pub data Word { gap: Text, text: Text }

// A word follows an arrow if there's just one ">" before it, with any spaces.
pub fn Word.follows_arrow(self) -> Bool { unicode.trim(@gap) == ">" }

pub fn of(text: Str, players: [Text]) -> List<Word> {
  claim terminates

  var words = List<Word>(), gap_start = 0, at = 0
  while at < text.size {
    word = whole_word(text[at..], players)
    if word.is_empty() {
      at += separator_size(text[at..])
    } else {
      words.push(Word { gap: text[gap_start..at], text: word })
      at += word.size
      gap_start = at
    }
  }

  words
}

const apostrophes: [Str] = ["'", "’", "‘"]

// The word that the text begins with, which is empty if there's none. An apostrophe ends it, as in
// "Don's", unless that would leave a name in "don't".
fn whole_word(text: Str, players: [Text]) -> Str {
  from text

  stem = word_up_to_apostrophe(text, players)
  if not (stem.ends_with("n") or stem.ends_with("N")) { return stem }
  for apostrophe in apostrophes {
    ending = text[stem.size..].strip_prefix(apostrophe) else continue
    if word_up_to_apostrophe(ending, players) is "t" | "T" {
      return text[..stem.size + apostrophe.size + 1]
    }
  }

  stem
}

// The letters, digits and marks that the text begins with, up to any emoji. A keycap and ℹ️ are
// emoji that are made of those, so a player's name can have one, and is kept whole.
fn word_up_to_apostrophe(text: Str, players: [Text]) -> Str {
  from text

  (run, _) = unicode.split_prefix_where(text, unicode.is_word_char)
  for (at, _) in unicode.char_indices(run) {
    if starts_with_emoji(text[at..]) {
      return if players.any(name => names.key(name) == names.key(run)) { run } else { run[..at] }
    }
  }

  run
}

// An emoji takes along the marks and invisible characters after it, which would begin a word.
fn separator_size(text: Str) -> Int {
  (first, rest) = split_first(text) else never
  if not starts_with_emoji(text) { return first.utf8_size() }
  (ending, _) = unicode.split_prefix_where(rest, character => {
    unicode.is_default_ignorable(character) or unicode.mark_category(character) is not none
  })

  first.utf8_size() + ending.size
}

// Each pair is the first and the last of a range.
const emoji_ranges: List<Int> = unicode.property_ranges("Emoji") else never

const keycap = "\u{20e3}"

fn starts_with_emoji(text: Str) -> Bool {
  (first, rest) = split_first(text) else return false
  if first is '0'..='9' | '#' | '*' {
    return unicode.split_prefix_where(rest, unicode.is_default_ignorable).1.starts_with(keycap)
  }

  emoji_ranges.chunks(2).any(range => range[0] <= Int(first) <= range[1])
}

fn split_first(text: Str) -> (Char, Str)? {
  for first in text.chars { return (first, text[first.utf8_size()..]) }
  none
}
