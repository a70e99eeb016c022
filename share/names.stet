// A player's name is one short word, so that it fits in a note and on the map.
import unicode

pub type PlayerName = Text
  where is_one_word(it), "Use 2 to 12 letters or digits, starting with a letter."

// In a note, these stand for its sender.
pub const words_for_oneself: List<Text> = ["i", "im", "me", "my", "mine"]

// These are in so many notes that a player with such a name would be given other people's numbers.
// They're listed only so that nobody takes one as a name.
const other_reserved_words: List<Text> = ["have", "has", "is", "round"]

pub const bot_names: List<Text> = ["Raft", "Paxos", "Zab", "Chubby", "Gossip", "Quorum"]

// Two spellings have the same key if they'd be one account. `unicode.name_key` won't do, since it
// has one key for Voß and Voss, who can be two players.
pub fn key(name: Str) -> Text { unicode.nfc(unicode.fold_simple(unicode.nfc(name))) }

// Nobody can have one of these names, since a note that used it would be ambiguous.
pub fn is_reserved(name: Str) -> Bool {
  (bot_names + words_for_oneself + other_reserved_words).any(word => key(word) == key(name))
}

pub fn is_one_word(name: Str) -> Bool {
  (first_letters, rest) = unicode.split_prefix_where(name, unicode.is_letter)
  2 <= name.char_count() <= 12
    and not first_letters.is_empty()
    and rest.chars.all(unicode.is_word_char)
}

expect is_one_word(each("Bo", "R2D2", "Zoë", "प्रिया"))
expect not is_one_word(each("", "B", "2Pac", "Ann_87", "Bartholomew12"))
