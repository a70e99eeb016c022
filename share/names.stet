// A player's name is one short word, so that it fits in a note and on the map.
import unicode

pub type PlayerName = Text
  where is_one_word(it), "Use 2 to 12 letters or digits, starting with a letter."

// In a note, these stand for its sender.
pub const words_for_oneself: List<Text> = ["i", "im", "me", "my", "mine"]

pub const bot_names: List<Text> = ["Raft", "Paxos", "Zab", "Chubby", "Gossip", "Quorum"]

// Nobody can have one of these names, since a note that used it would be ambiguous.
pub fn is_reserved(name: Str) -> Bool {
  (bot_names + words_for_oneself).any(word => word.equals_no_case_ascii(name))
}

pub fn is_one_word(name: Str) -> Bool {
  2 <= name.char_count() <= 12 and not name[0].is_digit() and name.chars.all(is_in_word)
}

pub fn is_in_word(character: Char) -> Bool { character.is_digit() or unicode.is_letter(character) }
