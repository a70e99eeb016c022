// The code that lets someone join a cluster. It's short enough to read aloud, and since nothing
// limits wrong guesses, it has to be long enough to withstand them.

// This leaves out the characters that look like others.
const alphabet = "23456789ABCDEFGHJKMNPQRSTUVWXYZ"
const length = 12

pub fn draw() -> Text {
  var code = ""
  for _ in 0..length { code.push_char(Char(alphabet[Random.below(alphabet.size)])) }
  code
}

// People may type a code in lower case, or with spaces.
pub fn from_typed(typed: Str) -> Text { typed.replace(" ", "").upper_ascii() }

expect from_typed(" k7qm 2X9d ") == "K7QM2X9D"
