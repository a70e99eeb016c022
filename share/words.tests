// None of these makes an emoji or an "n't", whatever it's next to.
const scraps: List<Text> = [
  "Bo", "n", "t", "9", "דן", "ë", " ", "\u{a0}", ">", ",", "_", "#", "★", "\u{301}", "\u{fe0f}",
  "\u{200d}", "\u{202e}", "\u{3164}",
]

test "apart from emoji and n't, a word is any run of letters, digits and marks" (picks: List<u8>) {
  text = picks.map(pick => scraps[Int(pick) % scraps.size]).join("")
  var plain: List<Text> = [""]
  for character in text.chars {
    if unicode.is_word_char(character) {
      plain[plain.size - 1].push_char(character)
    } else {
      plain.push("")
    }
  }

  expect of(text, ["Bo"]).map(word => word.text) == plain.filter(word => not word.is_empty())
}

test "the gaps and the words are the note itself, up to its last word" (text: Text) {
  expect text.starts_with(of(text, ["Bo"]).map(word => word.gap + word.text).join(""))
}
