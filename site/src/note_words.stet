// Draws what a note says, or one of the form's phrases.
import ../../share/words

pub view NoteWords(text: Str, names: List<Text>) {
  live written = words.of(text, names)

  <span>
    for i, word in @written key i {
      {word.gap}
      <span class="word">{word.text}</span>
    }
    {text[@written.sum(word => word.gap.size + word.text.size)..]}
  </span>
}
