// Draws what a note says, or one of the form's phrases. Left to itself, a browser turns round each
// stretch of right-to-left letters, even one that runs from the end of one link into the next.
import unicode
import ../../share/hearsay
import ../../share/words { Word }

type Direction = ltr | rtl

pub view NoteWords(text: Str, names: List<Text>) {
  live shown = without_directions(text)
  live written = words.of(@shown, names)
  live prose = directions_of(@written.filter(word => not hearsay.is_name(word.text, names)))

  // The words that aren't names say which way a note runs, if it has any.
  live direction = @prose.first() else direction_of(@written)

  // In a note that has no right-to-left sentence, everything runs as the page does.
  live may_turn = @direction is :rtl or @prose.has(:rtl)

  <span dir={@direction.name}>
    for i, group in groups_of(@written, names) key i {
      {group[0].gap}
      if group.size == 1 and not hearsay.is_name(group[0].text, names) {
        <span class="word">{group[0].text}</span>
      } else {
        <Group group={group} direction={if @may_turn { direction_of(group) } else { :ltr }}/>
      }
    }
    {@shown[@written.sum(word => word.gap.size + word.text.size)..]}
  </span>
}

// Its words keep their order, whatever their own letters are. An arrow that runs from right to left
// is mirrored by the browser.
view Group(group: List<Word>, direction: Direction) {
  <span class="group" dir={direction.name}>
    <span class.together={group.size > 1}>
      for i, word in group key i {
        if i > 0 { {word.gap} }
        <bdi class="word">{word.text}</bdi>
      }
    </span>
  </span>
}

// Both sides of an arrow belong together, and so do a name and a number after it.
fn groups_of(written: [Word], names: [Text]) -> List<List<Word>> {
  var groups = List<List<Word>>()
  for at, word in written {
    is_number = word.text.chars.all(unicode.is_digit)
    if at > 0
        and (word.follows_arrow() or (is_number and hearsay.is_name(written[at - 1].text, names))) {
      groups[groups.size - 1].push(word)
    } else {
      groups.push([word])
    }
  }

  groups
}

// Words run from right to left together only if each of them does.
fn direction_of(written: [Word]) -> Direction {
  directions = directions_of(written)
  if directions.has(:rtl) and not directions.has(:ltr) { :rtl } else { :ltr }
}

// A word runs as its first letter does, and a number has no direction.
fn directions_of(written: [Word]) -> List<Direction> {
  written.filter_map(word => {
    for character in word.text.chars {
      if unicode.is_letter(character) { return some(direction_of_letter(character)) }
    }

    none
  })
}

// These are the blocks that Unicode keeps for right-to-left scripts.
fn direction_of_letter(letter: Char) -> Direction {
  match letter {
    '\u{590}'..='\u{8ff}' | '\u{fb1d}'..='\u{fdff}' | '\u{fe70}'..='\u{feff}' => :rtl
    '\u{10800}'..='\u{10fff}' | '\u{1e800}'..='\u{1efff}' => :rtl
    else => :ltr
  }
}

// Drops the invisible characters that set a direction. Those that end a paragraph or a column would
// reset it, so they become spaces.
fn without_directions(text: Str) -> Text {
  var shown = ""
  for character in text.chars {
    match character {
      '\u{61c}' | '\u{200e}' | '\u{200f}' | '\u{202a}'..='\u{202e}' | '\u{2066}'..='\u{2069}' => {}
      '\t'..='\r' | '\u{1c}'..='\u{1f}' | '\u{85}' | '\u{2029}' => shown.push(' ')
      else => shown.push_char(character)
    }
  }

  shown
}
