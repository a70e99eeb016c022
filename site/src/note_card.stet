// One note with its route, in a player's log or in a replay.
import ../../share/basics { Note }
import ./note_words { NoteWords }
import ./seat_names { Route }

pub view NoteCard(note: Note, names: List<Text>, remark: Str = "", ...li) {
  <li class="note seat-{note.from}" ...>
    <p class="route"><Route link={note.link()} names={names}/></p>
    if not remark.is_empty() { <p class="remark">{remark}</p> }
    <p class="words"><NoteWords text={note.text} names={names}/></p>
  </li>
}
