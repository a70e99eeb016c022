// The notes that a player has sent and received, and how any note is drawn.
import ../../share/basics { Link, Note, round_count, Seat }
import ../../share/knowledge { Perspective }
import ./note_words { NoteWords }

// The newest round comes first.
pub view NoteLog(known: Perspective) {
  live names = known.names()

  if known.round == 1 and known.outbox.is_empty() {
    <p class="empty">"Any notes that reach you will appear here when the round closes."</p>
  }
  for round in reverse 1..=(known.round else round_count) {
    received = known.inbox.filter(note => note.round == round)
    sent = known.outbox.first_where(note => note.round == round)
    is_open = known.round == round
    if is_open and sent is none { continue }
    <div class="logged-round">
      <h2 class="eyebrow">"Round {round}"</h2>
      <ul class="notes">
        for note in received key note.from {
          <NoteCard note={note} names={@names} class="received"/>
        }
        if received.is_empty() and not is_open { <li class="silence">"Nothing reached you."</li> }
        if sent is some(note) {
          <NoteCard note={note} names={@names} remark="fate unknown" class="sent"/>
        }
      </ul>
    </div>
  }
}

pub view NoteCard(note: Note, names: List<Text>, remark: Str = "", ...li) {
  <li class="note seat-{note.from}" ...>
    <p class="route"><Route link={note.link()} names={names}/></p>
    if not remark.is_empty() { <p class="remark">{remark}</p> }
    <p class="words"><NoteWords text={note.text} names={names}/></p>
  </li>
}

pub view Route(link: Link, names: List<Text>) {
  <PlayerName seat={link.from} names={names}/>
  " → "
  <PlayerName seat={link.to} names={names}/>
}

// What a report says, to follow the name of whoever made it.
pub view Marks(marked: List<Seat>, names: List<Text>) {
  if marked.is_empty() {
    "marked no link"
  } else {
    if marked.size == 1 { "marked the link to " } else { "marked the links to " }
    for i, seat in marked key seat {
      if i > 0 {
        if i == marked.size - 1 { " and " } else { ", " }
      }
      <PlayerName seat={seat} names={names}/>
    }
  }
  " as dead"
}

// Without the bdi, two names that are written right to left would swap places.
pub view PlayerName(seat: Seat, names: List<Text>) {
  <strong class="player-name seat-{seat}"><bdi>{names[seat]}</bdi></strong>
}
