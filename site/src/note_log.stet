// The notes that a player has sent and received.
import ../../share/basics { round_count }
import ../../share/knowledge { Perspective }
import ./note_card { NoteCard }

// The newest round comes first.
pub view NoteLog(known: Perspective) {
  live names = known.names()

  if known.round == 1 and known.outbox.is_empty() {
    <p class="empty">"Any notes that reach you will appear here when the round closes."</p>
  }
  for round in reverse 1..=(known.round else round_count) {
    received = known.inbox.filter(note => note.round == round)
    sent = known.outbox.first_where(note => note.round == round)
    is_open = known.round == round
    if is_open and sent is none { continue }
    <div class="logged-round">
      <h2 class="eyebrow">"Round {round}"</h2>
      <ul class="notes">
        for note in received key note.from {
          <NoteCard note={note} names={@names} class="received"/>
        }
        if received.is_empty() and not is_open { <li class="silence">"Nothing reached you."</li> }
        if sent is some(note) {
          <NoteCard note={note} names={@names} remark="fate unknown" class="sent"/>
        }
      </ul>
    </div>
  }
}
