// A running game, as one player sees it.
import ../../share/basics { round_count, Seat }
import ../../share/knowledge { Perspective }
import ./countdown { Countdown }
import ./move_forms { LeaderForm, NoteForm }
import ./movers { Movers }
import ./note_log { NoteLog }
import ./own_map { OwnMap }
import ./seat_names { Marks }

pub view Play(id: Text, term: Int, known: Perspective) {
  live numbers = known.numbers()
  live links = known.links_heard()

  // Each of these is chosen on the map, or in its form.
  var recipient: Seat? = none
  var leader: Seat? = none

  <header>
    <h1 aria-live="polite">
      if known.round is some(round) {
        "Round {round} of {round_count}"
      } else {
        "Who is leader now?"
      }
    </h1>
    if known.deadline is some(deadline) { <Countdown deadline={deadline}/> }
    <Progress turn={known.round else (round_count + 1)}/>
  </header>
  <div class="halves play">
    if known.is_voting() {
      <OwnMap known={known} numbers={@numbers} links={@links} picked={edit @leader}/>
    } else {
      <OwnMap known={known} numbers={@numbers} links={@links} picked={edit @recipient}/>
    }
    <div class="stack">
      if known.has_moved() {
        <Waiting known={known}/>
      } else {
        <Movers known={known}/>
        if known.round is some(round) {
          <NoteForm
            id={id}
            term={term}
            round={round}
            known={known}
            numbers={@numbers}
            links={@links}
            picked={edit @recipient}
          />
        } else {
          <LeaderForm id={id} term={term} known={known} links={@links} picked={edit @leader}/>
        }
      }
      <NoteLog known={known}/>
    </div>
  </div>
}

view Progress(turn: Int) {
  <div class="progress" aria-hidden="true">
    for step in 1..=round_count + 1 {
      <span class.done={step < turn} class.current={step == turn}></span>
    }
  </div>
}

view Waiting(known: Perspective) {
  live awaited = known.awaited().map(seat => known.peers[seat].name)

  <div class="card stack" role="status">
    if known.choice is some(leader) {
      <h2>"You named {known.peers[leader].name}."</h2>
      if known.report is some(marked) {
        <p>"You " <Marks marked={marked} names={known.names()}/> "."</p>
      }
    } else {
      <h2>"Your note is on its way. Or is it?"</h2>
    }
    <p class="row muted"><span class="spinner"></span>"Waiting for {@awaited.join(", ")}"</p>
  </div>
}
