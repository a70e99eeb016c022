// Steps through a game that's over: its breaks, each round's notes, the vote and any reports.
import icons { Icon }
import widgets/tabs
import ../../share/basics { Link, Seat }
import ../../share/hearsay
import ../../src/replay { Replay, TracedNote }
import ../../src/score { Score }
import ./network_map { NetworkMap, Node, Wire, WireKind }
import ./note_card { NoteCard }
import ./seat_names { Marks, Route, SeatName }

type Step = breaks | round(Size) | vote | reports

const time_per_step = 4s

fn steps_of(shown: Replay) -> List<Step> {
  var steps: List<Step> = [:breaks]
  for round in 1..=shown.closed_rounds { steps.push(:round(round)) }
  if shown.outcome is not :called_off { steps.push(:vote) }
  if shown.score is not none { steps.push(:reports) }
  steps
}

fn names_in(shown: Replay) -> List<Text> { shown.players.map(player => player.name) }

fn fate(traced: TracedNote) -> WireKind {
  if traced.has_arrived { :arrived } else { :vanished }
}

pub view ReplayPlayer(shown: Replay) {
  live steps = steps_of(shown)
  var step = Step.breaks

  action play() {
    skip if running

    next = (@steps.find(@step) else 0) + 1
    for coming in copy @steps[next % @steps.size..] {
      @step = coming
      await sleep(time_per_step)
    }
  }

  <div class="row controls">
    if play.running {
      <button on.click={play.stop()}><Icon name={icons.pause}/>"Pause"</button>
    } else {
      <button on.click={play()}><Icon name={icons.play}/>"Play the replay"</button>
    }
    <tabs.Tabs
      id="steps"
      aria-label="Steps of the replay"
      items={@steps}
      selected={@step}
      on.select={
        play.stop()
        @step = value
      }
    >
      view label(item) {
        match item {
          :breaks => "Breaks"
          :round(round) => "R{round}"
          :vote => "Vote"
          :reports => "Reports"
        }
      }
    </tabs.Tabs>
  </div>
  <tabs.Panel id="steps" class="halves">
    <div class="card stack"><ReplayMap shown={shown} step={@step}/></div>
    <div class="step">
      match @step {
        :breaks => <Breaks shown={shown}/>
        :round(round) => <RoundNotes shown={shown} round={round}/>
        :vote => <Votes shown={shown}/>
        :reports => if shown.score is some(score) { <Reports shown={shown} score={score}/> }
      }
    </div>
  </tabs.Panel>
}

view ReplayMap(shown: Replay, step: Step) {
  live size = shown.players.size
  live best = shown.players[shown.freshest]

  <NetworkMap label="The network as it really was">
    if step is :round(round) {
      // The round is in the key so that each note makes its trip again.
      for traced in shown.notes if traced.note.round == round key "{round} {traced.note.from}" {
        <Wire link={traced.note.link()} size={@size} kind={fate(traced)}/>
      }
    } else {
      for i, link in shown.broken key i { <Wire link={link} size={@size} kind={:broken}/> }
    }
    for seat, player in shown.players key seat {
      <Node
        seat={seat}
        size={@size}
        name={player.name}
        number="{player.freshness}"
        has_crown={seat == shown.freshest}
        class.lit={has_the_news(shown, seat, step)}
      />
    }
  </NetworkMap>
  <p class="legend">
    <span class="arrived">"Arrived"</span>
    <span class="vanished">"Dead link"</span>
    "A lit server has heard of {@best.name}'s {@best.freshness}."
  </p>
}

// Whether a player had been told who has the highest number, by the end of a step.
fn has_the_news(shown: Replay, seat: Seat, step: Step) -> Bool {
  rounds = match step {
    :breaks => 0
    :round(round) => round
    :vote | :reports => shown.closed_rounds
  }

  news = hearsay.Rumor { seat: shown.freshest, freshness: shown.players[shown.freshest].freshness }
  seat == shown.freshest or shown.notes.any(traced => {
    note = traced.note
    traced.has_arrived
      and note.to == seat
      and note.round <= rounds
      and hearsay.rumors_in(note, names_in(shown), shown.kind).has(news)
  })
}

view Breaks(shown: Replay) {
  live names = names_in(shown)

  <h2>{shown.broken.size.with_noun("link was dead", "links were dead")}</h2>
  <ul class="notes">
    for from in 0..@names.size {
      dead = shown.broken.filter(link => link.from == from)
      if dead.is_empty() { continue }
      <li class="note">
        <p>
          <SeatName seat={from} names={@names}/>
          " couldn't reach "
          for i, link in dead key i {
            if i > 0 { " or " }
            <SeatName seat={link.to} names={@names}/>
          }
        </p>
      </li>
    }
  </ul>
}

view RoundNotes(shown: Replay, round: Size) {
  live notes = shown.notes.filter(it => it.note.round == round).sorted_by(it => it.note.from)

  <h2>"Round {round}: {@notes.count(it => it.has_arrived)} of {@notes.size} arrived"</h2>
  <ul class="notes">
    for traced in @notes key traced.note.from {
      <NoteCard
        note={traced.note}
        names={names_in(shown)}
        remark={fate(traced).name}
        class="{fate(traced).name}"
      />
    }
  </ul>
}

view Votes(shown: Replay) {
  live names = names_in(shown)

  <h2>"The vote"</h2>
  <ul class="notes">
    for seat, player in shown.players key seat {
      <li class="note">
        <p>
          <SeatName seat={seat} names={@names}/>
          " named "
          if player.choice is some(leader) {
            <SeatName seat={leader} names={@names}/>
          } else {
            "nobody"
          }
        </p>
      </li>
    }
  </ul>
}

view Reports(shown: Replay, score: Score) {
  live names = names_in(shown)

  <h2>"The reports: {score.right} of {score.links} links right"</h2>
  <ul class="notes">
    for seat, player in shown.players key seat {
      <li class="note report">
        <p>
          <SeatName seat={seat} names={@names}/>
          " "
          if player.report is some(marked) {
            <Marks marked={marked} names={@names}/>
          } else {
            "made no report"
          }
        </p>
        for link in score.missed if link.from == seat key link.to {
          <p class="mistake">
            <span class="status danger">"Missed:"</span>" "<Route link={link} names={@names}/>
          </p>
        }
        for link in score.false_alarms if link.from == seat key link.to {
          <p class="mistake">
            <span class="status warning">"False alarm:"</span>" "<Route link={link} names={@names}/>
          </p>
        }
      </li>
    }
  </ul>
}
