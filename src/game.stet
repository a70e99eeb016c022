// One game, from a restart to its outcome. Nothing here knows about accounts or the store.
import calls
import ../share/basics { Choice, Note, NoteText, Round, round_count, Seat }
import ../share/outcome { Outcome }
import ../share/setup { Damage, Kind, Pace }
import ./deal { Deal }
import ./network

pub type RoundCount = Size where it <= round_count
pub type Status = running | decided | called_off

// `notes` has every note that was sent, whether or not it arrived. `deadline` is the open turn's.
pub data Game {
  deal: Deal,
  damage: Damage,
  started: Moment,
  pace: Pace = :untimed,
  deadline: Moment? = none,
  status: Status = :running,
  closed_rounds: RoundCount = 0,
  notes: List<Note> = [],
  choices: List<Choice> = [],
  kind: Kind = :election,
}

pub fn Game.is_over(self) -> Bool { @status != :running }

// The round that notes are being written for. It's none once it's time to name a leader.
pub fn Game.round(self) -> Round? { Round.of(@closed_rounds + 1) }

// A turn is one of the rounds, or the vote that follows them.
pub fn Game.has_moved(self, seat: Seat) -> Bool {
  claim result
    == if @closed_rounds < round_count {
      any note in @notes { note.from == seat and note.round == @closed_rounds + 1 }
    } else {
      any choice in @choices { choice.voter == seat }
    }

  match @round() {
    some(round) => @notes.any(note => note.round == round and note.from == seat)
    none => @choices.any(choice => choice.voter == seat)
  }
}

pub fn Game.has_everyone_moved(self) -> Bool {
  claim result == every seat in 0..@deal.players.size { @has_moved(seat) }

  for seat in 0..@deal.players.size {
    if not @has_moved(seat) { return false }
  }

  true
}

pub fn Game.is_out_of_time(self, now: Moment) -> Bool { @deadline is some(end) and now >= end }

pub fn Game.has_arrived(self, note: Note) -> Bool {
  note.round <= @closed_rounds and not @deal.broken.has(note.link())
}

pub fn Game.choice_of(self, voter: Seat) -> Seat? {
  claim if result is some(leader) {
    any choice in @choices { choice.voter == voter and choice.leader == leader }
  }

  claim (result is none) == every choice in @choices { choice.voter != voter }

  @choices.first_where(choice => choice.voter == voter)?.leader
}

// Whom a player marked. It's none if they've made no report, as in an Election.
pub fn Game.report_of(self, voter: Seat) -> List<Seat>? {
  claim if result is some(marked) {
    any choice in @choices { choice.voter == voter and choice.marked == marked }
  }

  claim (result is none) == (@kind == :election or @choice_of(voter) is none)

  if @kind is :election { return none }
  @choices.first_where(choice => choice.voter == voter)?.marked
}

// The breaks play no part in this, so a sender learns nothing from being accepted.
pub spec fn Game.may_send(self, round: Round, from: Seat, to: Seat) -> Bool {
  @status == :running
    and round == @closed_rounds + 1
    and not @has_moved(from)
    and to != from
    and to < @deal.players.size
}

// Nor do they here, so a false mark is accepted just as a true one is.
pub spec fn Game.may_name(self, voter: Seat, leader: Seat, marked: [Seat]) -> Bool {
  @status == :running
    and @closed_rounds == round_count
    and not @has_moved(voter)
    and leader < @deal.players.size
    and @may_mark(voter, marked)
}

spec fn Game.may_mark(self, voter: Seat, marked: [Seat]) -> Bool {
  every seat in marked {
    @kind == :post_mortem and seat != voter and seat < @deal.players.size
  }
}

// The sender says which round they wrote for, so that a late note can't use up their next turn.
pub fn Game.send(edit self, round: Round, from: Seat, to: Seat, text: NoteText) {
  claim succeeds == old @may_send(round, from, to)
  claim identical(self, Game { ..old self, notes: @notes })
  claim @notes == if succeeds { old @notes + [Note { round, from, to, text }] } else { old @notes }

  @check_running()
  if @round() != round {
    fail calls.invalid("Round {round} isn't open, so that note wasn't sent.")
  }

  if @has_moved(from) {
    fail calls.invalid("You've already sent your note for this round.")
  }

  if to == from or to >= @deal.players.size {
    fail calls.invalid("Choose another player to write to.")
  }

  @notes.push(Note { round, from, to, text })
}

pub fn Game.name_leader(edit self, voter: Seat, leader: Seat, marked: [Seat] = []) {
  spec choice = Choice { voter, leader, marked: once_each(marked, (old @deal).players.size) }
  claim succeeds == old @may_name(voter, leader, marked)
  claim if succeeds { @may_mark(voter, choice.marked) }
  claim identical(self, Game { ..old self, choices: @choices })
  claim @choices == if succeeds { old @choices + [choice] } else { old @choices }

  @check_running()
  if @round() is not none {
    fail calls.invalid("Leaders are named after the sixth round.")
  }

  if @has_moved(voter) { fail calls.invalid("You've already named a leader.") }
  if leader >= @deal.players.size { fail calls.invalid("Choose one of the players.") }
  if @kind is :election and not marked.is_empty() {
    fail calls.invalid("Links are only marked in a Post-mortem.")
  }

  if marked.any(seat => seat == voter or seat >= @deal.players.size) {
    fail calls.invalid("Mark only your links to the other players.")
  }

  @choices.push(Choice { voter, leader, marked: once_each(marked, @deal.players.size) })
}

// A caller can repeat a mark any number of times, and that mustn't all be saved.
fn once_each(marked: [Seat], size: Size) -> List<Seat> {
  claim every seat: Seat { result.has(seat) == (seat < size and marked.has(seat)) }

  network.seats(size).filter(seat => marked.has(seat))
}

pub fn Game.call_off(edit self) {
  @check_running()
  @status = :called_off
  @deadline = none
}

fn Game.check_running(self) {
  if @is_over() { fail calls.invalid("This game is already over.") }
}

// The next turn's time runs from now, so that it isn't lost if the server has been down.
pub fn Game.close_turn(edit self, now: Moment) {
  if @closed_rounds < round_count { @closed_rounds += 1 } else { @status = :decided }
  @deadline = if @is_over() { none } else { @pace.deadline(now) }
}

// How the game ended, or none if it's still running.
pub fn Game.outcome(self) -> Outcome? {
  spec is_win = result is some(ended) and ended.is_win
  claim (result is none) == (@status == :running)
  claim (result == :called_off) == (@status == :called_off)
  claim is_win == (@status == :decided and @all_agree())
  claim if is_win {
    every choice in @choices { (result == :perfect) == @deal.is_freshest(choice.leader) }
  }

  match (@status, @agreed_leader()) {
    (:running, _) => none
    (:called_off, _) => :called_off
    (:decided, none) => :split
    (:decided, some(leader)) => if @deal.is_freshest(leader) { :perfect } else { :stale }
  }
}

// A game would end the same way whatever its reports said, and as an Election too.
pub proof fn reports_change_no_outcome(played: Game, kind: Kind, choices: List<Choice>) {
  require choices.size == played.choices.size
  require every at, choice in played.choices {
    choices[at].voter == choice.voter and choices[at].leader == choice.leader
  }

  claim Game { ..played, kind, choices }.outcome() == played.outcome()
}

spec fn Game.all_agree(self) -> Bool {
  every seat in 0..@deal.players.size {
    any choice in @choices { choice.voter == seat }
  }
    and every one in @choices {
      every other in @choices { one.leader == other.leader }
    }
}

pub fn Game.agreed_leader(self) -> Seat? {
  claim (result is not none) == @all_agree()
  claim if result is some(leader) {
    every choice in @choices { choice.leader == leader }
  }

  leader = (try @choices.first()).leader
  for seat in 0..@deal.players.size {
    if not @choices.any(choice => choice.voter == seat) { return none }
  }

  if @choices.all(choice => choice.leader == leader) { leader } else { none }
}
