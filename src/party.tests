// How a scene gathers some friends and plays their games. It has no tests of the game itself.
import test_tabs { BrowserTab, css }
import server/scenarios { TestClient, wait }
import ../share/basics { Link, NoteText, Round, Seat }
import ../share/knowledge { Perspective }
import ../share/setup { Damage, Kind, Pace }
import ./account { joined }
import ./clusters
import ./fixed_deal { FixedDeal }
import ./games { Board }
import ./replay { Replay }

// Most scenes have these three, in these seats.
pub const trio: [Str] = ["Ann", "Bo", "Cy"]
pub const ann: Seat = 0
pub const bo: Seat = 1
pub const cy: Seat = 2

// The people in a cluster, by seat, of whom the first is its host. The methods act on game `term`.
pub data Party { id: Text, people: List<TestClient>, term: Int = 1 }

// ## Setting up

// Makes a cluster of new users. The bots, from Raft on, have the seats after theirs.
pub fn gathered(names: [Str] = trio, bots: Int = 0) -> Party {
  people = names.map(name => joined(name))
  party = Party { id: people[0].send(Server.clusters.create("Game night")), people }
  for person in party.people[1..] { party.admit(person) }
  party.add_bots(bots)
  party
}

// Makes a cluster, and begins its first game.
pub fn started(
  names: [Str] = trio,
  bots: Int = 0,
  kind: Kind = :election,
  damage: Damage = :flaky,
  pace: Pace = :untimed,
  deal: FixedDeal? = none,
) -> Party {
  var party = gathered(names, bots)
  party.restart(kind, damage, pace, deal)
  party
}

// A `deal` brings its own damage. Without one, the numbers and the breaks are left to chance.
pub fn Party.restart(
  edit self,
  kind: Kind = :election,
  damage: Damage = :flaky,
  pace: Pace = :untimed,
  deal: FixedDeal? = none,
) {
  if deal is some(wanted) { wanted.load_dice() }
  @term = @people[0].send(Server.games.restart(@id, deal?.damage() else damage, pace, kind))
}

// Has someone join by the current code. They aren't added to `people`.
pub fn Party.admit(self, guest: TestClient) { _ = guest.send(Server.clusters.join(@code())) }

pub fn Party.add_bots(self, count: Int) {
  for _ in 0..count { @people[0].send(Server.clusters.add_bot(@id)) }
}

pub fn Party.code(self) -> Text { code_of(@people[0], @id) }

pub fn code_of(member: TestClient, id: Str) -> Text { member.send(Server.clusters.lobby(id)).code }

// ## Playing

pub fn Party.write(self, round: Round, from: Seat, to: Seat, text: NoteText) {
  @people[from].send(Server.games.send(@id, @term, round, to, text))
}

// Everyone writes to the next seat in odd rounds, and to the one before in even rounds. A note such
// as "r2 0>1" gives its round, its sender and its recipient.
pub fn Party.play_rounds(self, first: Round = 1, last: Round = 6) {
  size = @people.size
  for round in first..=last {
    for from in 0..size {
      to = (from + if round % 2 == 1 { 1 } else { size - 1 }) % size
      @write(round, from, to, "r{round} {from}>{to}")
    }
  }
}

// Plays two rounds, which try every link among three players, and sees which note went missing.
pub fn Party.find_broken_link(self) -> Link {
  @play_rounds(last: 2)
  to = [0, 1, 2].first_where(seat => @known_to(seat).inbox.size == 1) else never
  Link { from: 3 - to - @known_to(to).inbox[0].from, to }
}

pub fn Party.name_leader(self, voter: Seat, leader: Seat, marked: List<Seat> = []) {
  @people[voter].send(Server.games.name_leader(@id, @term, leader, marked))
}

// Has each player in turn name one of these.
pub fn Party.vote(self, leaders: [Seat]) {
  for voter, leader in leaders { @name_leader(voter, leader) }
}

pub fn Party.call_off(self) { @people[0].send(Server.games.call_off(@id, @term)) }

// ## Looking

pub fn Party.board_of(self, seat: Seat) -> Board {
  @people[seat].send(Server.games.board(@id, @term))
}

pub fn Party.known_to(self, seat: Seat) -> Perspective {
  :playing(known) = @board_of(seat) else panic("they aren't playing")
  known
}

pub fn Party.replay_for(self, seat: Seat) -> Replay {
  :over(shown) = @board_of(seat) else panic("the game isn't over")
  shown
}

// ## The page

// Opens the game's screen.
pub fn Party.tab_of(self, seat: Seat) -> BrowserTab {
  @people[seat].open_tab("/clusters/{@id}/terms/{@term}")
}

pub fn Party.lobby_tab_of(self, seat: Seat) -> BrowserTab {
  @people[seat].open_tab("/clusters/{@id}")
}

pub fn send_note(tab: BrowserTab, to: Str, text: Str) {
  wait(1s)
  tab.click(to)
  tab.type("Your note", text)
  tab.click("Send")
}

// The player with the highest number that the map shows, as in "Bo 87".
pub fn freshest_on_map(tab: BrowserTab) -> Text {
  tab.texts(css(".node")).max_by(node => node.cut(' ').1?.to_int() else 0) else never
}
