// All that one player may know while a game is running, and what the page and the bots work out
// from it. src/perspective.stet makes it from the game.
import ./basics { Freshness, Link, Note, Round, Seat }
import ./hearsay
import ./setup { Kind }

pub data Peer { name: Text, is_bot: Bool, has_moved: Bool }

// `peers` has every player by seat, including this one. `round` is none during the vote.
pub data Perspective {
  kind: Kind,
  seat: Seat,
  freshness: Freshness,
  peers: List<Peer>,
  round: Round?,
  deadline: Moment?,
  break_count: Size,
  inbox: List<Note>,
  outbox: List<Note>,
  choice: Seat?,
  report: List<Seat>?,
}

// Everyone's name, by seat.
pub fn Perspective.names(self) -> List<Text> { @peers.map(peer => peer.name) }

pub fn Perspective.is_voting(self) -> Bool { @round is none }

pub fn Perspective.has_moved(self) -> Bool { @peers[@seat].has_moved }

pub fn Perspective.other_people(self) -> List<Seat> {
  seats: List<Seat> = List.filled_by(@peers.size, seat => seat)
  seats.filter(seat => seat != @seat and not @peers[seat].is_bot)
}

// The others whom this round or the vote still waits for. Bots keep nobody waiting.
pub fn Perspective.awaited(self) -> List<Seat> {
  @other_people().filter(seat => not @peers[seat].has_moved)
}

// By seat, the player's own number and the highest that they've been told of each other's.
pub fn Perspective.numbers(self) -> List<Freshness?> {
  var numbers = hearsay.numbers_in(@inbox, @names(), @kind)
  numbers[@seat] = @freshness
  numbers
}

// The links that the player has word of, which only a Post-mortem keeps track of.
pub fn Perspective.links_heard(self) -> List<Link> {
  if @kind is :post_mortem { hearsay.links_in(@inbox, @names(), @kind) } else { [] }
}
