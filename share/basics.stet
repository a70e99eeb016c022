// The game's limits and its smallest pieces, which both the server and the page use.

// With fewer players, breaking any link would cut someone off.
pub const min_players = 3

// With more, the highest number might not be able to reach everyone in six rounds.
pub const max_players = 7

pub const round_count = 6

pub type PlayerCount = Size where min_players <= it <= max_players

// A player's position in their game's list of players.
pub type Seat = Size

// A link carries notes one way. The way back is another link.
pub data Link { from: Seat, to: Seat }

pub const max_freshness = 99

pub type Freshness = Int where 1 <= it <= max_freshness
pub type Round = Size where 1 <= it <= round_count

pub const max_note_length = 60

pub type NoteText = Text
  where not it.is_blank() and it.char_count() <= max_note_length,
    "Write a note of up to 60 characters."

pub data Note { round: Round, from: Seat, to: Seat, text: NoteText } where from != to

pub fn Note.link(self) -> Link { Link { from: @from, to: @to } }

// `marked` is the voter's report in a Post-mortem: those whom they think their notes can't reach.
pub data Choice { voter: Seat, leader: Seat, marked: List<Seat> = [] }
