// The game's limits and its smallest pieces, which both the server and the page use.

// With fewer players, breaking any link would cut someone off.
pub const min_players = 3

// With more, the highest number might not be able to reach everyone in six rounds.
pub const max_players = 7

pub const round_count = 6

pub type PlayerCount = Size where min_players <= it <= max_players

// A player's position in their game's list of players.
pub type Seat = Size

// A link carries notes one way. The way back is another link.
pub data Link { from: Seat, to: Seat }
