// The game's limits and its smallest pieces, which both the server and the page use.

// With fewer players, breaking any link would cut someone off.
pub const min_players = 3

// With more, the highest number might not be able to reach everyone in six rounds.
pub const max_players = 7
