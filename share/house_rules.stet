// The game's numbers, which the server enforces and the page explains.

pub const min_players = 2
pub const max_players = 6
pub const hand_size = 6
pub const loops_to_pull = 6
pub const max_loops = 12
pub const starting_chips = 10

// How long a table waits for each person before the others may go on without them.
pub const patience = 1m

// How long a table that has no game under way waits for its host, from the last move there.
pub const patience_for_host = 3m

// How many ropes a game lasts.
pub type GameLength = Int where it == 3 or it == 5 or it == 7, "A game is 3, 5 or 7 ropes."
pub const game_lengths: List<GameLength> = [3, 5, 7]
