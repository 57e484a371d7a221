// Whose time is running at a table, and how much of it is left.
//
// Time runs from the game's `moved_at`. A minute in a game lasts through other people's moves, so
// `waited` saves what its player had used of it by then. Outside a game there's nothing to save,
// since every move gives the host three fresh minutes.
import ../share/house_rules { patience, patience_for_host }
import ./game { Game, Player }

// Whether this player's time is running. An assistant's is its time to think.
pub fn is_timed(game: Game, player: Player) -> Bool {
  if player.is_away { return false }
  if game.is_under_way() { game.awaits(player) } else { game.is_host(player.id) }
}

// How long it is from `now` until the others may go on without this player, if they ever may.
pub fn time_left(game: Game, player: Player, now: Moment) -> Duration? {
  if player.is_assistant or not is_timed(game, player) { return none }
  (if game.is_under_way() { patience } else { patience_for_host }) - time_used(game, player, now)
}

pub fn is_overdue(game: Game, player: Player, now: Moment) -> Bool {
  time_left(game, player, now) is some(left) and left <= 0s
}

// This is only for a player who is timed.
fn time_used(game: Game, player: Player, now: Moment) -> Duration {
  pause = max(0s, now - game.moved_at)  // The server's clock may have been set back.
  if game.is_under_way() { player.waited + pause } else { pause }
}

// Saves what has been used of each minute by `now`, which leaves everyone as much time as they had.
// This comes before every move, since a move can change whose minute is running.
pub fn counted_to(take game: Game, now: Moment) -> Game {
  if not game.is_under_way() { return game }
  game.players = game.players.map(player => Player {
    ..player,
    waited: if is_timed(game, player) { time_used(game, player, now) } else { player.waited },
  })

  game.moved_at = now
  game
}

// This is for a tie or a pull. Dealing and paying do the same as they set each player up afresh.
pub fn refill_minutes(edit game: Game) {
  game.players = game.players.map(player => Player { ..player, waited: 0s })
}
