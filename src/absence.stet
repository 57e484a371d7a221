// Keeps a table going when someone has wandered off. A player who is away keeps their seat, their
// chips and any bet that they've locked, but nobody waits for them.
import calls
import ../share/house_rules { patience, patience_for_host }
import ./game { Game, Player }
import ./turns

// Adds the time since the last move to what the table has waited for each player. This comes before
// every move, since a move can change whom it's waiting for.
pub fn counted_to(take game: Game, now: Moment) -> Game {
  pause = max(0s, now - game.moved_at)  // The server's clock may have been set back.
  game.players = game.players.map(player => Player {
    ..player,
    waited: if game.is_timing(player) { player.waited + pause } else { player.waited },
  })

  game.moved_at = now
  game
}

// What was left of a person's time at the last move, if it's running. Outside a game only the
// host's is, and every move starts it afresh.
pub fn time_left(game: Game, player: Player) -> Duration? {
  if player.is_assistant or player.is_away { return none }
  if game.awaits(player) { return patience - player.waited }
  if not game.is_under_way() and game.is_host(player.id) { patience_for_host } else { none }
}

// During a game, the pause has already been taken off each minute.
fn is_overdue(game: Game, player: Player, pause: Duration) -> Bool {
  time_left(game, player) is some(left) and left <= (if game.is_under_way() { 0s } else { pause })
}

pub fn set_away(edit game: Game, player_id: Str, is_away: Bool) {
  seat = game.seat_of(player_id)
  if game.players[seat].is_away == is_away {
    fail calls.invalid(
      if is_away { "You're already marked as away." } else { "You're already here." }
    )
  }

  game.players[seat].is_away = is_away
  turns.pass_turn_if_away(edit game)
}

// Marks as away each person whose time is up, when the table has had no move for this long.
pub fn go_on(edit game: Game, player_id: Str, pause: Duration) {
  if game.awaits(game.player(player_id)) or (not game.is_under_way() and game.is_host(player_id)) {
    fail calls.invalid("The table is waiting for you.")
  }

  if not game.players.any(player => is_overdue(game, player, pause)) {
    if game.is_under_way() { fail calls.invalid("Give them a minute before you go on.") }
    fail calls.invalid("Give the host three minutes before you go on.")
  }

  game.players = game.players.map(player => Player {
    ..player,
    is_away: player.is_away or is_overdue(game, player, pause),
  })

  turns.pass_turn_if_away(edit game)
}
