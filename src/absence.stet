// Keeps a table going when someone has wandered off. A player who is away keeps their seat, their
// chips and any bet that they've locked, but nobody waits for them.
import calls
import ./game { Game, Player }
import ./turns
import ./waiting

pub fn set_away(edit game: Game, player_id: Str, is_away: Bool) {
  seat = game.seat_of(player_id)
  if game.players[seat].is_away == is_away {
    fail calls.invalid(
      if is_away { "You're already marked as away." } else { "You're already here." }
    )
  }

  game.players[seat].is_away = is_away
  turns.pass_turn_if_away(edit game)
}

// Marks as away each person whose time is up.
pub fn go_on(edit game: Game, player_id: Str, now: Moment) {
  if waiting.is_timed(game, game.player(player_id)) {
    fail calls.invalid("The table is waiting for you.")
  }

  if not game.players.any(player => waiting.is_overdue(game, player, now)) {
    if game.is_under_way() { fail calls.invalid("Give them a minute before you go on.") }
    fail calls.invalid("Give the host three minutes before you go on.")
  }

  game.players = game.players.map(player => Player {
    ..player,
    is_away: player.is_away or waiting.is_overdue(game, player, now),
  })

  turns.pass_turn_if_away(edit game)
}
