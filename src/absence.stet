// Keeps a game going when someone has wandered off. A player who is away keeps their seat, their
// chips and any bet that they've locked, but nobody waits for them.
import calls
import ../share/house_rules { patience }
import ./game { Game, Player }
import ./turns

// A call that would change nothing is refused, since as a move it would restart the minute.
pub fn set_away(edit game: Game, player_id: Str, is_away: Bool) {
  seat = game.seat_of(player_id)
  if game.players[seat].is_away == is_away {
    fail calls.invalid(
      if is_away { "You're already marked as away." } else { "You're already here." }
    )
  }

  game.players[seat].is_away = is_away
  turns.pass_turn_if_away(edit game)
}

// Marks as away every person whom the table has been waiting for.
pub fn go_on(edit game: Game, player_id: Str, now: Moment) {
  if game.awaits(game.player(player_id)) { fail calls.invalid("The table is waiting for you.") }
  if not game.players.any(player => game.awaits(player)) {
    fail calls.invalid("The table isn't waiting for anyone.")
  }

  if now < game.moved_at + patience {
    fail calls.invalid("Give them a minute from the last move before you go on.")
  }

  game.players = game.players.map(player => Player {
    ..player,
    is_away: player.is_away or (game.awaits(player) and not player.is_assistant),
  })

  turns.pass_turn_if_away(edit game)
}
