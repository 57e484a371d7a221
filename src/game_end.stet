// Ending a game early, which drops any rope that's in play, and going back to the lobby after one.
import calls
import ../share/house_rules { starting_chips }
import ./game { Game, Player }

// A game that has had no showdown has no scores to show, so it goes straight to the lobby.
pub fn end_early(edit game: Game) {
  if not game.is_under_way() { fail calls.invalid("There's no game to end.") }
  if game.is_rope_in_play() { drop_rope(edit game) }
  game.phase = if game.showdowns.is_empty() { :gathering } else { :over }
}

// A locked bet is always paid, so its rope can't be dropped.
fn drop_rope(edit game: Game) {
  if game.players.any(player => player.bet is not none) {
    fail calls.invalid("A bet is locked. You can end the game once this rope is paid.")
  }

  game.players = game.players.map(player => Player { ..player, hand: [] })
  game.rope = []
  game.stock = []
  game.dropped_count += 1
}

// Takes the same players back to the lobby.
pub fn play_again(edit game: Game) {
  if game.phase != :over { fail calls.invalid("This game isn't over yet.") }
  game.players = game.players.map(player => Player { ..player, chips: starting_chips })
  game.last_game = replace(edit game.showdowns, [])
  game.phase = :gathering
}
