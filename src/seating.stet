// Who sits at a table, and how it's set up for a game.
import calls
import ../share/house_rules { GameLength, max_players }
import ./dealing
import ./game { Game, Player }
import ./turns

pub fn has_room(game: Game) -> Bool { game.players.size < max_players }

// Someone who arrives during a rope is dealt in at once.
pub fn sit(edit game: Game, take player: Player) {
  if game.has_player(player.id) { fail calls.invalid("You already have a seat at this table.") }
  if not has_room(game) { fail calls.invalid("This table is full.") }
  if game.is_rope_in_play() {
    player = dealing.dealt_in(player, game.stock, game.players.size)
  }

  game.players.push(player)
  turns.pass_turn_if_away(edit game)
}

pub fn free_seat(edit game: Game, id: Str) {
  if not game.has_player(id) { fail calls.invalid("They've already left the table.") }
  if game.is_under_way() { fail calls.invalid("Seats are kept until the game is over.") }

  game.players.remove(game.seat_of(id))
}

// A player can leave once a game is over, but the host can only remove them in the lobby.
pub fn remove_player(edit game: Game, id: Str) {
  if game.phase == :over { fail calls.invalid("Players are only removed in the lobby.") }
  free_seat(edit game, id)
}

pub fn set_length(edit game: Game, length: GameLength) {
  check_not_begun(game)
  game.length = length
}

pub fn check_not_begun(game: Game) {
  if game.phase != :gathering { fail calls.invalid("The game has already begun.") }
}
