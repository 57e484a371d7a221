// Who sits at a table, and how it's set up for a game.
import calls
import ../share/house_rules { max_players }
import ./game { Game, Player }

pub fn has_room(game: Game) -> Bool { game.players.size < max_players }

pub fn sit(edit game: Game, id: Str, name: Str) {
  if game.has_player(id) { fail calls.invalid("You already have a seat at this table.") }
  if not has_room(game) { fail calls.invalid("This table is full.") }
  game.players.push(Player { id, name })
}

pub fn free_seat(edit game: Game, id: Str) {
  if not game.has_player(id) { fail calls.invalid("They've already left the table.") }
  game.players.retain(player => player.id != id)
}
