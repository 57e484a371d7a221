// Turns a saved game into what one person may see of it.
import ../share/sight { Invitation, Seat, Sight }
import ./game { Game, Player }
import ./seating

pub fn sight(game: Game, viewer_id: Str) -> Sight {
  Sight {
    my_id: viewer_id,
    seats: game.players.map(player => seat(game, player)),
    length: game.length,
  }
}

fn seat(game: Game, player: Player) -> Seat {
  Seat { id: player.id, name: player.name, chips: player.chips, is_host: game.is_host(player.id) }
}

pub fn invitation(game: Game) -> Invitation {
  Invitation { names: game.players.map(player => player.name), has_room: seating.has_room(game) }
}
