// Everything that can be done at a table. access.stet says who may do each.
import ../share/house_rules { GameLength }
import ./game { Game }
import ./seating

pub type Move = sit(name: Text) | leave | remove(player_id: Text) | set_length(GameLength)

// Makes a move for a player, or fails with the reason that it can't be made now.
pub fn apply(edit game: Game, player_id: Str, move: Move, now: Moment) {
  match move {
    :sit(name) => seating.sit(edit game, player_id, name)
    :leave => seating.free_seat(edit game, player_id)
    :remove(other_id) => seating.free_seat(edit game, other_id)
    :set_length(length) => game.length = length
  }

  game.moved_at = now
}
