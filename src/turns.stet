// What a player can do on their turn, which is to tie a loop or to pull the rope.
import calls
import ../share/house_rules { loops_to_pull, max_loops }
import ../share/showdown { Loop }
import ../share/sight { Tying }
import ./game { Game }

pub fn tie(edit game: Game, player_id: Str, tying: Tying) {
  if game.rope.size >= max_loops { fail calls.invalid("The rope is full. It's time to pull.") }
  if not 0 <= tying.gap <= game.rope.size { fail calls.invalid("That place isn't on the rope.") }
  seat = game.seat_of(player_id)
  held_at =
    game.players[seat].hand.find(tying.card) else fail calls.invalid("You don't hold that card.")

  card = game.players[seat].hand.remove(held_at)
  number = game.rope.size + 1
  game.rope.insert(tying.gap, Loop { number, card, player_id, patter: tying.patter })
  give_turn(edit game, seat + 1)
}

pub fn pull(edit game: Game, player_id: Str) {
  if game.rope.size < loops_to_pull {
    fail calls.invalid("Nobody can pull until six loops are on the rope.")
  }

  game.phase = :betting(player_id)
}

// Seats are counted round the table, so the first one follows the last.
pub fn give_turn(edit game: Game, seat: Int) {
  game.phase = :tying(game.players[seat % game.players.size].id)
}
