// What a player can do on their turn, which is to tie a loop or to pull the rope.
import calls
import ../share/house_rules { loops_to_pull, max_loops }
import ../share/showdown { Loop }
import ../share/sight { Tying }
import ./fair_order
import ./game { Game }
import ./waiting

pub fn tie(edit game: Game, player_id: Str, tying: Tying) {
  if game.rope.size >= max_loops { fail calls.invalid("The rope is full. It's time to pull.") }
  if not 0 <= tying.gap <= game.rope.size { fail calls.invalid("That place isn't on the rope.") }
  seat = game.seat_of(player_id)
  held_at =
    game.players[seat].hand.find(tying.card) else fail calls.invalid("You don't hold that card.")

  card = game.players[seat].hand.remove(held_at)
  number = game.rope.size + 1
  game.rope.insert(tying.gap, Loop { number, card, player_id, patter: tying.patter })
  waiting.refill_minutes(edit game)
  give_turn(edit game, seat + 1)
}

pub fn pull(edit game: Game, player_id: Str) {
  if game.rope.size < loops_to_pull {
    fail calls.invalid("Nobody can pull until six loops are on the rope.")
  }

  waiting.refill_minutes(edit game)
  game.phase = :betting(player_id)
}

// Gives the turn to the first player from this seat on who isn't away, counting round the table. If
// they all are, it waits at that seat.
pub fn give_turn(edit game: Game, seat: Int) {
  claim game.phase is :tying(next_id)
    and fair_order.is_next_from(game.players, seat % game.players.size, next_id)

  first = seat % game.players.size
  in_order = game.players[first..] + game.players[..first]
  next = in_order.first_where(player => not player.is_away) else in_order[0]
  game.phase = :tying(next.id)
}

pub fn pass_turn_if_away(edit game: Game) {
  if game.phase is :tying(turn_id) { give_turn(edit game, game.seat_of(turn_id)) }
}
