// The decks, and the start of a rope.
import calls
import ../share/cards { Card, Color, Direction }
import ../share/house_rules { hand_size, max_players, min_players }
import ./fair_hands
import ./game { Game, Player }
import ./soundness
import ./turns

const copies_of_each = 6

// A hand for every seat, so that someone who sits down late still gets one. Each is from a deck of
// its own, so seeing any of them tells nothing about the rest.
pub fn shuffled_stock() -> List<Card> {
  claim shuffled_deck.calls.size == 6 and result.size == 36
  claim every seat, call in shuffled_deck.calls {
    call.result is some(deck) and deck.size >= 6 and result[6 * seat..6 * seat + 6] == deck[..6]
  }

  var stock = List<Card>()
  for dealt in 0..max_players {
    invariant shuffled_deck.calls.size == dealt and stock.size == 6 * dealt
    invariant every seat, call in shuffled_deck.calls {
      call.result is some(deck) and deck.size >= 6 and stock[6 * seat..6 * seat + 6] == deck[..6]
    }

    stock.extend(shuffled_deck()[..hand_size])
  }

  stock
}

// Each card is drawn with the system's random numbers, since a seeded generator can be predicted.
fn shuffled_deck() -> List<Card> {
  var deck = List<Card>()
  for color in Color.all {
    for direction in Direction.all {
      for _ in 0..copies_of_each {
        deck.insert(Random.below(deck.size + 1), Card { color, direction })
      }
    }
  }

  deck
}

pub fn start_rope(edit game: Game, stock: [Card]) {
  claim if succeeds {
    every seat, player in game.players { fair_hands.is_dealt_to(seat, game.stock, player.hand) }
  }

  // Nobody leads two ropes running, whoever has sat down or stepped away.
  claim if succeeds and soundness.is_sound(old game) and game.showdowns.last() is some(last) {
    if last.rope.first_where(tied => tied.number == 1) is some(first) {
      game.phase != :tying(first.player_id)
    }
  }

  if game.is_rope_in_play() { fail calls.invalid("A rope is already in play.") }
  if game.phase == :over { fail calls.invalid("This game is over.") }
  if game.players.count(player => not player.is_away) < min_players {
    fail calls.invalid("It takes two to start a rope.")
  }

  proof two_are_present(game.players)
  game.stock = copy stock
  game.players =
    List.filled_by(game.players.size, seat => dealt_in(game.players[seat], stock, seat))
  game.deal_count += 1
  turns.give_turn(edit game, leading_seat(game))
}

// This goes by who led the last rope, since a count of the ropes would be thrown by a new seat.
pub fn leading_seat(game: Game) -> Int {
  last = game.showdowns.last() else return 0
  first = last.rope.first_where(tied => tied.number == 1) else panic("a pulled rope has loops")
  game.seat_of(first.player_id) + 1
}

// Each seat has its own part of the stock. A player who is broke gets a chip, so that they can bet.
pub fn dealt_in(player: Player, stock: [Card], seat: Int) -> Player {
  claim fair_hands.is_dealt_to(seat, stock, result.hand)

  dealt = stock[seat * hand_size..(seat + 1) * hand_size]
  hand = dealt.sorted_by(card => (Int(card.color), Int(card.direction)))
  Player { ..player, hand, chips: max(player.chips, 1), waited: 0s }
}

proof fn two_are_present(players: [Player]) {
  require players.count(player => not player.is_away) >= 2
  claim any later in 0..players.size {
    not players[later].is_away and any earlier in 0..later { not players[earlier].is_away }
  }

  if players[players.size - 1].is_away { two_are_present(players[..players.size - 1]) }
}
