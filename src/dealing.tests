import ../share/cards { read_cards }
import ./seating

test "a deck has six of each card, in an order of its own" {
  deck = shuffled_deck()
  expect deck.size == 36 and deck != shuffled_deck()
  for kind in read_cards("rL rR gL gR bL bR") { expect deck.count(card => card == kind) == 6 }
}

// Each count should be near 200, and is outside these bounds by chance less than once in a million.
test "each card is as likely as any other at every place in the deck" {
  decks = List.filled_by(1200, _ => shuffled_deck())
  for at in 0..36 {
    for kind in read_cards("rL rR gL gR bL bR") {
      expect 120 < decks.count(deck => deck[at] == kind) < 280
    }
  }
}

// The hands at a table of six, at which four sat down after the rope was started.
fn full_table_of_hands() -> List<List<Card>> {
  var game = Game("ann", "Ann", Moment.epoch())
  seating.sit(edit game, Player { id: "bo", name: "Bo" })
  start_rope(edit game, shuffled_stock())
  for id in ["cy", "di", "ed", "flo"] { seating.sit(edit game, Player { id, name: id }) }
  game.players.map(player => player.hand)
}

test "every hand has six cards, and six hands mostly hold more than six of some card" {
  deals = List.filled_by(100, _ => full_table_of_hands())
  expect deals.all(hands => hands.size == 6 and hands.all(hand => hand.size == 6))
  expect deals.count(hands => {
    held = hands.flat_map(hand => hand)
    held.any(kind => held.count(card => card == kind) > 6)
  }) > 50
}

// Of the 36 pairs of cards that two hands make, 6 match on average if neither hand depends on the
// other. A mean is outside these bounds by chance less than once in a million.
test "what one seat holds says nothing of what any other does" {
  set_time_limit(120s)
  deals = List.filled_by(1500, _ => full_table_of_hands())
  for seat in 0..6 {
    for other in 0..seat {
      matches = deals.sum(hands => hands[seat].sum(card => hands[other].count(it => it == card)))
      expect 5.7 < F64(matches) / F64(deals.size) < 6.3
    }
  }
}

// Two cards from a deck with six of each are alike 1 time in 7, where two from an endless one would
// be 1 time in 6. The count is outside these bounds by chance less than once in a million.
test "a hand is from a deck that has six of each card" {
  set_time_limit(120s)
  hands = List.filled_by(1000, _ => full_table_of_hands()).flat_map(dealt => dealt)
  alike = hands.sum(hand => hand.sum(card => hand.count(it => it == card) - 1))
  expect 0.136 < F64(alike) / F64(hands.size * 6 * 5) < 0.15
}
