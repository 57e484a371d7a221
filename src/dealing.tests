import ../share/cards { read_cards }

test "a deck has six of each card, in an order of its own" {
  deck = shuffled_deck()
  expect deck.size == 36 and deck != shuffled_deck()
  for kind in read_cards("rL rR gL gR bL bR") { expect deck.count(card => card == kind) == 6 }
}
