import ../share/cards { read_cards }
import ./game { Game, Player }
import ./seeing
import ../share/showdown { Loop }

// Pip's view of a rope that Ann has tied, and has said is as given.
fn pips_sight(told: Str, hand: Str, chips: Int = 10) -> Sight {
  tied = read_cards(told).map(card => Loop {
    number: 1,
    card,
    player_id: "ann",
    patter: Patter { direction: card.direction },
  })

  players = [Player { id: "pip", name: "Pip", chips, hand: read_cards(hand) }]
  seeing.sight(Game { players, rope: tied, moved_at: Moment.epoch() }, "pip")
}

test "an honest assistant undoes a loop, and a sly one only says that it does" (seed: Int) {
  var rng = random.new(seed)
  sight = pips_sight("gL", "rL gL gR bR")
  honest = choose_turn(sight, 0.0, edit rng) else panic("it's too soon to pull")
  expect [honest.card] == read_cards("gR") and honest.patter.direction == :right
  sly = choose_turn(sight, 1.0, edit rng) else panic("it's too soon to pull")
  expect [sly.card] == read_cards("gL") and sly.patter.direction == :right
}

test "an assistant pulls a rope that looks clean" (seed: Int) {
  var rng = random.new(seed)
  expect choose_turn(pips_sight("rL gR bL bR gL rR", "rL"), 0.0, edit rng) is none
}

test "an assistant stakes all it may on a certain knot" {
  var rng = random.new(1)
  knot = "rL gL rR gR bL bR"
  expect choose_bet(pips_sight(knot, ""), edit rng) == Bet { outcome: :knot, stake: 5 }
  expect choose_bet(pips_sight(knot, "", chips: 2), edit rng) == Bet { outcome: :knot, stake: 2 }
}
