import ../share/cards { read_cards }
import ../share/showdown { Loop, Showdown }
import ./game { Game, Player }
import ./seeing

// Pip's view of a rope that Ann has tied, and has said is as given.
fn pips_sight(told: Str, hand: Str, chips: Int = 10) -> Sight {
  tied = read_cards(told).map(card => Loop {
    number: 1,
    card,
    player_id: "ann",
    patter: Patter { direction: card.direction },
  })

  players = [Player { id: "pip", name: "Pip", chips, hand: read_cards(hand) }]
  seeing.sight(Game { players, rope: tied, moved_at: Moment.epoch() }, "pip")
}

test "an honest assistant undoes a loop, and a sly one only says that it does" (seed: Int) {
  var rng = random.new(seed)
  sight = pips_sight("gL", "rL gL gR bR")
  honest = choose_turn(sight, 0.0, edit rng) else panic("it's too soon to pull")
  expect [honest.card] == read_cards("gR") and honest.patter.direction == :right
  sly = choose_turn(sight, 1.0, edit rng) else panic("it's too soon to pull")
  expect [sly.card] == read_cards("gL") and sly.patter.direction == :right
}

test "an assistant pulls a rope that looks clean" (seed: Int) {
  var rng = random.new(seed)
  expect choose_turn(pips_sight("rL gR bL bR gL rR", "rL"), 0.0, edit rng) is none
}

test "an assistant stakes all it may on a certain knot" {
  var rng = random.new(1)
  knot = "rL gL rR gR bL bR"
  expect choose_bet(pips_sight(knot, ""), edit rng) == Bet { outcome: :knot, stake: 5 }
  expect choose_bet(pips_sight(knot, "", chips: 2), edit rng) == Bet { outcome: :knot, stake: 2 }
}

// Pip's challenge on a certain knot. Ann, Bo and Pip each have a word in `history`, with a letter
// for each rope: L if they lied, T if they told the truth and - if they made no claim. The last
// rope is the one in play.
fn pips_challenge(history: Str, chips: Int, seed: Int) -> Text {
  (ids, words) = (["ann", "bo", "pip"], history.words().list())
  var ropes = List.filled_by(words[0].size, number => List.filled_by(3, seat => Loop {
    number: seat + 1,
    card: Card { color: :red, direction: if words[seat][number] == 'L' { :left } else { :right } },
    player_id: ids[seat],
    patter: Patter { direction: if words[seat][number] == '-' { none } else { :right } },
  }))

  game = Game {
    players: ids.map(id => Player { id, name: id, chips }),
    rope: ropes.pop() else panic("one is in play"),
    showdowns: ropes.map(earlier => Showdown { rope: earlier, outcome: :knot, payouts: [] }),
    moved_at: Moment.epoch(),
  }

  var rng = random.new(seed)
  bet = choose_bet(seeing.sight(game, "pip"), edit rng)
  bet.challenge.map(it => "{it.rival_id} {it.amount}") else "nobody"
}

test "an assistant challenges whoever has lied in most ropes, with what it can spare" (seed: Int) {
  for (history, chips, expected) in [
    ("LLL TTT TTT", 10, "ann 3"),
    ("LLT TTL TTT", 10, "ann 3"),
    ("LLTL LLLT TTTT", 10, "bo 3"),
    ("LLL TTT TTT", 6, "ann 1"),
    ("LLL TTT TTT", 5, "nobody"),
    ("LL- TTL LLL", 10, "nobody"),
    ("LLL- TLLT TTTT", 10, "bo 1"),
    ("-LL TLL TTT", 10, "nobody"),
    ("LT TT TT", 10, "ann 1"),
    ("L L T", 10, "nobody"),
  ] {
    expect pips_challenge(history, chips, seed) == expected
  }
}
