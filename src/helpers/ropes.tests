// Ropes and games that are played through the server, up to the point where a test takes over.
import server/scenarios { TestClient }
import ../../share/cards { Card, Color, cancels }
import ../../share/showdown { Patter }
import ../../share/sight { Sight, Tying }
import ../playing
import ./players { bet_as, challenge_as, game_of, on_turn, pull_as, sight_of, start_as, tie_as }

// ## Ropes

// Whoever's turn it is ties their first card at the end of the rope, this many times.
pub fn tie_loops(
  people: [TestClient],
  code: Str,
  count: Int,
  say: fn(Sight) -> Patter = say_nothing,
) {
  for _ in 0..count {
    player = on_turn(people, code)
    sight = sight_of(player, code)
    tie_as(player, code, Tying { card: sight.hand[0], gap: sight.rope.size, patter: say(sight) })
  }
}

pub fn say_nothing(_sight: Sight) -> Patter { Patter {} }

pub fn tell_the_truth(sight: Sight) -> Patter { Patter { direction: sight.hand[0].direction } }

// Ties as `tie_loops` does, and then the next player pulls.
pub fn pull_loops(people: [TestClient], code: Str, count: Int, say: fn(Sight) -> Patter) {
  tie_loops(people, code, count, say: say)
  pull_as(on_turn(people, code), code)
}

// Seven loops can't all pair up, so they're a knot whatever was dealt.
pub fn pull_a_knot(people: [TestClient], code: Str) { pull_loops(people, code, 7, say_nothing) }

// Each seat has a word in `script`, with a letter for each of its first loops: L for a lie, and -
// for typed words but no claim. Every other loop has a true claim.
pub fn pull_a_told_knot(people: [TestClient], code: Str, script: Str) {
  pull_loops(people, code, 7, sight => {
    seat = sight.seats.find_where(it => it.id == sight.my_id) else panic("they have a seat")
    match script.words().list()[seat].bytes.get(6 - sight.hand.size) else 'T' {
      'L' => Patter { direction: sight.hand[0].direction.opposite() }
      '-' => Patter { words: "it faces left" }
      else => tell_the_truth(sight)
    }
  })
}

// Two players nest a blue pair in a gold pair in a red pair, and pull. The second one bluffs once,
// and the first may too. This opens tables until one deals them the cards, and returns its code.
pub fn pull_a_clean_rope(people: [TestClient], do_both_bluff: Bool = false) -> Text {
  var code = game_of(people)
  while Color.all.any(color => paired_card(people, code, color) is none) { code = game_of(people) }

  for depth, color in Color.all {
    card = paired_card(people, code, color) else panic("they were dealt one")
    answer = Card { color, direction: card.direction.opposite() }
    patter = Patter { direction: if color == :red { card.direction } else { answer.direction } }
    opening = Patter {
      direction: if do_both_bluff and color == :red { answer.direction } else { none },
    }

    tie_as(people[0], code, Tying { card, gap: depth, patter: opening })
    tie_as(people[1], code, Tying { card: answer, gap: depth + 1, patter })
  }

  pull_as(people[0], code)
  code
}

// A card of this color in the first player's hand that cancels with one in the second's.
fn paired_card(people: [TestClient], code: Str, color: Color) -> Card? {
  (first, second) = (sight_of(people[0], code).hand, sight_of(people[1], code).hand)
  first.first_where(mine => mine.color == color and second.any(theirs => cancels(mine, theirs)))
}

// ## Games

// Plays a knot that leaves Ann, Bo and Cy with 12, 7 and 11 chips, and starts the second rope.
pub fn game_on_second_rope(people: [TestClient]) -> Text {
  code = game_of(people)
  pull_a_knot(people, code)
  bet_as(people[0], code, :knot, 2)
  bet_as(people[1], code, :clean, 3)
  bet_as(people[2], code, :knot, 1)
  start_as(people[0], code)
  code
}

// The same, once Bo has lied about the first of four loops. It's Cy's turn.
pub fn game_with_four_loops(people: [TestClient]) -> Text {
  code = game_on_second_rope(people)
  card = sight_of(people[1], code).hand[0]
  lie = Patter { direction: card.direction.opposite() }
  tie_as(people[1], code, Tying { card, gap: 0, patter: lie })
  tie_loops(people, code, 3)
  code
}

// Starts a game, and plays ropes until these people are down to these chips and another has begun.
// Whoever has no more to lose sits a rope out.
pub fn game_with_chips(people: [TestClient], chips: [Int]) -> Text {
  code = game_of(people)
  loop {
    seats = sight_of(people[0], code).seats
    if seats.map(seat => seat.chips) == chips { return code }
    pull_a_knot(people, code)
    for at, person in people {
      if seats[at].chips > chips[at] {
        bet_as(person, code, :clean, min(5, seats[at].chips - chips[at]))
      }

      person.send(Server.playing.set_away(code, true))
    }

    for person in people { person.send(Server.playing.set_away(code, false)) }
    start_as(people[0], code)
  }
}

// Ann has lied twice, Bo has challenged her, and Cy has wrongly challenged Bo.
pub fn catch_ann_and_doubt_bo(people: [TestClient], code: Str) {
  bet_as(people[0], code, :knot, 5)
  challenge_as(people[1], code, :knot, 2, "Ann", 3)
  challenge_as(people[2], code, :clean, 4, "Bo", 2)
}

// Bo has lied, and is left with four chips to pay seven. Returns the table's code.
pub fn ruin_bo(people: [TestClient]) -> Text {
  code = game_with_chips(people, [10, 5, 10, 10])
  pull_a_told_knot(people, code, "T L T T")
  bet_as(people[1], code, :clean, 1)
  for (seat, amount) in [(0, 3), (2, 1), (3, 3)] {
    challenge_as(people[seat], code, :knot, 1, "Bo", amount)
  }

  code
}
