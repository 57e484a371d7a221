// What happens when a rope is pulled. The server pays by this, and the page acts it out.
import ./cards { Card, cancels }

pub type Outcome = knot | clean

// Returns the position of the first loop that cancels with the one after it.
pub fn next_pair(rope: [Card]) -> Size? {
  claim if result is some(at) {
    is_pair_at(rope, at)
  } else {
    every at in 0..rope.size { not is_pair_at(rope, at) }
  }

  for at in 1..rope.size {
    if cancels(rope[at - 1], rope[at]) { return at - 1 }
  }

  none
}

// Undoes one pair after another, until no more cancel.
pub fn outcome(rope: [Card]) -> Outcome {
  claim (result == :clean) == can_vanish(rope)

  var rest: List<Card> = copy rope
  while next_pair(rest) is some(at) {
    invariant can_vanish(rest) == can_vanish(rope)

    proof order_makes_no_difference(rest, at)
    rest.remove_range(at, at + 2)
  }

  if rest.is_empty() { :clean } else { :knot }
}

// Two loops that cancel, by where they were on the rope when it was pulled.
pub data Step { first: Int, second: Int }

// The pairs that `outcome` undoes, in order.
pub fn steps(rope: [Card]) -> List<Step> {
  var rest: List<Card> = copy rope, places = List.filled_by(rope.size, at => Int(at))
  var found = List<Step>()
  while next_pair(rest) is some(at) {
    found.push(Step { first: places[at], second: places[at + 1] })
    rest.remove_range(at, at + 2)
    places.remove_range(at, at + 2)
  }

  found
}

// ## The rule, as the spec gives it

spec fn is_pair_at(rope: [Card], at: Int) -> Bool {
  0 <= at < rope.size - 1
    and rope[at].color == rope[at + 1].color
    and rope[at].direction != rope[at + 1].direction
}

spec fn without_pair(rope: [Card], at: Int) -> [Card] {
  require 0 <= at < rope.size - 1

  rope[..at] + rope[at + 2..]
}

// Whether there's any order at all in which neighbors cancel until nothing is left.
pub spec fn can_vanish(rope: [Card]) -> Bool {
  decreases rope.size

  rope.is_empty()
    or any at in 0..rope.size { is_pair_at(rope, at) and can_vanish(without_pair(rope, at)) }
}

// Undoing one pair never spoils a rope that could have vanished by starting with another.
proof fn order_makes_no_difference(rope: [Card], at: Int) {
  require is_pair_at(rope, at)
  claim can_vanish(without_pair(rope, at)) == can_vanish(rope)
  decreases 2 * rope.size + 1

  prove every other in 0..rope.size {
    if is_pair_at(rope, other) and can_vanish(without_pair(rope, other)) {
      can_vanish(without_pair(rope, at))
    }
  } by {
    if is_pair_at(rope, other) { pairs_commute(rope, min(at, other), max(at, other)) }
  }
}

// Two pairs that overlap leave the same rope, and two that don't can be undone in either order.
proof fn pairs_commute(rope: [Card], first: Int, second: Int) {
  require is_pair_at(rope, first) and is_pair_at(rope, second) and first <= second
  claim can_vanish(without_pair(rope, first)) == can_vanish(without_pair(rope, second))
  decreases 2 * rope.size

  (one, other) = (without_pair(rope, first), without_pair(rope, second))
  if second <= first + 1 {
    prove one == other
  } else {
    prove without_pair(one, second - 2) == without_pair(other, first)
    order_makes_no_difference(one, second - 2)
    order_makes_no_difference(other, first)
  }
}
