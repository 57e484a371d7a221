// What happens when a rope is pulled. The server pays by this, and the page acts it out.
import ./cards { Card, cancels }

pub type Outcome = knot | clean

// Returns the position of the first loop that cancels with the one after it.
pub fn next_pair(rope: [Card]) -> Size? {
  claim if result is some(at) {
    is_pair_at(rope, at)
  } else {
    every at in 0..rope.size { not is_pair_at(rope, at) }
  }

  for at in 1..rope.size {
    if cancels(rope[at - 1], rope[at]) { return at - 1 }
  }

  none
}

// Undoes one pair after another, until no more cancel.
pub fn outcome(rope: [Card]) -> Outcome {
  claim (result == :clean) == can_vanish(rope)

  var rest: List<Card> = copy rope
  while next_pair(rest) is some(at) {
    invariant can_vanish(rest) == can_vanish(rope)

    proof order_makes_no_difference(rest, at)
    rest.remove_range(at, at + 2)
  }

  if rest.is_empty() { :clean } else { :knot }
}

// Two loops that cancel, by where they were on the rope when it was pulled.
pub data Step { first: Int, second: Int }

// The pairs that the page undoes, in order.
pub fn steps(rope: [Card]) -> List<Step> {
  // Each step undoes two loops that can cancel by then, and the steps go on until no two can.
  claim every at, step in result { can_cancel(rope, result[..at], step.first, step.second) }
  claim every first in 0..rope.size {
    every second in 0..rope.size { not can_cancel(rope, result, first, second) }
  }

  // So nobody watches a rope vanish and is then paid for a knot, or the other way round.
  claim (2 * result.size == rope.size) == can_vanish(rope)

  var rest: List<Card> = copy rope, places = List.filled_by(rope.size, at => Int(at))
  var found = List<Step>()
  while next_pair(rest) is some(at) {
    invariant can_vanish(rest) == can_vanish(rope) and rest.size + 2 * found.size == rope.size
    invariant places.size == rest.size
    invariant every i, place in places { 0 <= place < rope.size and rest[i] == rope[place] }
    invariant every i in 0..places.size {
      every j in 0..i { places[j] < places[i] }
    }

    invariant every place in 0..rope.size { places.has(place) != is_undone(found, place) }
    invariant every i, step in found { can_cancel(rope, found[..i], step.first, step.second) }

    proof order_makes_no_difference(rest, at)
    found.push(Step { first: places[at], second: places[at + 1] })
    rest.remove_range(at, at + 2)
    places.remove_range(at, at + 2)
  }

  // Two loops with nothing left between them are next to each other in `rest`.
  prove every i in 0..places.size {
    every j in 0..places.size { not can_cancel(rope, found, places[i], places[j]) }
  } by {
    if j > i + 1 { prove not is_undone(found, places[i + 1]) }
    prove not is_pair_at(rest, i)
  }

  found
}

// ## The rule, as the spec gives it

spec fn is_pair_at(rope: [Card], at: Int) -> Bool {
  0 <= at < rope.size - 1
    and rope[at].color == rope[at + 1].color
    and rope[at].direction != rope[at + 1].direction
}

spec fn without_pair(rope: [Card], at: Int) -> [Card] {
  require 0 <= at < rope.size - 1

  rope[..at] + rope[at + 2..]
}

// Whether there's any order at all in which neighbors cancel until nothing is left.
pub spec fn can_vanish(rope: [Card]) -> Bool {
  decreases rope.size

  rope.is_empty()
    or any at in 0..rope.size { is_pair_at(rope, at) and can_vanish(without_pair(rope, at)) }
}

spec fn is_undone(done: [Step], place: Int) -> Bool {
  any step in done { step.first == place or step.second == place }
}

// Whether the loops at these two places are still there after the steps that are `done`, with
// nothing left between them, and share a color and face opposite ways.
spec fn can_cancel(rope: [Card], done: [Step], first: Int, second: Int) -> Bool {
  0 <= first < second < rope.size
    and not is_undone(done, first)
    and not is_undone(done, second)
    and every between in first + 1..second { is_undone(done, between) }
    and rope[first].color == rope[second].color
    and rope[first].direction != rope[second].direction
}

// Undoing one pair never spoils a rope that could have vanished by starting with another.
proof fn order_makes_no_difference(rope: [Card], at: Int) {
  require is_pair_at(rope, at)
  claim can_vanish(without_pair(rope, at)) == can_vanish(rope)
  decreases 2 * rope.size + 1

  prove every other in 0..rope.size {
    if is_pair_at(rope, other) and can_vanish(without_pair(rope, other)) {
      can_vanish(without_pair(rope, at))
    }
  } by {
    if is_pair_at(rope, other) { pairs_commute(rope, min(at, other), max(at, other)) }
  }
}

// Two pairs that overlap leave the same rope, and two that don't can be undone in either order.
proof fn pairs_commute(rope: [Card], first: Int, second: Int) {
  require is_pair_at(rope, first) and is_pair_at(rope, second) and first <= second
  claim can_vanish(without_pair(rope, first)) == can_vanish(without_pair(rope, second))
  decreases 2 * rope.size

  (one, other) = (without_pair(rope, first), without_pair(rope, second))
  if second <= first + 1 {
    prove one == other
  } else {
    prove without_pair(one, second - 2) == without_pair(other, first)
    order_makes_no_difference(one, second - 2)
    order_makes_no_difference(other, first)
  }
}
