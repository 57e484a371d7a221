import ./cards { read_cards }

test "neighbors cancel only if they share a color and face opposite ways" {
  expect outcome(read_cards(each("rL rR", "bR bL"))) == :clean
  expect outcome(read_cards(each("rL rL", "rL gR", "rL gL rR gR", "gR"))) == :knot
}

test "canceling goes on as new neighbors meet" {
  rope = read_cards("rL gR bL bR gL rR")
  expect outcome(rope) == :clean
  expect steps(rope).map(step => (step.first, step.second)) == [(2, 3), (1, 4), (0, 5)]
}

test "a knot stops the canceling on either side of it from meeting" {
  rope = read_cards("rL gR gL bL bL rR bR bL")
  expect outcome(rope) == :knot
  expect steps(rope).map(step => (step.first, step.second)) == [(1, 2), (6, 7)]
}

test "the steps undo neighbors that cancel, and stop only when none are left" (rope: List<Card>) {
  var places = List.filled_by(rope.size, at => Int(at))
  for step in steps(rope) {
    at = places.find(step.first) else panic("that loop has already gone")
    expect places[at + 1] == step.second and cancels(rope[step.first], rope[step.second])
    places.remove_range(at, at + 2)
  }

  for at in 1..places.size { expect not cancels(rope[places[at - 1]], rope[places[at]]) }
  expect places.is_empty() == (outcome(rope) == :clean)
}

// This is the number of closed walks of six steps on a tree where six edges meet at each point.
test "876 of the 46,656 ropes of six loops are clean" {
  kinds = read_cards("rL rR gL gR bL bR")
  var clean_count = 0
  for number in 0..46_656 {
    rope = List.filled_by(6, at => kinds[number / Int(6).pow(at) % 6])
    if outcome(rope) == :clean { clean_count += 1 }
  }

  expect clean_count == 876
}
