// Each test breaks the rule on purpose, and checks that the store refuses the change by that rule.
import ../share/cards { read_cards }
import ./helpers/games { in_lobby, moved, starting, with_bets, with_loops }
import ./state { broken_by, rule_against }

const rule = "a hand is dealt once"

test "a hand doesn't change in mid-rope" {
  was = each(with_loops(2), with_bets(["bo"]))
  expect broken_by("cy", was, game => game.players[2].hand[0].color = :blue).contains(rule)
  expect broken_by("ann", was, game => game.players[1].hand.append(read_cards("rL"))).contains(rule)
  expect broken_by("ann", was, game => _ = game.players[1].hand.pop()).contains(rule)
  expect broken_by("ann", was, game => game.stock.reverse()).contains(rule)
}

test "a tied card leaves the hand, and no other does" {
  (was, tied) = (with_loops(0), with_loops(1))
  expect rule_against("ann", was, tied) == ""

  var cheated = copy tied
  cheated.players[0].hand = each(was.players[0].hand, read_cards("rL rR gL gR bL"))
  expect rule_against("ann", was, cheated).contains(rule)
}

test "each seat is dealt its own part of the stock, even a latecomer's" {
  stock = read_cards("rL ".repeat(6) + "rR ".repeat(6) + "gL ".repeat(6) + "bL bR ".repeat(9))
  started = moved(in_lobby(), "ann", starting(in_lobby(), stock: stock))
  joined = moved(started, "di", :sit("Di"))
  expect rule_against("ann", in_lobby(), started) == ""
    and rule_against("di", started, joined) == ""

  var (dealt_twice, stacked) = (copy started, copy joined)
  dealt_twice.players[1].hand = started.players[0].hand
  stacked.players[3].hand = read_cards("bL bL bL bL bR bR")
  expect rule_against("ann", in_lobby(), dealt_twice).contains(rule)
  expect rule_against("di", started, stacked).contains(rule)
}
