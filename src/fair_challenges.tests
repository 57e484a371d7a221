// Each test breaks one rule on purpose, and checks that the store refuses the change by that rule.
import random
import ../share/bets { Amount, Bet }
import ./betting
import ./helpers/games { moved, random_last_bet, small_bet, with_bets }
import ./state { broken_by, rule_against }

fn against(rival_id: Str, amount: Amount) -> Bet {
  Bet { ..small_bet, challenge: Challenge { rival_id, amount } }
}

// Bo has lied, will have 3 chips after his bet, and has wrongly challenged Cy. Ann has challenged
// Bo, and Cy has yet to bet.
fn before_cys_bet() -> Game {
  var game = with_bets([])
  game.players[1].chips = 5
  for seat in [1, 2] { game.rope[seat].patter.direction = :right }
  game.rope[2].patter.direction = game.rope[2].card.direction
  game = moved(game, "ann", :bet(game.progress(), against("bo", 3)))
  moved(game, "bo", :bet(game.progress(), against("cy", 2)))
}

// Moves this many more chips to a challenger from their rival.
fn pay_extra(edit payouts: List<Payout>, seat: Int, extra: Int) {
  rival_id = payouts[seat].challenge()?.rival_id else panic("they challenged someone")
  rival = payouts.find_where(it => it.player_id == rival_id) else panic("the rival has a seat")
  payouts[seat].challenge_gain += extra
  for (at, change) in [(seat, extra), (Int(rival), -extra)] {
    payouts[at].gain += change
    payouts[at].chips += change
  }
}

// The rule that's broken if Cy challenges Bo too, and the three challenges then gain this much.
fn against_gains(gains: [Int]) -> Text {
  was = before_cys_bet()
  var now = moved(was, "cy", :bet(was.progress(), against("bo", 2)))
  edit payouts = now.showdowns[0].payouts
  for seat, gain in gains {
    pay_extra(edit payouts, seat, gain - payouts[seat].challenge_gain)
  }

  for seat, payout in now.showdowns[0].payouts { now.players[seat].chips = payout.chips }
  rule_against("cy", was, now)
}

test "a challenge is paid by whoever was wrong, as far as they can" {
  rule = "a challenge is paid"
  expect against_gains([0, -2, 1]) == ""
  expect against_gains([1, -2, 0]).contains(rule)   // Cy comes first after Bo.
  expect against_gains([0, -2, 0]).contains(rule)   // Bo keeps a chip.
  expect against_gains([1, -1, 1]).contains(rule)   // Bo underpays for his wrong challenge.
  expect against_gains([-1, -2, 2]).contains(rule)  // Ann loses by a right one.
}

test "a challenge is never added, changed or withdrawn" {
  (rule, was) = ("a bet is only placed", before_cys_bet())
  changed = each(small_bet, against("bo", 1), against("cy", 3))
  expect broken_by("ann", was, game => game.players[0].bet = changed).contains(rule)

  var plain = copy was
  plain.players[0].bet = small_bet
  expect rule_against("ann", plain, was).contains(rule)
}

test "a challenge isn't saved unless it names a rival who has made a claim" {
  was = before_cys_bet()
  bet = against(each("ann", "cy", "nobody"), 1)
  var early = copy was
  early.players[0].bet = none
  early.players[1].chips = 10  // as everyone has in a sound game's first rope
  expect broken_by("cy", early, game => game.players[2].bet = bet)
    == "every challenge names a rival who has made a claim"

  if bet.challenge?.rival_id == "nobody" { return }
  as_last_bet = broken_by("cy", was, game => {
    game.players[2].bet = bet
    betting.settle_if_ready(edit game)
  })

  expect as_last_bet.contains("a challenge is paid")
}

test "the rule allows a real showdown, and no other share of its chips" (seed: Int) {
  var rng = random.new(seed)
  for _ in 0..20 {
    var game = random_last_bet(edit rng)
    betting.settle_if_ready(edit game)
    Showdown { rope, outcome: _, payouts } = game.showdowns[0]
    expect is_settled(rope, payouts)
    seats = List
      .filled_by(payouts.size, seat => Int(seat))
      .filter(seat => payouts[seat].challenge() is not none)

    // One challenger gets a chip less, or another gets one more, or both. -1 is nobody.
    for less in seats.filter(seat => payouts[seat].challenge_gain > -3) + [-1] {
      for more in seats.filter(seat => payouts[seat].challenge_gain < 3) + [-1] {
        var shifted = copy payouts
        if less >= 0 { pay_extra(edit shifted, less, -1) }
        if more >= 0 { pay_extra(edit shifted, more, 1) }
        expect is_settled(rope, shifted) == (less == more)
      }
    }
  }
}
