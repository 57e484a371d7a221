// Challenging a rival's claims, and settling the challenges at the showdown.
part challenge_lemmas

import calls
import ../share/bets { Bet, max_challenge }
import ../share/showdown { ChallengeGain, Loop, Payout, has_lied }
import ./fair_challenges { comes_first, net }
import ./game { Game }

// This goes only by what everyone has seen and heard, so that a refusal gives no lie away.
pub fn check(game: Game, player_id: Str, bet: Bet) {
  challenge = bet.challenge else return
  rival_id = challenge.rival_id
  if rival_id == player_id { fail calls.invalid("You can't challenge yourself.") }
  if not game.has_player(rival_id) { fail calls.invalid("They don't have a seat at this table.") }
  if not game.rope.any(tied => tied.player_id == rival_id and tied.patter.direction is not none) {
    fail calls.invalid("They haven't claimed left or right on this rope.")
  }

  if bet.at_risk() > game.player(player_id).chips {
    fail calls.invalid("Your stake and your challenge come to more chips than you have.")
  }
}

// Adds the challenges to what the bets have paid.
pub fn settle(rope: [Loop], after_bets: [Payout]) -> List<Payout> {
  claim result.size == after_bets.size
  claim every seat, payout in result {
    was = after_bets[seat]
    (payout.player_id, payout.name, payout.bet) == (was.player_id, was.name, was.bet)
      and payout.gain == was.gain + net(result, payout)
      and payout.chips == was.chips + net(result, payout)
  }

  claim if is_ready(rope, after_bets) { fair_challenges.is_settled(rope, result) }

  // Nobody is left owing, however many have challenged them.
  claim if is_ready(rope, after_bets) {
    every payout in result { payout.chips >= 0 }
  }

  judged = List.filled_by(after_bets.size, seat => Payout {
    ..after_bets[seat],
    challenge_gain: challenge_gain(rope, after_bets, seat),
  })

  settled = judged.map(payout => {
    change = payout.challenge_gain - lost_by(payout.player_id, judged)
    Payout { ..payout, gain: payout.gain + change, chips: payout.chips + change }
  })

  prove every payout in settled {
    net(settled, payout) == payout.challenge_gain - lost_by(payout.player_id, judged)
  } by {
    loses_the_same(payout.player_id, judged, settled)
  }

  proof if is_ready(rope, after_bets) { settles_fairly(rope, after_bets, settled) }
  settled
}

// What the challenges against this player have gained.
fn lost_by(id: Str, payouts: [Payout]) -> Int {
  payouts.sum(it => if it.challenges(id) { it.challenge_gain } else { 0 })
}

fn challenge_gain(rope: [Loop], after_bets: [Payout], seat: Int) -> ChallengeGain {
  challenge = after_bets[seat].challenge() else return 0
  if not has_lied(rope, challenge.rival_id) { return -challenge.amount }

  liar_seat = after_bets.find_where(it => it.player_id == challenge.rival_id)
    else panic("seats are kept until the game is over")
  hand_out(
    purse(rope, after_bets[liar_seat]),
    debts(challenge.rival_id, after_bets),
    liar_seat,
  )[seat]
}

// What this liar owes each seat.
fn debts(liar_id: Str, payouts: [Payout]) -> List<Int> {
  payouts.map(payout => {
    if payout.challenge() is some(it) and it.rival_id == liar_id { Int(it.amount) } else { 0 }
  })
}

// What a liar holds once the wrong challenges are paid. None of those can be against a liar.
fn purse(rope: [Loop], liar: Payout) -> Int {
  own = liar.challenge() else return liar.chips
  if has_lied(rope, own.rival_id) { liar.chips } else { liar.chips - own.amount }
}

// What each seat gets when a liar goes round the table, giving a chip to each who is still owed.
fn hand_out(chips: Int, owed: [Int], liar_seat: Int) -> List<Int> {
  require chips >= 0 and 0 <= liar_seat < owed.size
  require every debt in owed { 0 <= debt <= max_challenge }
  claim never panics
  claim result.size == owed.size and result.sum() <= chips
  claim result.sum() == chips or result == owed
  claim every seat, got in result { 0 <= got <= owed[seat] }
  claim is_even(result, owed, liar_seat)

  var paid = List.filled(owed.size, 0), left = chips
  for round in 0..max_challenge {
    invariant paid.size == owed.size and 0 <= left == chips - paid.sum()
    invariant every seat, got in paid {
      0 <= got <= min(owed[seat], round) and (left == 0 or got == min(owed[seat], round))
    }

    invariant is_even(paid, owed, liar_seat)

    for step in 0..owed.size {
      invariant paid.size == owed.size and 0 <= left == chips - paid.sum()
      invariant every seat, got in paid {
        due = min(
          owed[seat],
          if steps_to(seat, liar_seat, owed.size) < step { round + 1 } else { round },
        )
        0 <= got <= due and (left == 0 or got == due)
      }

      invariant is_even(paid, owed, liar_seat)

      seat = (liar_seat + 1 + step) % owed.size
      prove steps_to(seat, liar_seat, owed.size) == step
      if left > 0 and paid[seat] < owed[seat] {
        paid[seat] += 1
        left -= 1
      }
    }
  }

  paid
}
