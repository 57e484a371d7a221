// The steps that show that `settle` keeps the rule in fair_challenges.stet.
part of challenges

// How many seats come between a liar's and this one, going round the table.
spec fn steps_to(seat: Int, liar_seat: Int, count: Int) -> Int {
  if seat > liar_seat { seat - liar_seat - 1 } else { seat - liar_seat - 1 + count }
}

spec fn is_even(paid: [Int], owed: [Int], liar_seat: Int) -> Bool {
  every seat, got in paid {
    owed.get(seat) == got or every other, more in paid {
      more <= got + (if comes_first(liar_seat, other, seat) { 1 } else { 0 })
    }
  }
}

proof fn loses_the_same(id: Str, one: [Payout], other: [Payout]) {
  require one.size == other.size and every seat, it in one {
    it.bet == other[seat].bet and it.challenge_gain == other[seat].challenge_gain
  }

  claim lost_by(id, one) == fair_challenges.all_taken_from(id, other)

  if one.size > 0 {
    loses_the_same(id, one[..one.size - 1], other[..one.size - 1])
  }
}

// Nobody has two seats, and every challenge is one that could have been made, and can be paid.
pub spec fn is_ready(rope: [Loop], after_bets: [Payout]) -> Bool {
  opaque

  every seat, payout in after_bets {
    payout.chips >= (payout.bet?.challenge?.amount else 0)
      and every earlier in 0..seat { after_bets[earlier].player_id != payout.player_id }
      and if payout.bet?.challenge is some(challenge) {
        fair_challenges.names_a_claimant(rope, payout.player_id, challenge)
          and any rival in after_bets { rival.player_id == challenge.rival_id }
      }
  }
}

spec fn is_settling(rope: [Loop], after_bets: [Payout], settled: [Payout]) -> Bool {
  settled.size == after_bets.size and every seat, payout in settled {
    was = after_bets[seat]
    payout.player_id == was.player_id
      and payout.bet == was.bet
      and payout.chips == was.chips + net(settled, payout)
      and challenge_gain(rope, after_bets, seat) returns _
      and payout.challenge_gain == challenge_gain(rope, after_bets, seat)
  }
}

proof fn settles_fairly(rope: [Loop], after_bets: [Payout], settled: [Payout]) {
  require is_ready(rope, after_bets) and is_settling(rope, after_bets, settled)
  claim fair_challenges.is_settled(rope, settled)
  claim every payout in settled { payout.chips >= 0 }

  prove every id: Text { has_lied(rope, id) == fair_challenges.told_a_lie(rope, id) }
  prove every seat, payout in settled {
    if has_lied(rope, payout.player_id) { fair_challenges.pays_as_a_liar(settled, seat, payout) }
  } by {
    liar_pays_fairly(rope, after_bets, settled, seat)
  }

  prove every payout in settled {
    has_lied(rope, payout.player_id)
      or fair_challenges.all_taken_from(payout.player_id, settled) <= 0
  } by {
    if not has_lied(rope, payout.player_id) {
      sum_bounds(settled, it => fair_challenges.taken_from(payout.player_id, it), -3, 0)
    }
  }
}

proof fn liar_pays_fairly(rope: [Loop], after_bets: [Payout], settled: [Payout], liar_seat: Int) {
  require is_ready(rope, after_bets) and is_settling(rope, after_bets, settled)
  require 0 <= liar_seat < settled.size and has_lied(rope, settled[liar_seat].player_id)
  claim fair_challenges.pays_as_a_liar(settled, liar_seat, settled[liar_seat])

  liar = after_bets[liar_seat]
  owed = debts(liar.player_id, after_bets)
  paid = hand_out(purse(rope, liar), owed, liar_seat)
  prove after_bets.find_where(it => it.player_id == liar.player_id) == liar_seat
  prove every seat, it in settled { owed[seat] == fair_challenges.asked_of(liar.player_id, it) }
  prove every seat, it in settled { paid[seat] == fair_challenges.taken_from(liar.player_id, it) }
  prove paid == settled.map(it => fair_challenges.taken_from(liar.player_id, it))
  prove paid.sum() == fair_challenges.all_taken_from(liar.player_id, settled)
  prove purse(rope, liar) == liar.chips + min(settled[liar_seat].challenge_gain, 0)
}
