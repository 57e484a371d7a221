// The rules about challenges, in the same form as those in fair_play.stet. That has the rules that
// a challenge shares with its bet, and moves each player's chips by `net`.
import ../share/bets { Challenge }
import ../share/rope { Outcome }
import ../share/showdown { Loop, Payout, Showdown }
import ./game { Game }

// What a player's own challenge gained, less what the challenges against them did.
pub fn net(payouts: [Payout], player: Payout) -> Int {
  player.challenge_gain - payouts.sum(challenger => taken_from(player.player_id, challenger))
}

fn taken_from(id: Str, challenger: Payout) -> Int {
  if challenger.bet?.challenge?.rival_id == id { challenger.challenge_gain } else { 0 }
}

fn asked_of(id: Str, challenger: Payout) -> Int {
  challenge = challenger.bet?.challenge else return 0
  if challenge.rival_id == id { challenge.amount } else { 0 }
}

pub fn settles_challenges(was: Game, now: Game) -> Bool {
  if now.showdowns.size <= was.showdowns.size { return true }
  shown = now.showdowns[now.showdowns.size - 1]
  is_settled(shown.rope, shown.outcome, shown.payouts)
}

pub fn is_settled(rope: [Loop], outcome: Outcome, payouts: [Payout]) -> Bool {
  payouts.all(payout => is_judged(rope, payouts, payout)) and every seat, payout in payouts {
    not told_a_lie(rope, payout.player_id) or pays_as_a_liar(outcome, payouts, seat)
  }
}

// A wrong challenge loses its amount, and a right one wins no more than that.
fn is_judged(rope: [Loop], payouts: [Payout], payout: Payout) -> Bool {
  challenge = payout.bet?.challenge else return payout.challenge_gain == 0
  names_a_claimant(rope, payout.player_id, challenge)
    and payouts.any(rival => rival.player_id == challenge.rival_id)
    and if told_a_lie(rope, challenge.rival_id) {
      0 <= payout.challenge_gain <= challenge.amount
    } else {
      payout.challenge_gain == -challenge.amount
    }
}

pub fn names_a_claimant(rope: [Loop], id: Str, challenge: Challenge) -> Bool {
  challenge.rival_id != id
    and rope.any(tied => tied.player_id == challenge.rival_id and tied.patter.direction is not none)
}

fn told_a_lie(rope: [Loop], id: Str) -> Bool {
  rope.any(tied => {
    tied.player_id == id and tied.patter.direction is some(said) and said != tied.card.direction
  })
}

// A liar pays all that they owe, or else all that their bet and any wrong challenge left them.
// Going round the table means that someone who is still owed is never behind anyone else, unless
// it's by one chip and that player comes first.
fn pays_as_a_liar(outcome: Outcome, payouts: [Payout], liar_seat: Int) -> Bool {
  liar = payouts[liar_seat]
  id = liar.player_id
  held = liar.chips - liar.gain + bets.gain(liar.bet, outcome) + min(liar.challenge_gain, 0)
  payouts.sum(it => taken_from(id, it)) == min(held, payouts.sum(it => asked_of(id, it)))
    and every seat, short in payouts {
      taken_from(id, short) == asked_of(id, short) or every other_seat, other in payouts {
        lead = if comes_first(liar_seat, other_seat, seat) { 1 } else { 0 }
        taken_from(id, other) <= taken_from(id, short) + lead
      }
    }
}

// Whether `one` is reached before `other`, going round the table from the seat after `start`.
pub fn comes_first(start: Int, one: Int, other: Int) -> Bool {
  if (one > start) == (other > start) { one < other } else { one > start }
}
