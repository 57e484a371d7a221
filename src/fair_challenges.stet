// The rules about challenges, in the same form as those in fair_play.stet. That has the rules that
// a challenge shares with its bet, and moves each player's chips by `net`.
import ../share/bets { Challenge }
import ../share/rope { Outcome }
import ../share/showdown { Loop, Payout, Showdown }
import ./fair_play
import ./game { Game }
import ./soundness { is_sound }

// What a player's own challenge gained, less what the challenges against them did.
pub fn net(payouts: [Payout], player: Payout) -> Int {
  player.challenge_gain - all_taken_from(player.player_id, payouts)
}

pub fn all_taken_from(id: Str, payouts: [Payout]) -> Int { payouts.sum(it => taken_from(id, it)) }

pub fn taken_from(id: Str, challenger: Payout) -> Int {
  if challenger.bet?.challenge?.rival_id == id { challenger.challenge_gain } else { 0 }
}

pub fn asked_of(id: Str, challenger: Payout) -> Int {
  challenge = challenger.bet?.challenge else return 0
  if challenge.rival_id == id { challenge.amount } else { 0 }
}

pub fn settles_challenges(was: Game, now: Game) -> Bool {
  if now.showdowns.size <= was.showdowns.size { return true }
  shown = now.showdowns[now.showdowns.size - 1]
  is_settled(shown.rope, shown.payouts)
}

pub fn is_settled(rope: [Loop], payouts: [Payout]) -> Bool {
  payouts.all(payout => is_judged(rope, payouts, payout)) and every seat, payout in payouts {
    not told_a_lie(rope, payout.player_id) or pays_as_a_liar(payouts, seat, payout)
  }
}

// A wrong challenge loses its amount, and a right one wins no more than that.
fn is_judged(rope: [Loop], payouts: [Payout], payout: Payout) -> Bool {
  challenge = payout.bet?.challenge else return payout.challenge_gain == 0
  names_a_claimant(rope, payout.player_id, challenge)
    and payouts.any(rival => rival.player_id == challenge.rival_id)
    and if told_a_lie(rope, challenge.rival_id) {
      0 <= payout.challenge_gain <= challenge.amount
    } else {
      payout.challenge_gain == -challenge.amount
    }
}

pub fn names_a_claimant(rope: [Loop], id: Str, challenge: Challenge) -> Bool {
  challenge.rival_id != id
    and rope.any(tied => tied.player_id == challenge.rival_id and tied.patter.direction is not none)
}

pub fn told_a_lie(rope: [Loop], id: Str) -> Bool {
  rope.any(tied => {
    tied.player_id == id and tied.patter.direction is some(said) and said != tied.card.direction
  })
}

// A liar keeps what they've won from another liar, and only leaves someone short if that's all they
// have left. Going round the table means that whoever is short isn't behind anyone else, unless
// it's by one chip and that player comes first.
pub fn pays_as_a_liar(payouts: [Payout], liar_seat: Int, liar: Payout) -> Bool {
  (id, winnings) = (liar.player_id, max(liar.challenge_gain, 0))
  liar.chips >= winnings and every seat, short in payouts {
    taken_from(id, short) == asked_of(id, short)
      or (liar.chips == winnings and every other_seat, other in payouts {
        lead = if comes_first(liar_seat, other_seat, seat) { 1 } else { 0 }
        taken_from(id, other) <= taken_from(id, short) + lead
      })
  }
}

// Whether `one` is reached before `other`, going round the table from the seat after `start`.
pub fn comes_first(start: Int, one: Int, other: Int) -> Bool {
  if (one > start) == (other > start) { one < other } else { one > start }
}

// ## The harms that these rule out

// Whether this change is a showdown that keeps the rules.
spec fn is_fair_showdown(was: Game, now: Game, mover_id: Str, shown: Showdown) -> Bool {
  is_sound(was)
    and now.showdowns.size == was.showdowns.size + 1
    and now.showdowns.last() == shown
    and now.players.size == was.players.size
    and fair_play.keeps_bets(was, now, mover_id)
    and fair_play.shows_after_bets(was, now)
    and fair_play.pays_fairly(was, now)
    and settles_challenges(was, now)
}

// The table as a whole gains just what the bets pay.
pub proof fn makes_no_chips(was: Game, now: Game, mover_id: Str, shown: Showdown) {
  require is_fair_showdown(was, now, mover_id, shown)
  claim shown.payouts.sum(it => it.gain)
    == shown.payouts.sum(it => bets.gain(it.bet, shown.outcome))

  payouts = shown.payouts
  prove every seat, payout in payouts { payout.player_id == was.players[seat].id }
  prove every challenger in payouts {
    challenger.challenge_gain == payouts.sum(it => taken_from(it.player_id, challenger))
  } by {
    takes_from_one_rival(payouts, challenger)
  }

  sum_by_rows_or_columns(
    payouts,
    payouts,
    (rival, challenger) => taken_from(rival.player_id, challenger),
    rival => all_taken_from(rival.player_id, payouts),
    challenger => challenger.challenge_gain,
  )

  adds_up(payouts, payouts, shown.outcome)
}

// Someone who neither challenged nor was challenged gets just what their bet pays.
pub proof fn leaves_others_alone(was: Game, now: Game, mover_id: Str, shown: Showdown, seat: Int) {
  require is_fair_showdown(was, now, mover_id, shown) and 0 <= seat < was.players.size
  require shown.payouts[seat].bet?.challenge is none
  require every it in shown.payouts { it.bet?.challenge?.rival_id != was.players[seat].id }
  claim now.players[seat].chips
    == was.players[seat].chips + bets.gain(shown.payouts[seat].bet, shown.outcome)

  sum_bounds(shown.payouts, it => taken_from(shown.payouts[seat].player_id, it), 0, 0)
}

proof fn takes_from_one_rival(rivals: [Payout], challenger: Payout) {
  require every seat, rival in rivals {
    every earlier in 0..seat { rivals[earlier].player_id != rival.player_id }
  }

  claim rivals.sum(it => taken_from(it.player_id, challenger))
    == if any it in rivals { challenger.bet?.challenge?.rival_id == it.player_id } {
      challenger.challenge_gain
    } else {
      0
    }

  if rivals.size > 0 { takes_from_one_rival(rivals[..rivals.size - 1], challenger) }
}

proof fn adds_up(counted: [Payout], payouts: [Payout], outcome: Outcome) {
  require every it in counted { it.gain == bets.gain(it.bet, outcome) + net(payouts, it) }
  claim counted.sum(it => it.gain) - counted.sum(it => bets.gain(it.bet, outcome))
    == counted.sum(it => it.challenge_gain)
      - counted.sum(it => all_taken_from(it.player_id, payouts))

  if counted.size > 0 { adds_up(counted[..counted.size - 1], payouts, outcome) }
}
