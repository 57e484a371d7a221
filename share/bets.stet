// Bets, and what they pay.
import ./rope { Outcome }

pub const max_stake = 5
pub const max_challenge = 3

pub type Stake = Int where 1 <= it <= max_stake, "Stake from 1 to 5 chips."

pub type Amount = Int where 1 <= it <= max_challenge, "Challenge for 1 to 3 chips."

// Says that a rival has lied on this rope.
pub data Challenge { rival_id: Text, amount: Amount }

// A challenge is part of its bet, so it's locked, hidden and shown along with that.
pub data Bet { outcome: Outcome, stake: Stake, challenge: Challenge? = none }

// The chips that it takes to place this bet.
pub fn Bet.at_risk(self) -> Int { @stake + (@challenge?.amount else 0) }

// What a right bet wins for each chip that was staked.
pub table odds(outcome: Outcome) -> Int {
  :knot  => 1
  :clean => 3
}

// The chips that a bet's stake wins, or loses if this is negative.
pub fn gain(bet: Bet?, outcome: Outcome) -> Int {
  // A right bet always wins something, and a wrong one loses just its stake.
  claim match bet {
    none => result == 0
    some(it) if it.outcome != outcome => result == -it.stake
    some(it) => result == (if outcome == :clean { 3 * it.stake } else { it.stake })
  }

  placed = bet else return 0
  if placed.outcome == outcome { placed.stake * odds(outcome) } else { -placed.stake }
}

expect gain(Bet { outcome: :clean, stake: 4 }, :clean) == 12
expect gain(Bet { outcome: :knot, stake: 4 }, :knot) == 4
expect gain(Bet { outcome: :clean, stake: 4 }, :knot) == -4
expect gain(Bet { outcome: :knot, stake: 2 }, :clean) == -2
expect gain(none, :knot) == 0
