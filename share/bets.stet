// Bets, and what they pay.
import ./rope { Outcome }

pub const max_stake = 5

pub type Stake = Int where 1 <= it <= max_stake, "Stake from 1 to 5 chips."

pub data Bet { outcome: Outcome, stake: Stake }

// What a right bet wins for each chip that was staked.
pub table odds(outcome: Outcome) -> Int {
  :knot  => 1
  :clean => 3
}

// The chips that a bet wins, or loses if this is negative.
pub fn gain(bet: Bet?, outcome: Outcome) -> Int {
  // A right bet always wins something, and a wrong one loses just its stake.
  claim match bet {
    none => result == 0
    some(it) if it.outcome != outcome => result == -it.stake
    some(it) => result == (if outcome == :clean { 3 * it.stake } else { it.stake })
  }

  placed = bet else return 0
  if placed.outcome == outcome { placed.stake * odds(outcome) } else { -placed.stake }
}

expect gain(Bet { outcome: :clean, stake: 4 }, :clean) == 12
expect gain(Bet { outcome: :knot, stake: 4 }, :knot) == 4
expect gain(Bet { outcome: :clean, stake: 4 }, :knot) == -4
expect gain(Bet { outcome: :knot, stake: 2 }, :clean) == -2
expect gain(none, :knot) == 0
