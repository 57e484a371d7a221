// How the magician's assistants play. They're given a Sight, as a person is, so they can't peek.
import random { Rng }
import ../share/bets { Bet, Challenge, max_challenge, max_stake, odds }
import ../share/cards { Card, Direction }
import ../share/house_rules { loops_to_pull, max_loops }
import ../share/records { ropes_lied_in }
import ../share/rope
import ../share/showdown { Patter, Showdown, has_lied }
import ../share/sight { SeenLoop, Sight, Tying }
import ../share/words { Words }

// These are picked whether or not the assistant is lying, so they give nothing away.
const patter_lines: List<Words> = [
  "Nothing up my sleeve.",
  "Would I lie to you?",
  "Watch closely.",
  "We can all win this one.",
  "On my honor as an assistant.",
  "Just what the rope needed.",
  "I never bluff before supper.",
  "Somebody here is fibbing, and it isn't me.",
]

// How many possible ropes an assistant imagines before it bets.
const guess_count = 200

// Returns the loop to tie, or none to pull. An assistant always seems to be helping the rope come
// clean, but `slyness` is the chance that its loop faces the other way.
pub fn choose_turn(sight: Sight, slyness: F64, edit rng: Rng) -> Tying? {
  if sight.hand.is_empty() or sight.rope.size >= max_loops { return none }
  told = sight.rope.map(tied => as_told(tied, edit rng))
  if sight.rope.size >= loops_to_pull and rng.chance(urge_to_pull(loops_left(told))) { return none }

  is_lying = rng.chance(slyness)
  var choices = List<Tying>()
  for card in sight.hand {
    said = if is_lying { card.direction.opposite() } else { card.direction }
    for gap in 0..=told.size {
      choices.push(Tying { card, gap, patter: Patter { direction: said } })
    }
  }

  rng.shuffle(edit choices)
  var best = try choices.min_by(tying => loops_left_after(told, tying))
  if rng.chance(0.4) {
    best.patter.words = patter_lines[rng.below(patter_lines.size)]
  }

  best
}

// A loop as the table has been told it is, with a guess if nobody has said.
fn as_told(tied: SeenLoop, edit rng: Rng) -> Card {
  direction = tied.patter.direction else tied.direction else any_direction(edit rng)
  Card { color: tied.color, direction }
}

// By how many loops seem to be left. A rope that looks clean is ready, and a bad tangle is
// hopeless.
table urge_to_pull(left: Int) -> F64 {
  0    => 1.0
  1    => 0.0
  2    => 0.15
  else => 0.6
}

fn loops_left(cards: [Card]) -> Int { cards.size - 2 * rope.steps(cards).size }

fn loops_left_after(told: [Card], tying: Tying) -> Int {
  var cards: List<Card> = copy told
  said = tying.patter.direction else tying.card.direction
  cards.insert(tying.gap, Card { color: tying.card.color, direction: said })
  loops_left(cards)
}

// Backs the side that should win more, and stakes more the better it looks.
pub fn choose_bet(sight: Sight, edit rng: Rng) -> Bet {
  var clean_count = 0
  for _ in 0..guess_count {
    imagined = sight.rope.map(tied => as_suspected(sight, tied, edit rng))
    if rope.outcome(imagined) == :clean { clean_count += 1 }
  }

  knot_count = guess_count - clean_count
  on_clean = clean_count * odds(:clean) - knot_count
  on_knot = knot_count * odds(:knot) - clean_count
  boldness = 1 + max(on_clean, on_knot) * max_stake / guess_count
  chips = sight.my_seat()?.chips else panic("an assistant has a seat")
  stake = min(boldness, min(chips, max_stake))
  Bet {
    outcome: if on_clean > on_knot { :clean } else { :knot },
    stake,
    challenge: choose_challenge(sight, chips - stake),
  }
}

// Challenges the worst liar, if they've lied in most ropes, and boldly if that's a habit.
fn choose_challenge(sight: Sight, spare_chips: Int) -> Challenge? {
  spec earlier = sight.showdowns
  claim if result is some(it) {
    it.amount <= spare_chips
      and any seat in sight.claimants() { seat.id == it.rival_id }
      and any shown in earlier { has_lied(shown.rope, it.rival_id) }
  }

  // From the third rope on, someone who has lied every time is never passed up.
  spec has_target = any seat in sight.claimants() { has_always_lied(earlier, seat.id) }
  claim if earlier.size >= 2 and spare_chips >= 1 and has_target {
    result is some(it) and has_always_lied(earlier, it.rival_id)
  }

  if spare_chips < 1 { return none }
  suspect = try sight.claimants().max_by(seat => ropes_lied_in(sight.showdowns, seat.id))
  (lied, played) = (ropes_lied_in(sight.showdowns, suspect.id), sight.showdowns.size)
  if 2 * lied <= played { return none }

  is_habit = lied == played and played >= 2
  Challenge {
    rival_id: suspect.id,
    amount: if is_habit { min(spare_chips, max_challenge) } else { 1 },
  }
}

spec fn has_always_lied(showdowns: [Showdown], id: Str) -> Bool {
  every shown in showdowns { has_lied(shown.rope, id) }
}

// One guess at a loop. A stranger is believed four times in five, and then their record takes over.
fn as_suspected(sight: Sight, tied: SeenLoop, edit rng: Rng) -> Card {
  if tied.direction is some(direction) { return Card { color: tied.color, direction } }
  said = tied.patter.direction else any_direction(edit rng)
  record = records.honesty(sight.showdowns, tied.player_id)
  is_lie = rng.chance(F64(record.bluffs + 1) / F64(record.claims + 5))
  Card { color: tied.color, direction: if is_lie { said.opposite() } else { said } }
}

fn any_direction(edit rng: Rng) -> Direction {
  if rng.chance(0.5) { :left } else { :right }
}
