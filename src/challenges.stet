// Challenging a rival's claims, and settling the challenges at the showdown.
import calls
import ../share/bets { Bet, max_challenge }
import ../share/showdown { Loop, Payout, has_lied }
import ./game { Game }

// This goes only by what everyone has seen and heard, so that a refusal gives no lie away.
pub fn check(game: Game, player_id: Str, bet: Bet) {
  challenge = bet.challenge else return
  rival_id = challenge.rival_id
  if rival_id == player_id { fail calls.invalid("You can't challenge yourself.") }
  if not game.has_player(rival_id) { fail calls.invalid("They don't have a seat at this table.") }
  if not game.rope.any(tied => tied.player_id == rival_id and tied.patter.direction is not none) {
    fail calls.invalid("They haven't claimed left or right on this rope.")
  }

  if bet.at_risk() > game.player(player_id).chips {
    fail calls.invalid("Your stake and your challenge come to more chips than you have.")
  }
}

// Adds the challenges to what the bets have paid.
pub fn settle(rope: [Loop], after_bets: [Payout]) -> List<Payout> {
  judged = List.filled_by(after_bets.size, seat => Payout {
    ..after_bets[seat],
    challenge_gain: challenge_gain(rope, after_bets, seat),
  })

  judged.map(payout => {
    lost = judged.sum(it => if it.challenges(payout.player_id) { it.challenge_gain } else { 0 })
    change = payout.challenge_gain - lost
    Payout { ..payout, gain: payout.gain + change, chips: payout.chips + change }
  })
}

fn challenge_gain(rope: [Loop], after_bets: [Payout], seat: Int) -> Int {
  challenge = after_bets[seat].challenge() else return 0
  if not has_lied(rope, challenge.rival_id) { return -challenge.amount }

  liar_seat = after_bets.find_where(it => it.player_id == challenge.rival_id)
    else panic("seats are kept until the game is over")
  owed = after_bets.map(it => owed_by(challenge.rival_id, it))
  hand_out(purse(rope, after_bets[liar_seat]), owed, liar_seat)[seat]
}

fn owed_by(liar_id: Str, payout: Payout) -> Int {
  if payout.challenge() is some(it) and it.rival_id == liar_id { it.amount } else { 0 }
}

// What a liar holds once the wrong challenges are paid. None of those can be against a liar.
fn purse(rope: [Loop], liar: Payout) -> Int {
  own = liar.challenge() else return liar.chips
  if has_lied(rope, own.rival_id) { liar.chips } else { liar.chips - own.amount }
}

// What each seat gets when a liar goes round the table, giving a chip to each who is still owed.
fn hand_out(chips: Int, owed: [Int], liar_seat: Int) -> List<Int> {
  var paid = List.filled(owed.size, 0), left = chips
  for _ in 0..max_challenge {
    for step in 1..=owed.size {
      seat = (liar_seat + step) % owed.size
      if left > 0 and paid[seat] < owed[seat] {
        paid[seat] += 1
        left -= 1
      }
    }
  }

  paid
}
