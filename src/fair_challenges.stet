// The rules about challenges, in the same form as those in fair_play.stet.
import ../share/showdown { Payout }

// What a player's own challenge gained, less what the challenges against them did.
pub fn net(payouts: [Payout], player: Payout) -> Int {
  player.challenge_gain - payouts.sum(challenger => taken_from(player.player_id, challenger))
}

fn taken_from(id: Str, challenger: Payout) -> Int {
  if challenger.bet?.challenge?.rival_id == id { challenger.challenge_gain } else { 0 }
}
