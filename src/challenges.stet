// Challenging a rival's claims.
import calls
import ../share/bets { Bet }
import ./game { Game }

// This goes only by what everyone has seen and heard, so that a refusal gives no lie away.
pub fn check(game: Game, player_id: Str, bet: Bet) {
  challenge = bet.challenge else return
  rival_id = challenge.rival_id
  if rival_id == player_id { fail calls.invalid("You can't challenge yourself.") }
  if not game.has_player(rival_id) { fail calls.invalid("They don't have a seat at this table.") }
  if not game.rope.any(tied => tied.player_id == rival_id and tied.patter.direction is not none) {
    fail calls.invalid("They haven't claimed left or right on this rope.")
  }

  if bet.at_risk() > game.player(player_id).chips {
    fail calls.invalid("Your stake and your challenge come to more chips than you have.")
  }
}
