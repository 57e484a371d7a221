// Locking bets, and paying them once the last is in.
import calls
import ../share/bets { Bet }
import ../share/rope { Outcome }
import ../share/showdown { Payout, Showdown }
import ./challenges
import ./game { Game, Player }

pub fn lock(edit game: Game, player_id: Str, bet: Bet) {
  if game.phase is not :betting(_) { fail calls.invalid("Bets open when the rope is pulled.") }
  seat = game.seat_of(player_id)
  player = game.players[seat]
  if player.bet is not none { fail calls.invalid("Your bet is already locked.") }
  if bet.stake > player.chips {
    fail calls.invalid("You can't stake more chips than you have.")
  }

  challenges.check(game, player_id, bet)
  game.players[seat].bet = bet
}

// This is the only way that a rope's directions and bets become public.
pub fn settle_if_ready(edit game: Game) {
  if game.phase is not :betting(_) or game.players.any(player => player.owes_bet()) { return }

  outcome = rope.outcome(game.rope.map(tied => tied.card))
  payouts = challenges.settle(game.rope, game.players.map(player => payout(player, outcome)))
  game.players = List.filled_by(payouts.size, seat => paid(game.players[seat], payouts[seat]))
  game.showdowns.push(Showdown { rope: game.rope, outcome, payouts })
  game.last_game = []
  game.rope = []
  game.stock = []
  game.phase = if game.showdowns.size < game.length { :between_ropes } else { :over }
}

fn paid(player: Player, settled: Payout) -> Player {
  Player { ..player, chips: settled.chips, hand: [], bet: none, waited: 0s }
}

// What the bet alone pays.
fn payout(player: Player, outcome: Outcome) -> Payout {
  gain = bets.gain(player.bet, outcome)
  Payout {
    player_id: player.id,
    name: player.name,
    bet: player.bet,
    gain,
    chips: player.chips + gain,
  }
}
