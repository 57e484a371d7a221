// Locking bets, and paying them once the last is in.
import calls
import ../share/bets { Bet }
import ../share/rope { Outcome }
import ../share/showdown { Payout, Showdown }
import ../share/sight { Phase }
import ./challenges
import ./fair_challenges { settles_challenges }
import ./fair_play
import ./game { Game, Player }
import ./soundness { has_sound_challenges, is_sound, is_sound_or_due }

pub fn lock(edit game: Game, player_id: Str, bet: Bet) {
  if game.phase is not :betting(_) { fail calls.invalid("Bets open when the rope is pulled.") }
  seat = game.seat_of(player_id)
  player = game.players[seat]
  if player.bet is not none { fail calls.invalid("Your bet is already locked.") }
  if bet.stake > player.chips {
    fail calls.invalid("You can't stake more chips than you have.")
  }

  challenges.check(game, player_id, bet)
  game.players[seat].bet = bet
}

// This is the only way that a rope's directions and bets become public.
pub fn settle_if_ready(edit game: Game) {
  spec was_sound = is_sound_or_due(old game) and has_sound_challenges(old game)
  claim if is_sound_or_due(old game) { is_sound(game) }
  claim if was_sound { settles_challenges(old game, game) }

  // These spare the proofs about moves from following the challenges.
  claim if is_due(old game) { is_shown(old game, game) } else { identical(game, old game) }
  claim fair_play.pays_fairly(old game, game)

  if not is_due(game) { return }

  outcome = rope.outcome(game.rope.map(tied => tied.card))
  prove if was_sound {
    challenges.is_ready(game.rope, after_bets(game.players, outcome))
  }

  payouts = challenges.settle(game.rope, after_bets(game.players, outcome))
  game.players = List.filled_by(payouts.size, seat => paid(game.players[seat], payouts[seat]))
  game.showdowns.push(Showdown { rope: game.rope, outcome, payouts })
  game.last_game = []
  game.dropped_count = 0
  game.rope = []
  game.stock = []
  game.phase = if game.showdowns.size < game.length { :between_ropes } else { :over }
}

fn is_due(game: Game) -> Bool {
  game.phase is :betting(_) and not game.players.any(player => player.owes_bet())
}

spec fn is_shown(was: Game, now: Game) -> Bool {
  shown = now.showdowns.last() else return false
  now.showdowns == was.showdowns + [shown]
    and shown.rope == was.rope
    and now.phase == (if now.showdowns.size < was.length { Phase.between_ropes } else { :over })
    and (now.length, now.deal_count, now.moved_at) == (was.length, was.deal_count, was.moved_at)
    and now.last_game.is_empty()
    and now.dropped_count == 0
    and now.rope.is_empty()
    and now.stock.is_empty()
    and now.players.size == was.players.size == shown.payouts.size
    and every seat, player in was.players {
      settled = shown.payouts[seat]
      (settled.player_id, settled.bet) == (player.id, player.bet)
        and now.players[seat]
          == Player { ..player, chips: now.players[seat].chips, hand: [], bet: none, waited: 0s }
    }
}

fn paid(player: Player, settled: Payout) -> Player {
  Player { ..player, chips: settled.chips, hand: [], bet: none, waited: 0s }
}

pub fn after_bets(players: [Player], outcome: Outcome) -> List<Payout> {
  players.map(player => payout(player, outcome))
}

fn payout(player: Player, outcome: Outcome) -> Payout {
  gain = bets.gain(player.bet, outcome)
  Payout {
    player_id: player.id,
    name: player.name,
    bet: player.bet,
    gain,
    chips: player.chips + gain,
  }
}
