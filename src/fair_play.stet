// The rules of the game, each as a test of one change to a table: the game as it `was`, as it is
// `now`, and who moved. `State.rules` holds every change to them. They're written apart from the
// code that makes the moves, so that one slip can't be in both.
import ../share/bets
import ../share/rope
import ../share/showdown { Showdown }
import ./fair_challenges
import ./game { Game }

pub fn only_host_starts(was: Game, now: Game, mover_id: Str) -> Bool {
  is_started =
    now.deal_count != was.deal_count or (now.is_rope_in_play() and not was.is_rope_in_play())
  not is_started or (was.is_host(mover_id) and not was.is_rope_in_play())
}

pub fn ties_in_turn(was: Game, now: Game, mover_id: Str) -> Bool {
  is_put_away = now.rope.is_empty() and (is_shown(was, now) or is_dropped(was, now))
  if now.rope == was.rope or is_put_away { return true }
  was.is_turn_of(mover_id)
    and now.rope.size == was.rope.size + 1
    and any at in 0..now.rope.size { is_tied_at(was, now, mover_id, at) }
}

// Whether the rope is as it was, but for a card from the mover's hand at this place.
fn is_tied_at(was: Game, now: Game, mover_id: Str, at: Int) -> Bool {
  tied = now.rope[at]
  now.rope[..at] == was.rope[..at]
    and now.rope[at + 1..] == was.rope[at..]
    and tied.number == now.rope.size
    and tied.player_id == mover_id
    and was.players.any(player => player.id == mover_id and player.hand.has(tied.card))
}

pub fn pulls_in_turn(was: Game, now: Game, mover_id: Str) -> Bool {
  is_pulled = now.phase is :betting(_) and was.phase is not :betting(_)
  not is_pulled or (was.is_turn_of(mover_id) and was.rope.size >= 6)
}

pub fn keeps_bets(was: Game, now: Game, mover_id: Str) -> Bool {
  if was.phase is not :betting(_) { return true }
  placed = if is_shown(was, now) and now.showdowns.last() is some(shown) {
    shown.payouts.map(payout => (payout.player_id, payout.bet))
  } else {
    now.players.map(player => (player.id, player.bet))
  }

  every seat in 0..was.players.size {
    player = was.players[seat]
    placed.get(seat) is some((id, bet))
      and id == player.id
      and (bet == player.bet or (player.bet is none and id == mover_id))
  }
}

pub fn bets_after_pull(was: Game, now: Game) -> Bool {
  every seat, player in now.players {
    player.bet is none or (was.phase is :betting(_) and seat < was.players.size)
  }
}

pub fn shows_after_bets(was: Game, now: Game) -> Bool {
  if not is_shown(was, now) { return true }
  shown = now.showdowns.last() else return false
  was.phase is :betting(_)
    and not now.is_rope_in_play()
    and now.showdowns[..now.showdowns.size - 1] == was.showdowns
    and shown.rope == was.rope
    and shown.payouts.size == now.players.size
    and every seat in 0..now.players.size {
      shown.payouts[seat].bet is not none or now.players[seat].is_away
    }
}

// This covers the chips that `pays_fairly` doesn't: a newcomer's, and anyone's outside a game.
pub fn starts_with_ten_chips(was: Game, now: Game) -> Bool {
  is_new_game = was.phase == :gathering or now.phase == :gathering
  now.players.all(player => {
    if is_new_game or was.players.all(earlier => earlier.id != player.id) {
      return player.chips == 10
    }

    was.phase != :over
      or was.players.any(earlier => earlier.id == player.id and earlier.chips == player.chips)
  })
}

pub fn pays_fairly(was: Game, now: Game) -> Bool {
  if was.phase is :gathering | :over { return true }
  if is_shown(was, now) and now.showdowns.last() is some(shown) {
    return pays_bets(was, now, shown)
  }

  is_dealt = now.deal_count != was.deal_count
  every seat in 0..was.players.size {
    chips = was.players[seat].chips
    now.players.get(seat)?.chips == (if is_dealt and chips == 0 { 1 } else { chips })
  }
}

fn pays_bets(was: Game, now: Game, shown: Showdown) -> Bool {
  shown.outcome == rope.outcome(was.rope.map(tied => tied.card))
    and every seat in 0..was.players.size {
      shown.payouts.get(seat) is some(payout)
        and payout.gain
          == bets.gain(payout.bet, shown.outcome) + fair_challenges.net(shown.payouts, payout)
        and payout.chips - payout.gain == was.players[seat].chips
        and now.players.get(seat)?.chips == payout.chips
    }
}

// Whether this change makes a rope public.
fn is_shown(was: Game, now: Game) -> Bool {
  not now.showdowns.is_empty() and now.showdowns != was.showdowns
}

// Whether this change ends the game during a rope, and doesn't show it.
pub fn is_dropped(was: Game, now: Game) -> Bool {
  was.is_rope_in_play() and now.phase is :gathering | :over and now.showdowns == was.showdowns
}
