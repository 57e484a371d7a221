// The rules about what comes next in a game, in the same form as those in fair_play.stet.
import ../share/showdown { Showdown }
import ./entitlement { is_hosting }
import ./fair_play { is_dropped }
import ./game { Game, Player }

// In particular, a rope that's in play only ends by being pulled and shown, or by the host ending
// the game before any bet is locked.
pub fn follows_its_course(was: Game, now: Game, mover_id: Str) -> Bool {
  if is_dropped(was, now) {
    return ends_early(was, now, mover_id) and was.players.all(player => player.bet is none)
  }

  match (was.phase, now.phase) {
    (:gathering | :between_ropes, :tying(_)) => now.deal_count == was.deal_count + 1
      and is_hosting(was, mover_id)
      and was.players.count(player => not player.is_away) >= 2
    (:tying(_), :tying(_)) => true
    (:tying(_), :betting(puller_id)) => puller_id == mover_id
    (:betting(_), :between_ropes | :over) => now.showdowns.size == was.showdowns.size + 1
      and (now.phase == :over) == (now.showdowns.size == was.length)
    (:between_ropes, :over | :gathering) => ends_early(was, now, mover_id)
    (:over, :gathering) => is_hosting(was, mover_id)
    else => now.phase == was.phase
  }
}

fn ends_early(was: Game, now: Game, mover_id: Str) -> Bool {
  is_hosting(was, mover_id) and (now.phase == :gathering) == was.showdowns.is_empty()
}

// A move names its rope by the deal, so no number is used twice. The page finds the last showdown's
// deal by taking off the ropes that have been dropped since.
pub fn counts_deals(was: Game, now: Game) -> Bool {
  is_started = now.is_rope_in_play() and not was.is_rope_in_play()
  now.deal_count - was.deal_count == (if is_started { 1 } else { 0 })
    and if now.showdowns.size > was.showdowns.size {
      now.dropped_count == 0
    } else {
      now.dropped_count - was.dropped_count == (if is_dropped(was, now) { 1 } else { 0 })
    }
}

pub fn keeps_length(was: Game, now: Game, mover_id: Str) -> Bool {
  now.length == was.length or (was.phase == :gathering and is_hosting(was, mover_id))
}

// The scores and each player's record of lies are worked out from these.
pub fn keeps_earlier_ropes(was: Game, now: Game) -> Bool {
  if was.phase == :over and now.phase == :gathering { return true }
  now.showdowns.size >= was.showdowns.size and now.showdowns[..was.showdowns.size] == was.showdowns
}

// The lobby shows the last game's scores, and someone may be watching its last rope until another
// is shown.
pub fn keeps_last_game(was: Game, now: Game) -> Bool {
  if was.phase == :over and now.phase == :gathering { return now.last_game == was.showdowns }
  if now.showdowns.size > was.showdowns.size { return now.last_game.is_empty() }
  now.last_game == was.last_game
}

// Each rope is led from one seat further on, and each loop passes the turn to the next seat.
pub fn passes_turn_in_order(was: Game, now: Game) -> Bool {
  :tying(next_id) = now.phase else return true
  :tying(turn_id) = was.phase else return leads_in_order(was.showdowns, now.players, next_id)
  if now.rope != was.rope { return is_next_after(now.players, turn_id, next_id) }
  any seat, player in now.players {
    player.id == turn_id and is_next_from(now.players, seat, next_id)
  }
}

// A rope was led by whoever tied its first loop.
fn leads_in_order(earlier: [Showdown], players: [Player], id: Str) -> Bool {
  last = earlier.last() else return is_next_from(players, 0, id)
  last.rope.any(tied => tied.number == 1 and is_next_after(players, tied.player_id, id))
}

fn is_next_after(players: [Player], earlier_id: Str, id: Str) -> Bool {
  any seat, player in players {
    following = if seat + 1 == players.size { 0 } else { seat + 1 }
    player.id == earlier_id and is_next_from(players, following, id)
  }
}

// Whether this is the first player who isn't away, going round the table from the seat `start`. If
// everyone is away, the turn waits at that seat.
pub fn is_next_from(players: [Player], start: Int, id: Str) -> Bool {
  any seat, player in players {
    player.id == id
      and (not player.is_away or (seat == start and players.all(other => other.is_away)))
      and every other in 0..players.size {
        not is_passed(start, seat, other) or players[other].is_away
      }
  }
}

// Whether going round the table from `start` to `end` passes this seat.
fn is_passed(start: Int, end: Int, seat: Int) -> Bool {
  if start <= end { start <= seat < end } else { seat >= start or seat < end }
}
