// The rules about who is at a table, in the same form as those in fair_play.stet.
import ./entitlement { is_hosting, is_present, may_unseat }
import ./fair_time { is_out_of_time }
import ./game { Game, Player }
import ./soundness

// Seats stay in the order that they were taken, which is what decides the host and the turns.
pub fn keeps_seats(was: Game, now: Game, mover_id: Str) -> Bool {
  if now.players.size < was.players.size {
    return any seat in 0..was.players.size { is_freed_fairly(was, now, mover_id, seat) }
  }

  now.players.size <= was.players.size + 1 and every seat, player in now.players {
    match was.players.get(seat) {
      some(earlier) => is_same_person(earlier, player)
      none => is_seated_fairly(was, player, mover_id)
    }
  }
}

fn is_same_person(a: Player, b: Player) -> Bool {
  a.id == b.id and a.name == b.name and a.is_assistant == b.is_assistant
}

fn is_seated_fairly(was: Game, newcomer: Player, mover_id: Str) -> Bool {
  if newcomer.is_away { return false }
  if newcomer.is_assistant {
    was.phase == :gathering and is_hosting(was, mover_id)
  } else {
    newcomer.id == mover_id
  }
}

fn is_freed_fairly(was: Game, now: Game, mover_id: Str, seat: Int) -> Bool {
  has_left = was.phase is :gathering | :over and was.players[seat].id == mover_id
  is_removed = was.phase == :gathering
    and is_hosting(was, mover_id)
    and may_unseat(was, mover_id, was.players[seat].id)
  (has_left or is_removed) and now.players == was.players[..seat] + was.players[seat + 1..]
}

// A rope can be shown without the bet of someone who is away, so its secrecy rests on this.
pub fn marks_away_fairly(was: Game, now: Game, mover_id: Str, time: Moment) -> Bool {
  now.players.all(player => was.players.all(earlier => {
    earlier.id != player.id
      or player.is_away == earlier.is_away
      or player.id == mover_id
      or (player.is_away and may_go_on_without(was, earlier, mover_id, time))
  }))
}

fn may_go_on_without(was: Game, slow: Player, mover_id: Str, time: Moment) -> Bool {
  is_out_of_time(was, slow, time)
    and is_present(was, mover_id)
    and was.players.all(player => player.id != mover_id or not is_holding_up(was, player))
}

pub fn is_holding_up(game: Game, player: Player) -> Bool {
  match game.phase {
    :gathering | :over => false
    :tying(turn_id) => player.id == turn_id
    :betting(_) => player.bet is none and not player.is_away
    :between_ropes => is_hosting(game, player.id)
  }
}

pub fn opens_fairly(now: Game, mover_id: Str, time: Moment) -> Bool {
  now.phase == :gathering
    and now.moved_at == time
    and now.players.size == 1
    and now.players[0].id == mover_id
}

// A table takes its chips and bets with it, so one whose game is under way only goes once everyone
// has let it lie for 30 days.
pub fn goes_fairly(was: Game, mover_id: Str, time: Moment) -> Bool {
  is_last_to_leave = was.phase is :gathering | :over
    and was.players.all(player => player.is_assistant or player.id == mover_id)
  is_last_to_leave or time >= was.moved_at + 720h
}

// ## The harms that these rule out

// So a host who has been passed over keeps their seat, and can take over again.
pub proof fn unseats_nobody_earlier(was: Game, now: Game, mover_id: Str) {
  require soundness.is_sound(was) and keeps_seats(was, now, mover_id)
  claim every seat, mover in was.players {
    mover.id != mover_id
      or every earlier in was.players[..seat] { earlier.is_assistant or now.has_player(earlier.id) }
  }
}

// Outside a game, only the host is ever passed over, and never within three minutes of a move.
pub proof fn rushes_no_host(was: Game, now: Game, mover_id: Str, time: Moment) {
  require was.phase is :gathering | :over and marks_away_fairly(was, now, mover_id, time)
  claim every earlier in was.players {
    every player in now.players {
      if player.id == earlier.id and player.id != mover_id and player.is_away != earlier.is_away {
        is_hosting(was, player.id) and time - was.moved_at >= 3m
      }
    }
  }
}
