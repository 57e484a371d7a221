// The rules about each person's time, in the same form as those in fair_play.stet.
import ./entitlement { is_hosting }
import ./fair_seats { is_holding_up }
import ./game { Game, Player }
import ./soundness { is_sound }

// Whether the others may go on without this player.
pub fn is_out_of_time(game: Game, player: Player, time: Moment) -> Bool {
  if game.phase is not :gathering | :over { return has_had_a_minute(game, player, time) }
  is_hosting(game, player.id) and time - game.moved_at >= 3m
}

pub fn has_had_a_minute(game: Game, player: Player, time: Moment) -> Bool {
  not player.is_assistant and is_timed(game, player) and time_used(game, player, time) >= 1m
}

fn is_timed(game: Game, player: Player) -> Bool {
  not player.is_away and is_holding_up(game, player)
}

// No time passes if the server's clock is set back.
pub fn time_used(game: Game, player: Player, time: Moment) -> Duration {
  if not is_timed(game, player) or time < game.moved_at { return player.waited }
  player.waited + (time - game.moved_at)
}

// A minute is whole when its player sits down or play moves on. Otherwise it goes down by just the
// time that the table has waited for them.
pub fn keeps_time(was: Game, now: Game, time: Moment) -> Bool {
  if now == was { return true }
  now.moved_at == time and now.players.all(player => {
    if moves_on(was, now) or was.players.all(earlier => earlier.id != player.id) {
      return player.waited == 0s
    }

    was.players.any(earlier => {
      earlier.id == player.id and player.waited == time_used(was, earlier, time)
    })
  })
}

// Whether a loop is tied, or a rope is started, pulled or shown.
fn moves_on(was: Game, now: Game) -> Bool {
  now.rope.size > was.rope.size
    or now.deal_count != was.deal_count
    or (now.phase is :betting(_) and was.phase is not :betting(_))
    or now.showdowns.size > was.showdowns.size
}

// ## The harms that this rules out

// Until play moves on, nothing that anyone does changes the moment at which the others may go on
// without someone whom the table is still waiting for.
pub proof fn buys_no_time(was: Game, now: Game, time: Moment, later: Moment) {
  require is_sound(was) and keeps_time(was, now, time) and not moves_on(was, now)
  require was.moved_at <= time <= later
  claim every earlier in was.players {
    every player in now.players {
      if player.id == earlier.id and is_timed(was, earlier) and is_timed(now, player) {
        (time_used(now, player, later) >= 1m) == (time_used(was, earlier, later) >= 1m)
      }
    }
  }
}

// Nobody is passed over within a minute of sitting down, or of play moving on.
pub proof fn rushes_nobody(was: Game, now: Game, time: Moment, later: Moment) {
  require keeps_time(was, now, time) and later - time < 1m
  claim every player in now.players {
    if moves_on(was, now) or not was.has_player(player.id) {
      not has_had_a_minute(now, player, later)
    }
  }
}
