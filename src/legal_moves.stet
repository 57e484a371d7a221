// When each move has to be accepted, and what it then does. The rules of fair play would all hold
// for a server that refused every move, or that saved another in its place.
import ../share/bets { Bet }
import ../share/sight { Chapter, Phase, Progress }
import ./entitlement { is_entitled, is_hosting }
import ./fair_seats { is_holding_up }
import ./fair_time { is_out_of_time }
import ./game { Game }
import ./moves { Move }

pub spec fn is_legal(game: Game, id: Str, move: Move, time: Moment) -> Bool {
  if not is_entitled(game, id, move) { return false }
  match move {
    :sit(_) => game.players.size < 6 and not is_seated(game, id)
    :add_assistant => game.players.size < 6 and game.phase == :gathering
    :leave => game.phase is :gathering | :over
    :remove(other_id) => game.phase == :gathering and is_seated(game, other_id)
    :set_length(_) => game.phase == :gathering
    :start_rope(seen, _) => is_in(game, seen)
      and game.phase is :gathering | :between_ropes
      and game.players.count(player => not player.is_away) >= 2
    :tie(seen, tying) => is_current(game, seen)
      and 0 <= tying.gap <= game.rope.size < 12
      and any player in game.players { player.id == id and player.hand.has(tying.card) }
    :pull(seen) => is_current(game, seen) and game.rope.size >= 6
    :bet(seen, bet) => is_current(game, seen)
      and game.phase is :betting(_)
      and any player in game.players {
        player.id == id and player.bet is none and bet.stake <= player.chips
      }
      and may_challenge(game, id, bet)
    :set_away(is_away) => any player in game.players {
      player.id == id and player.is_away != is_away
    }
    :go_on => game.players.any(player => is_out_of_time(game, player, time))
      and every player in game.players { player.id != id or not is_holding_up(game, player) }
      and not (game.phase is :gathering | :over and is_hosting(game, id))
    :end_early(seen) => is_in(game, seen)
      and game.phase is not :gathering | :over
      and every player in game.players { player.bet is none }
    :play_again(seen) => is_in(game, seen) and game.phase == :over
  }
}

pub spec fn does_as_asked(was: Game, now: Game, id: Str, move: Move, time: Moment) -> Bool {
  match move {
    :sit(name) => now.players.last() is some(player) and player.id == id and player.name == name
    :add_assistant => now.players.size > was.players.size
    :leave => not is_seated(now, id)
    :remove(other_id) => not is_seated(now, other_id)
    :set_length(length) => now.length == length
    :start_rope(_, stock) => now.phase is :tying(_) and now.stock == stock
    :tie(_, tying) => now.rope.get(tying.gap) is some(tied)
      and (tied.card, tied.patter, tied.player_id) == (tying.card, tying.patter, id)
      and now.rope[..tying.gap] + now.rope[tying.gap + 1..] == was.rope
    :pull(_) => now.phase == :betting(id)
    :bet(_, bet) => if now.phase is :betting(_) {
      any player in now.players { player.id == id and player.bet == bet }
    } else {
      now.showdowns.last() is some(shown)
        and any payout in shown.payouts { payout.player_id == id and payout.bet == bet }
    }
    :set_away(is_away) => any player in now.players {
      player.id == id and player.is_away == is_away
    }
    :go_on => every seat, player in was.players {
      now.players.get(seat)?.is_away == (player.is_away or is_out_of_time(was, player, time))
    }
    :end_early(_) => now.phase == (if was.showdowns.is_empty() { Phase.gathering } else { :over })
      and (now.showdowns, now.last_game, now.length) == (was.showdowns, was.last_game, was.length)
      and now.players.size == was.players.size
    :play_again(_) => now.phase == :gathering
  }
}

spec fn may_challenge(game: Game, id: Str, bet: Bet) -> Bool {
  challenge = bet.challenge else return true
  challenge.rival_id != id
    and is_seated(game, challenge.rival_id)
    and any tied in game.rope {
      tied.player_id == challenge.rival_id and tied.patter.direction is not none
    }
    and any player in game.players {
      player.id == id and bet.stake + challenge.amount <= player.chips
    }
}

spec fn is_seated(game: Game, id: Str) -> Bool {
  any player in game.players { player.id == id }
}

spec fn is_current(game: Game, seen: Progress) -> Bool {
  seen.deal == game.deal_count and seen.loops == game.rope.size
}

spec fn is_in(game: Game, seen: Chapter) -> Bool {
  match game.phase {
    :gathering => seen == :lobby(game.deal_count)
    :tying(_) | :betting(_) => seen == :rope(game.deal_count)
    :between_ropes => seen == :between_ropes(game.deal_count)
    :over => seen == :scores(game.deal_count)
  }
}
