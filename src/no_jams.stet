// Proves that a table never jams: there's always someone who can move it on, or go on without
// whoever could. Nothing calls this code.
import ../share/bets { Bet }
import ../share/sight { Progress, Tying }
import ./entitlement { is_hosting }
import ./fair_seats { is_holding_up }
import ./game { Game, Player }
import ./legal_moves { is_legal }
import ./moves { Move }
import ./soundness { is_sound }

// While a game is under way and a person is at the table, it's waiting for someone who is there and
// who can move it on.
pub proof fn never_jams(game: Game, time: Moment) {
  require is_sound(game) and game.phase is not :gathering | :over
  require any player in game.players { not player.is_assistant and not player.is_away }
  claim any player in game.players {
    is_holding_up(game, player)
      and way_on(game, player) is some(move)
      and is_legal(game, player.id, move, time)
  }
}

spec fn way_on(game: Game, player: Player) -> Move? {
  seen = Progress { deal: game.deal_count, loops: game.rope.size }
  match game.phase {
    :tying(_) if game.rope.size < 6 => :tie(seen, Tying { card: try player.hand.first(), gap: 0 })
    :tying(_) => :pull(seen)
    :betting(_) => :bet(seen, Bet { outcome: :knot, stake: 1 })
    else => :end_early(:between_ropes(game.deal_count))
  }
}

// Nobody who has gone can hold a table up, in a game or outside one. After three minutes with no
// move, any person who is there can go on, unless the next move is their own or an assistant's.
pub proof fn outlasts_anyone(game: Game, id: Str, time: Moment) {
  require is_sound(game) and every player in game.players { player.waited >= 0s }
  require any player in game.players {
    player.id == id and not player.is_assistant and not player.is_away
  }

  require time - game.moved_at >= 3m
  claim is_legal(game, id, :go_on, time)
    or if game.phase is :gathering | :over {
      is_hosting(game, id)
    } else {
      any player in game.players {
        is_holding_up(game, player) and (player.id == id or player.is_assistant)
      }
    }

  prove game.host() is some(host) and is_hosting(game, host.id)

  if game.is_under_way() { never_jams(game, time) }
}
