// Turns a saved game into what one person may see of it.
import ../share/showdown { Loop }
import ../share/sight { Invitation, Seat, SeenLoop, Sight }
import ./game { Game, Player }
import ./seating

pub fn sight(game: Game, viewer_id: Str) -> Sight {
  viewer = game.player(viewer_id)
  Sight {
    my_id: viewer_id,
    seats: game.players.map(player => seat(game, player)),
    length: game.length,
    phase: game.phase,
    progress: game.progress(),
    rope: game.rope.map(tied => seen_loop(tied, viewer_id)),
    hand: viewer.hand,
    my_bet: viewer.bet,
    showdowns: game.showdowns,
    moved_at: game.moved_at,
  }
}

fn seen_loop(tied: Loop, viewer_id: Str) -> SeenLoop {
  SeenLoop {
    number: tied.number,
    color: tied.card.color,
    direction: if tied.player_id == viewer_id { tied.card.direction } else { none },
    player_id: tied.player_id,
    patter: tied.patter,
  }
}

fn seat(game: Game, player: Player) -> Seat {
  Seat {
    id: player.id,
    name: player.name,
    chips: player.chips,
    is_host: game.is_host(player.id),
    is_assistant: player.is_assistant,
    has_bet: player.bet is not none,
    is_away: player.is_away,
    is_awaited: game.awaits(player),
  }
}

pub fn invitation(game: Game) -> Invitation {
  Invitation { names: game.players.map(player => player.name), has_room: seating.has_room(game) }
}
