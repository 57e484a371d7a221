// Turns a saved game into what one person may see of it.
import ../share/showdown { Loop }
import ../share/sight { Invitation, Seat, SeenLoop, Sight }
import ./game { Game, Player }
import ./seating
import ./waiting

pub fn sight(game: Game, viewer_id: Str) -> Sight {
  viewer = game.player(viewer_id)
  Sight {
    my_id: viewer_id,
    seats: game.players.map(player => seat(game, player)),
    length: game.length,
    phase: game.phase,
    progress: game.progress(),
    rope: game.rope.map(tied => seen_loop(tied, viewer_id)),
    hand: viewer.hand,
    my_bet: viewer.bet,
    showdowns: game.showdowns,
    last_game: game.last_game,
    dropped_count: game.dropped_count,
    moved_at: game.moved_at,
  }
}

fn seen_loop(tied: Loop, viewer_id: Str) -> SeenLoop {
  SeenLoop {
    number: tied.number,
    color: tied.card.color,
    direction: if tied.player_id == viewer_id { tied.card.direction } else { none },
    player_id: tied.player_id,
    patter: tied.patter,
  }
}

fn seat(game: Game, player: Player) -> Seat {
  Seat {
    id: player.id,
    name: player.name,
    chips: player.chips,
    is_host: game.is_host(player.id),
    is_assistant: player.is_assistant,
    has_bet: player.bet is not none,
    is_away: player.is_away,
    is_awaited: game.awaits(player),
    time_left: waiting.time_left(game, player, game.moved_at),
  }
}

pub fn invitation(game: Game) -> Invitation {
  Invitation { names: game.players.map(player => player.name), has_room: seating.has_room(game) }
}

// ## Nothing secret gets through

// A player is shown exactly the same for two games that differ only in other people's secrets.
pub proof fn sight_keeps_secrets(one: Game, other: Game, viewer_id: Str) {
  require one.has_player(viewer_id) and differ_only_in_secrets(one, other, viewer_id)
  claim sight(one, viewer_id) == sight(other, viewer_id)
}

// The secrets are the stock, and each rival's hand, bet and directions. That a rival has bet is
// not.
pub spec fn differ_only_in_secrets(one: Game, other: Game, viewer_id: Str) -> Bool {
  Game { ..one, players: other.players, rope: other.rope, stock: other.stock } == other
    and one.players.size == other.players.size
    and one.rope.size == other.rope.size
    and every at, player in one.players { is_same_to(viewer_id, player, other.players[at]) }
    and every at, tied in one.rope { looks_same_to(viewer_id, tied, other.rope[at]) }
}

spec fn is_same_to(viewer_id: Str, a: Player, b: Player) -> Bool {
  if a.id == viewer_id { return a == b }
  (a.id, a.name, a.chips, a.is_away, a.is_assistant, a.waited, a.bet is none)
    == (b.id, b.name, b.chips, b.is_away, b.is_assistant, b.waited, b.bet is none)
}

spec fn looks_same_to(viewer_id: Str, a: Loop, b: Loop) -> Bool {
  if a.player_id == viewer_id { return a == b }
  (a.number, a.card.color, a.player_id, a.patter) == (b.number, b.card.color, b.player_id, b.patter)
}
