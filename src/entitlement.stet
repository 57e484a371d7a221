// Who may make each move, as NOTES.md says. The code that decides is in access.stet, and is proved
// to agree with this.
import ./game { Game }
import ./moves { Move }

pub spec fn is_entitled(game: Game, id: Str, move: Move) -> Bool {
  match move {
    :sit(_) => true
    :leave | :set_away(_) => any player in game.players { player.id == id }
    :bet(_, _) | :go_on => is_present(game, id)
    :tie(_, _) | :pull(_) => is_present(game, id) and game.phase == :tying(id)
    :remove(other_id) => is_hosting(game, id) and may_unseat(game, id, other_id)
    :add_assistant | :set_length(_) | :start_rope(_, _) | :end_early(_) | :play_again(_) =>
      is_hosting(game, id)
  }
}

pub fn is_present(game: Game, id: Str) -> Bool {
  game.players.any(player => player.id == id and not player.is_away)
}

// Whether this is the person who sat down first, of those who aren't away.
pub fn is_hosting(game: Game, id: Str) -> Bool {
  any seat, player in game.players {
    player.id == id
      and not player.is_assistant
      and not player.is_away
      and game.players[..seat].all(earlier => earlier.is_assistant or earlier.is_away)
  }
}

// Nobody removes a person who sat down before them.
pub fn may_unseat(game: Game, id: Str, other_id: Str) -> Bool {
  every seat, player in game.players {
    player.id != id
      or game.players[..seat].all(earlier => earlier.is_assistant or earlier.id != other_id)
  }
}
