// Proves that a late ending, start or "Play again" never acts on a game or a rope that its sender
// didn't mean. Nothing calls this code.
import ./fair_order
import ./fair_play
import ./game { Game }
import ./legal_moves { is_legal }
import ./moves { Move }
import ./seeing

// Whether a rope is started, shown or dropped, the game is ended, or the table goes to its lobby.
spec fn is_turning_point(was: Game, now: Game) -> Bool {
  (now.is_rope_in_play() and not was.is_rope_in_play())
    or now.showdowns.size > was.showdowns.size
    or fair_play.is_dropped(was, now)
    or (now.phase == :over and was.phase != :over)
    or (now.phase == :gathering and was.phase != :gathering)
}

// How far a table has come since it was opened.
spec fn distance(game: Game) -> Int {
  4 * game.deal_count + match game.phase {
    :tying(_) | :betting(_) => 0
    :between_ropes => 1
    :over => 2
    :gathering => 3
  }
}

// Each turning point takes a table further, and nothing else moves it. So it's as far on as it was
// exactly when there has been none since.
pub proof fn only_goes_forward(was: Game, now: Game, mover_id: Str) {
  require fair_order.follows_its_course(was, now, mover_id) and fair_order.counts_deals(was, now)
  require fair_play.shows_after_bets(was, now)
  claim if is_turning_point(was, now) {
    distance(now) > distance(was)
  } else {
    distance(now) == distance(was)
  }
}

// A request that was good for the table that its sender saw is never good for one that's further
// on.
pub proof fn is_only_good_once(
  seen: Game,
  game: Game,
  id: Str,
  move: Move,
  time: Moment,
  later: Moment,
) {
  require move is :start_rope(_, _) | :end_early(_) | :play_again(_)
  require is_legal(seen, id, move, time) and is_legal(game, id, move, later)
  claim distance(game) == distance(seen)
}

// Nothing else makes a request stale, since until then it's the same as one that's sent afresh.
pub proof fn stays_good_until_then(seen: Game, game: Game, id: Str) {
  require seen.has_player(id) and distance(game) == distance(seen)
  claim seeing.sight(seen, id).chapter() == game.chapter()
}
