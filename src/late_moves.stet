// Proves that a late request never acts on a game or a rope that its sender didn't mean. Each
// request names a chapter of its table's life, it's only accepted in that chapter, and a table
// never goes back to one. Nothing calls this code.
import ../share/sight { Chapter }
import ./fair_order
import ./fair_play
import ./game { Game }
import ./legal_moves { is_legal }
import ./moves { Move }
import ./seeing

// ## A table only goes forward

// How far a table has come since it was opened.
spec fn distance(game: Game) -> Int {
  4 * game.deal_count + match game.phase {
    :tying(_) | :betting(_) => 0
    :between_ropes => 1
    :over => 2
    :gathering => 3
  }
}

// Whether a rope is started, shown or dropped, the game is ended, or the table goes to its lobby.
spec fn is_turning_point(was: Game, now: Game) -> Bool {
  (now.is_rope_in_play() and not was.is_rope_in_play())
    or now.showdowns.size > was.showdowns.size
    or fair_play.is_dropped(was, now)
    or (now.phase == :over and was.phase != :over)
    or (now.phase == :gathering and was.phase != :gathering)
}

// Each turning point takes a table further, and nothing else moves it. So it's as far on as it was
// exactly when there has been none since. `State.rules` holds every change to these three rules.
pub proof fn only_goes_forward(was: Game, now: Game, mover_id: Str) {
  require fair_order.follows_its_course(was, now, mover_id) and fair_order.counts_deals(was, now)
  require fair_play.shows_after_bets(was, now)
  claim if is_turning_point(was, now) {
    distance(now) > distance(was)
  } else {
    distance(now) == distance(was)
  }
}

// ## A request is only good at one distance

// The other moves name no chapter, and are judged by the table as it is when they arrive.
spec fn chapter_named_by(move: Move) -> Chapter? {
  match move {
    :tie(seen, _) | :pull(seen) | :bet(seen, _) => :rope(seen.deal)
    :start_rope(seen, _) | :end_early(seen) | :play_again(seen) => seen
    else => none
  }
}

spec fn distance_to(chapter: Chapter) -> Int {
  match chapter {
    :rope(deal) => 4 * deal
    :between_ropes(deal) => 4 * deal + 1
    :scores(deal) => 4 * deal + 2
    :lobby(deal) => 4 * deal + 3
  }
}

// So a tie, a pull, a bet or an ending for a rope is refused for good once that's shown or dropped.
pub proof fn is_only_good_in_its_chapter(game: Game, id: Str, move: Move, time: Moment) {
  require is_legal(game, id, move, time)
  claim if chapter_named_by(move) is some(chapter) { distance(game) == distance_to(chapter) }
}

// A request that was good for the table that its sender saw is never good for one that's further
// on.
pub proof fn is_only_good_once(
  seen: Game,
  game: Game,
  id: Str,
  move: Move,
  time: Moment,
  later: Moment,
) {
  require move is :tie(_, _)
    | :pull(_)
    | :bet(_, _)
    | :start_rope(_, _)
    | :end_early(_)
    | :play_again(_)
  require is_legal(seen, id, move, time) and is_legal(game, id, move, later)
  claim distance(game) == distance(seen)
}

// ## Nothing else makes an ending, a start or "Play again" stale

// Until the next turning point, it's the same as one that's sent afresh.
pub proof fn stays_good_until_then(seen: Game, game: Game, id: Str) {
  require seen.has_player(id) and distance(game) == distance(seen)
  claim seeing.sight(seen, id).chapter() == game.chapter()
}
