// These tests and the fair_*.tests files break each rule in `State.rules` on purpose. The mutations
// never do, so nothing else would notice if a rule were weakened or removed. Their helpers are here
// because only this module can reach the store's games.
import random { Rng }
import ../share/bets { Bet, Challenge }
import ../share/cards { Direction }
import ../share/showdown { Patter }
import ../share/sight { Tying }
import ./dealing
import ./helpers/games { ending, moved, playing_again, starting }

// Returns the name of the first rule that's broken if a table goes from `was` to `now`, or "" if
// that's allowed. The change is made this long after the last move.
pub fn rule_against(user_id: Str, was: Game?, now: Game?, after: Duration = 0s) -> Text {
  var earlier = State {}
  if was is some(game) { earlier.games.insert("CODE", game) }
  var later = copy earlier
  if now is some(game) { later.games.put("CODE", game) } else { later.games.remove("CODE") }
  var tx = saved_state.fake_tx(user_id, (was?.moved_at else Moment.epoch()) + after, 0)
  saved_state.run_rules(earlier, later, edit tx)
  if tx.broken_rule is some(broken) { "{broken.text()}" } else { "" }
}

// Returns the name of the rule that this edit breaks, or "" if it's allowed.
pub fn broken_by(user_id: Str, game: Game, make_edit: fn(edit Game)) -> Text {
  var edited = copy game
  make_edit(edit edited)
  rule_against(user_id, game, edited)
}

// The same for a move that nobody has checked is theirs to make.
pub fn broken_by_move(user_id: Str, game: Game, move: Move) -> Text {
  rule_against(user_id, game, moved(game, user_id, move))
}

test "nobody sets someone else's name" {
  var after = State {}, tx = saved_state.fake_tx("bo", Moment.epoch(), 0)
  after.names.put("ann", "Ann")
  saved_state.run_rules(State {}, after, edit tx)
  expect tx.broken_rule is not none
}

test "nobody speaks in someone else's name" {
  var after = State {}, tx = saved_state.fake_tx("bo", Moment.epoch(), 0)
  after.talk.put(("CODE", 1), Remark { number: 1, author_id: "ann", name: "Ann", deed: :pulled })
  saved_state.run_rules(State {}, after, edit tx)
  expect tx.broken_rule is not none
}

// Ann is at this many tables with an assistant, and Bo is alone at one more.
fn with_tables_for_ann(count: Int) -> State {
  var db = State {}
  anns = moved(Game("ann", "Ann", Moment.epoch()), "ann", :add_assistant)
  for number in 0..count { db.games.insert("ANN{number}", anns) }
  db.games.insert("BO", Game("bo", "Bo", Moment.epoch()))
  db
}

fn may_save(user_id: Str, earlier: State, code: Str, game: Game) -> Bool {
  var later = copy earlier, tx = saved_state.fake_tx(user_id, Moment.epoch(), 0)
  later.games.put(code, game)
  saved_state.run_rules(earlier, later, edit tx)
  tx.broken_rule is none
}

test "nobody takes a seat at a 31st table, but those who have more can play on" {
  count = each(29, 30, 40)
  db = with_tables_for_ann(count)
  (anns, bos) = (db.game("ANN0"), db.game("BO"))
  expect may_save("ann", db, "BO", moved(bos, "ann", :sit("Ann"))) == (count < 30)
  expect may_save("ann", db, "NEW", Game("ann", "Ann", Moment.epoch())) == (count < 30)
  expect may_save("ann", db, "ANN0", moved(anns, "ann", :set_length(3)))
  expect may_save("bo", db, "ANN0", moved(anns, "bo", :sit("Bo")))
  expect may_save("bo", db, "BO", moved(bos, "bo", :add_assistant))
}

// ## Random play
// The rules would all hold for a table that was stuck, so this looks for one.

const people: List<Text> = ["ann", "bo", "cy", "di"]

test "whatever people try, the table waits for someone who can move, and no card is lost" (
  seed: Int,
) {
  set_time_limit(5m)
  var rng = random.new(seed), db = State {}, now = Moment.epoch()
  db.games.insert("CODE", Game("ann", "ann", now))
  for _ in 0..250 {
    game = db.games.get("CODE") else return
    check_playable(game)
    now += 25s
    id = people[rng.below(people.size)]
    db.make_move(
      saved_state.fake_tx(id, now, 0),
      "CODE",
      random_move(game, id, edit rng),
    ) catch _ {}
  }
}

fn random_move(game: Game, id: Str, edit rng: Rng) -> Move {
  held = if game.has_player(id) { rng.choice(game.player(id).hand) } else { none }
  match rng.below(40) {
    0 => rng.choice<Move>([:leave, :remove("di"), ending(game)]) else panic("there are three")
    1 => :set_away(true)
    2 => :go_on
    3..=6 => :set_away(false)
    7..=9 => :sit(id)
    10..=11 => playing_again(game)
    12..=16 => starting(game, stock: dealing.shuffled_stock())
    17..=19 => :pull(game.progress())
    else => if held is some(card) and game.phase is :tying(_) {
      patter = Patter { direction: Direction.all.get(rng.below(3)) }
      :tie(game.progress(), Tying { card, gap: rng.below(game.rope.size + 1), patter })
    } else {
      challenge =
        people.get(rng.below(8)).map(rival_id => Challenge { rival_id, amount: 1 + rng.below(3) })
      :bet(game.progress(), Bet { outcome: :clean, stake: 1 + rng.below(5), challenge })
    }
  }
}

fn check_playable(game: Game) {
  present = game.players.filter(player => not player.is_away)
  if game.phase is not :gathering | :over and not present.is_empty() {
    expect present.any(player => game.awaits(player))
  }

  if not game.is_rope_in_play() { return }
  for player in game.players {
    expect player.chips >= 1
    expect player.hand.size + game.rope.count(tied => tied.player_id == player.id) == 6
  }
}

// The model is a stopwatch for each person, which runs while they're present and awaited. Outside a
// game, the host has three minutes from the last move.
test "whatever people try, going on passes over just those who have had their own time" (
  seed: Int,
) {
  set_time_limit(5m)
  var rng = random.new(seed), db = State {}, now = Moment.epoch()
  var stopwatches = Map<Text, Duration>(), last_move_at = now
  db.games.insert("CODE", Game("ann", "ann", now))
  for _ in 0..250 {
    game = db.games.get("CODE") else return
    awaited = game.players.filter(it => game.awaits(it) and not it.is_away).map(it => it.id)
    pause = 5s * rng.below(5)
    now += pause
    for id in awaited { stopwatches.get_or_insert(id, 0s) += pause }
    if game.phase is not :gathering | :over {
      check_going_on(game, now, awaited.filter(id => (stopwatches.get(id) else 0s) >= 1m))
    } else if game.players.first_where(it => not it.is_away) is some(host) {
      check_going_on(game, last_move_at + 179s, [])
      check_going_on(game, last_move_at + 180s, [host.id])
    }

    id = people[rng.below(people.size)]
    move: Move = if rng.chance(0.2) {
      :set_away(rng.chance(0.5))
    } else {
      random_move(game, id, edit rng)
    }

    db.make_move(saved_state.fake_tx(id, now, 0), "CODE", move) catch _ { continue }
    next = db.games.get("CODE") else return
    last_move_at = now
    if move is :tie(_, _) | :start_rope(_, _) | :pull(_)
        or next.showdowns.size > game.showdowns.size {
      stopwatches.clear()
    }
  }
}

fn check_going_on(game: Game, now: Moment, overdue: [Text]) {
  for mover in game.players {
    if mover.is_away or game.awaits(mover) { continue }
    next = result_of(game, mover.id, :go_on, now)
    if overdue.has(mover.id) {
      expect next is none
      continue
    }

    expect (next is none) == overdue.is_empty()
    expect (next else game).players.map(it => it.is_away)
      == game.players.map(it => it.is_away or overdue.has(it.id))
  }
}

// The model counts the times that a rope is started, shown or dropped, a game is ended, or the
// table goes to its lobby.
test "whatever people try, a host's late request is refused just if the table has moved on" (
  seed: Int,
) {
  set_time_limit(5m)
  var rng = random.new(seed), game = Game("ann", "ann", Moment.epoch()), count = 0
  var earlier = List<(Int, Game)>()
  for _ in 0..200 {
    host = game.host() else return
    if earlier.get(earlier.size - 1 - rng.below(12)) is some((count_then, seen))
        and not host.is_away {
      check_late_requests(seen, game, host.id, count_then != count)
    }

    id = people[rng.below(people.size)]
    move = if rng.chance(0.1) { ending(game) } else { random_move(game, id, edit rng) }
    next = result_of(game, id, move, game.moved_at + 25s) else continue
    earlier.push((count, game))
    if move is :start_rope(_, _) | :end_early(_) | :play_again(_)
        or next.showdowns.size > game.showdowns.size {
      count += 1
    }

    game = next
  }
}

fn check_late_requests(seen: Game, game: Game, host_id: Str, has_moved_on: Bool) {
  for (late, fresh) in [
    (starting(seen), starting(game)),
    (ending(seen), ending(game)),
    (playing_again(seen), playing_again(game)),
  ] {
    if has_moved_on {
      expect refusal_of(game, host_id, late, game.moved_at)?.message
        == "The game has moved on since you saw it. Have another look."
    } else {
      expect result_of(game, host_id, late, game.moved_at)
        == result_of(game, host_id, fresh, game.moved_at)
    }
  }
}
