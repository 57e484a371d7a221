// These tests break each rule in `State.rules` on purpose. The mutations never do, so nothing else
// would notice if a rule were weakened or removed.
import random { Rng }
import ../share/bets { Bet }
import ../share/cards { read_cards }
import ../share/showdown { Loop, Patter }
import ../share/sight { Phase, Tying }
import ./betting
import ./dealing
import ./turns

// Ann hosts Bo. They each hold a red left loop, and Bo has tied these cards.
fn sample(phase: Phase, tied: Str = "") -> Game {
  hand = read_cards("rL")
  Game {
    players: [Player { id: "ann", name: "Ann", hand }, Player { id: "bo", name: "Bo", hand }],
    phase,
    rope: read_cards(tied)
      .map(card => Loop { number: 1, card, player_id: "bo", patter: Patter {} }),
    moved_at: Moment.epoch(),
  }
}

// Returns the name of the rule that this edit breaks, or "" if it's allowed.
fn broken_by(user_id: Str, game: Game, make_edit: fn(edit Game)) -> Text {
  var before = State {}, edited = copy game
  before.games.insert("CODE", game)
  make_edit(edit edited)
  var after = copy before, tx = saved_state.fake_tx(user_id, Moment.epoch(), 0)
  after.games.put("CODE", edited)
  saved_state.run_rules(before, after, edit tx)
  if tx.broken_rule is some(broken) { "{broken.text()}" } else { "" }
}

const six_loops = "rL gR bL bR gL rR"
const on_knot = Bet { outcome: :knot, stake: 2 }

// Ann has bet on a knot, and Bo has yet to bet.
fn pulled() -> Game {
  var game = sample(:betting("ann"), six_loops)
  game.players[0].bet = on_knot
  game
}

fn finish_betting(edit game: Game) {
  game.players[1].bet = Bet { outcome: :clean, stake: 1 }
  betting.settle_if_ready(edit game)
}

test "nobody sets someone else's name" {
  var after = State {}, tx = saved_state.fake_tx("bo", Moment.epoch(), 0)
  after.names.put("ann", "Ann")
  saved_state.run_rules(State {}, after, edit tx)
  expect tx.broken_rule is not none
}

test "nobody speaks in someone else's name" {
  var after = State {}, tx = saved_state.fake_tx("bo", Moment.epoch(), 0)
  after.talk.put(("CODE", 1), Remark { number: 1, author_id: "ann", name: "Ann", deed: :pulled })
  saved_state.run_rules(State {}, after, edit tx)
  expect tx.broken_rule is not none
}

test "only the host starts a rope, and not over one that's in play" {
  rule = "only the host starts"
  expect broken_by("ann", sample(:gathering), game => game.phase = :tying("bo")) == ""
  expect broken_by("bo", sample(:gathering), game => game.phase = :tying("bo")).contains(rule)
  expect broken_by("ann", sample(:tying("bo")), game => game.deal_count += 1).contains(rule)
}

test "a loop is only tied in turn, from the hand, and is never moved" {
  (rule, anns_turn) = ("a loop is only tied", sample(:tying("ann"), "gL bR"))
  tying = Tying { card: read_cards("rL")[0], gap: 1 }
  expect broken_by("ann", anns_turn, game => turns.tie(edit game, "ann", tying) catch _ {}) == ""
  expect broken_by("bo", anns_turn, game => turns.tie(edit game, "bo", tying) catch _ {})
    .contains(rule)

  not_held = Loop { number: 3, card: read_cards("rR")[0], player_id: "ann", patter: Patter {} }
  expect broken_by("ann", anns_turn, game => game.rope.push(not_held)).contains(rule)
  expect broken_by("ann", anns_turn, game => game.rope.reverse()).contains(rule)
  expect broken_by("ann", anns_turn, game => game.rope[0].card.direction = :right).contains(rule)
  expect broken_by("ann", anns_turn, game => game.rope.clear()).contains(rule)
}

test "a rope is only pulled in turn, with six loops on it" {
  rule = "a rope is only pulled"
  (six, five) = (sample(:tying("ann"), six_loops), sample(:tying("ann"), "rL rL rL rL rL"))
  expect broken_by("ann", six, game => game.phase = :betting("ann")) == ""
  expect broken_by("bo", six, game => game.phase = :betting("bo")).contains(rule)
  expect broken_by("ann", five, game => game.phase = :betting("ann")).contains(rule)
}

test "a bet is only placed by its player, and never changes" {
  rule = "a bet is only placed"
  expect broken_by("bo", pulled(), game => finish_betting(edit game)) == ""
  expect broken_by("ann", pulled(), game => finish_betting(edit game)).contains(rule)
  changed: Bet? = each(none, some(Bet { outcome: :clean, stake: 2 }))
  expect broken_by("ann", pulled(), game => game.players[0].bet = changed).contains(rule)
}

test "a rope is only shown when every bet is locked" {
  shown_early = broken_by("ann", pulled(), game => {
    game.players[1].is_away = true
    betting.settle_if_ready(edit game)
    game.players[1].is_away = false
  })

  expect shown_early.contains("a rope is only shown")
}

test "chips only move by what the bets pay" {
  rule = "chips only move"
  expect broken_by("ann", pulled(), game => game.players[0].chips += 1).contains(rule)

  underpaid = broken_by("bo", pulled(), game => {
    finish_betting(edit game)
    game.players[1].chips -= 1
  })

  miscalled = broken_by("bo", pulled(), game => {
    finish_betting(edit game)
    game.showdowns[0].outcome = :knot
  })

  expect underpaid.contains(rule) and miscalled.contains(rule)
}

// ## Random play
// The rules would all hold for a table that was stuck, so this looks for one.

const people: List<Text> = ["ann", "bo", "cy", "di"]

test "whatever people try, the table waits for someone who can move, and no card is lost" (
  seed: Int,
) {
  set_time_limit(5m)
  var rng = random.new(seed), db = State {}, now = Moment.epoch()
  db.games.insert("CODE", Game("ann", "ann", now))
  for _ in 0..250 {
    game = db.games.get("CODE") else return
    check_playable(game)
    now += 25s
    id = people[rng.below(people.size)]
    db.make_move(
      saved_state.fake_tx(id, now, 0),
      "CODE",
      random_move(game, id, edit rng),
    ) catch _ {}
  }
}

fn random_move(game: Game, id: Str, edit rng: Rng) -> Move {
  held = if game.has_player(id) { rng.choice(game.player(id).hand) } else { none }
  match rng.below(40) {
    0 => rng.choice<Move>([:leave, :remove("di"), :end_early]) else panic("there are three")
    1 => :set_away(true)
    2 => :go_on
    3..=6 => :set_away(false)
    7..=9 => :sit(id)
    10..=11 => :play_again
    12..=16 => :start_rope(dealing.shuffled_deck())
    17..=19 => :pull(game.progress())
    else => if held is some(card) and game.phase is :tying(_) {
      :tie(game.progress(), Tying { card, gap: rng.below(game.rope.size + 1) })
    } else {
      :bet(game.progress(), Bet { outcome: :clean, stake: 1 + rng.below(5) })
    }
  }
}

fn check_playable(game: Game) {
  present = game.players.filter(player => not player.is_away)
  if game.phase is not :gathering | :over and not present.is_empty() {
    expect present.any(player => game.awaits(player))
  }

  if not game.is_rope_in_play() { return }
  for player in game.players {
    expect player.chips >= 1
    expect player.hand.size + game.rope.count(tied => tied.player_id == player.id) == 6
  }
}
