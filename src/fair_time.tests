// Each test breaks the rule on purpose, and checks that the store refuses the change by that rule.
import ./helpers/games {
  between_ropes, first_card_at, moved, small_bet, starting, with_bets, with_loops,
}
import ./moves { Move }
import ./state { broken_by, rule_against }

const rule = "a minute runs while the table waits"

// What the table has waited for each player after this move, which is made 50 seconds after the
// last. The rules refuse any other figure for any of them.
fn waits_after(id: Str, was: Game, move: Move) -> List<Duration> {
  now = moved(was, id, move, after: 50s)
  expect rule_against(id, was, now, after: 50s) == ""
  for seat in 0..now.players.size {
    for slip in [-50s, -1ms, 1ms, 50s] {
      var wrong = copy now
      wrong.players[seat].waited += slip
      expect rule_against(id, was, wrong, after: 50s).contains(rule)
    }
  }

  now.players.map(player => player.waited)
}

test "a minute goes down while the table waits for its player, whoever moves" {
  expect waits_after("cy", with_loops(0), :set_away(true)) == [50s, 0s, 0s]
  expect waits_after("ann", between_ropes(), :set_away(true)) == [50s, 0s, 0s]
  expect waits_after("di", with_bets(["bo"]), :sit("Di")) == [50s, 0s, 50s, 0s]
  expect waits_after("bo", with_bets([]), :bet(with_bets([]).progress(), small_bet))
    == [50s, 50s, 50s]
}

test "a minute stands still while its player is away, even if everyone is" {
  var was = each(with_loops(0), between_ropes())
  for id in ["bo", "cy", "ann"] { was = moved(was, id, :set_away(true), after: 5s) }
  expect waits_after("ann", was, :set_away(false)) == [15s, 0s, 0s]
}

test "every minute is refilled when a loop is tied, or a rope is started, pulled or shown" {
  (turn, last_bet, whole) = (with_loops(6), with_bets(["ann", "bo"]), [0s, 0s, 0s])
  expect waits_after("ann", turn, first_card_at(turn, 0, 0)) == whole
  expect waits_after("ann", turn, :pull(turn.progress())) == whole
  expect waits_after("ann", between_ropes(), starting(between_ropes())) == whole
  expect waits_after("cy", last_bet, :bet(last_bet.progress(), small_bet)) == whole
  expect waits_after("cy", last_bet, :set_away(true)) == whole
}

test "a minute is counted from the time of the last change, which can't be moved by itself" {
  was = each(with_loops(6), with_bets(["bo"]), between_ropes())
  sat = moved(was, "di", :sit("Di"), after: 1h)
  expect rule_against("di", was, Game { ..sat, moved_at: was.moved_at }, after: 1h).contains(rule)
  expect broken_by("ann", was, game => game.moved_at -= 1m).contains(rule)

  stalled = Game { ..was, moved_at: was.moved_at + 50s }
  expect rule_against(each("ann", "bo"), was, stalled, after: 50s).contains(rule)
}

test "setting the server's clock back gives nobody more time" {
  was = moved(with_loops(0), "cy", :set_away(true), after: 20s)
  now = moved(was, "cy", :set_away(false), after: -1h)
  expect now.players[0].waited == 20s and rule_against("cy", was, now, after: -1h) == ""
}
