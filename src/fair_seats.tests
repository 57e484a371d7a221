// Each test breaks one rule on purpose, and checks that the store refuses the change by that rule.
import ./betting
import ./helpers/games { between_ropes, finished, in_lobby, moved, starting, with_bets, with_loops }
import ./state { broken_by, broken_by_move, rule_against }
import ./waiting

test "people take their own seats, and only the host adds an assistant, in the lobby" {
  (rule, pip) = ("seats only change", Player { id: "pip", name: "Pip", is_assistant: true })
  di = Player { id: "di", name: "Di" }
  expect broken_by_move("di", with_loops(1), :sit("Di")) == ""
  expect broken_by_move("ann", in_lobby(), :add_assistant) == ""
  expect broken_by_move("bo", in_lobby(), :add_assistant).contains(rule)
  expect broken_by("ann", between_ropes(), game => game.players.push(pip)).contains(rule)
  expect broken_by("ann", in_lobby(), game => game.players.push(di)).contains(rule)
  expect broken_by("di", in_lobby(), game => game.players.push(Player { ..di, is_away: true }))
    .contains(rule)
}

test "nobody becomes the host by jumping the queue" {
  rule = "seats only change"
  expect broken_by("di", in_lobby(), game => game.players.insert(0, Player {
    id: "di",
    name: "Di",
  })).contains(rule)

  expect broken_by("bo", in_lobby(), game => game.players.swap(0, 1)).contains(rule)
  expect broken_by("bo", in_lobby(), game => game.players[0].is_assistant = true).contains(rule)
  expect broken_by("ann", in_lobby(), game => _ = game.players.swap_remove(0)).contains(rule)
}

test "a seat is only freed outside a game, by its player or the host" {
  rule = "seats only change"
  expect broken_by_move("bo", finished(), :leave) == ""
  expect broken_by_move("ann", in_lobby(), :remove("cy")) == ""
  expect broken_by_move("bo", in_lobby(), :remove("cy")).contains(rule)
  expect broken_by("ann", finished(), game => game.players.truncate(2)).contains(rule)

  // The rule on chips is the first to refuse this one.
  without_cy = Game { ..between_ropes(), players: between_ropes().players[..2] }
  expect not keeps_seats(between_ropes(), without_cy, each("ann", "cy"))
}

// The rule that's broken if the mover marks the player in this seat as away, this long after the
// last move, and any showdown follows.
fn against_marking(mover_id: Str, was: Game, seat: Int, after: Duration) -> Text {
  var now = waiting.counted_to(was, was.moved_at + after)
  now.moved_at = was.moved_at + after
  now.players[seat].is_away = true
  betting.settle_if_ready(edit now)
  rule_against(mover_id, was, now, after: after)
}

test "a rope isn't shown early by marking those who haven't bet as away" {
  (rule, only_cy_to_bet) = ("marked as away", with_bets(["ann", "bo"]))
  expect against_marking("cy", only_cy_to_bet, 2, 0s) == ""
  expect against_marking("bo", only_cy_to_bet, 2, 1m) == ""
  expect against_marking("bo", only_cy_to_bet, 2, 59_999ms).contains(rule)
  expect against_marking("stranger", only_cy_to_bet, 2, 1h).contains(rule)
  expect against_marking("", only_cy_to_bet, 2, 1h).contains(rule)
  expect against_marking("bo", with_bets(["ann"]), 2, 1h).contains(rule)
  expect against_marking("bo", moved(only_cy_to_bet, "bo", :set_away(true)), 2, 1h).contains(rule)
}

test "a newcomer isn't marked as away when someone else's minute is up" {
  was = moved(with_bets(["ann", "bo"]), "di", :sit("Di"), after: 50s)
  expect against_marking("bo", was, 2, 10s) == ""
  expect against_marking("bo", was, 3, 59_999ms).contains("marked as away")
  expect against_marking("bo", was, 3, 1m) == ""
}

test "in a game, only a person who is holding the table up is marked as away, and only they come back" {
  rule = "marked as away"
  expect against_marking("bo", between_ropes(), 0, 1m) == ""
  expect against_marking("bo", between_ropes(), 2, 1h).contains(rule)
  expect against_marking("bo", with_bets(["ann", "bo"]), 0, 1h).contains(rule)
  expect against_marking("bo", with_loops(0), 2, 1h).contains(rule)

  var waiting_for_assistant = with_bets(["ann", "bo"])
  waiting_for_assistant.players[2].is_assistant = true
  expect against_marking("bo", waiting_for_assistant, 2, 1h).contains(rule)

  cy_away = moved(in_lobby(), "cy", :set_away(true))
  expect broken_by("ann", cy_away, game => game.players[2].is_away = false).contains(rule)
}

test "outside a game only the host is marked as away, three minutes after the last move" {
  (rule, was) = ("marked as away", each(in_lobby(), finished()))
  expect against_marking(each("bo", "cy"), was, 0, 3m) == ""
  expect against_marking("bo", was, 0, 179_999ms).contains(rule)
  expect against_marking("bo", was, 0, -1h).contains(rule)
  expect against_marking("bo", was, 2, 1h).contains(rule)
  expect against_marking("stranger", was, 0, 1h).contains(rule)
  expect against_marking("bo", moved(was, "bo", :set_away(true)), 0, 1h).contains(rule)
}

test "a stand-in doesn't free the seat of a person who sat down before them" {
  was = moved(in_lobby(), "ann", :set_away(true))
  expect broken_by_move("bo", was, :remove("cy")) == ""
  expect broken_by_move("bo", was, :remove("ann")).contains("seats only change")
}

test "a new table is a lobby with only its opener in it" {
  (rule, opened) = ("a table opens", Game("ann", "Ann", Moment.epoch()))
  expect rule_against("ann", none, opened) == ""
  expect rule_against("bo", none, opened).contains(rule)
  expect rule_against("ann", none, in_lobby()).contains(rule)
  expect rule_against("ann", none, Game { ..opened, phase: :over }).contains(rule)
  expect rule_against("ann", none, opened, after: 1m).contains(rule)

  rich = Game { ..opened, players: [Player { id: "ann", name: "Ann", chips: 99 }] }
  expect rule_against("ann", none, rich) == "every game is sound"
}

test "a table doesn't go from under its players, or with bets locked, until it's abandoned" {
  was = each(in_lobby(), with_loops(1), with_bets(["bo"]), between_ropes(), finished())
  mover_id = each("ann", "")
  expect rule_against(mover_id, was, none, after: 720h - 1ms).contains("a table only goes")
  expect rule_against(mover_id, was, none, after: 720h) == ""
}

test "a table goes with its last person, but not in the middle of a game" {
  with_pip = moved(Game("ann", "Ann", Moment.epoch()), "ann", :add_assistant)
  started = moved(with_pip, "ann", starting(with_pip))
  expect rule_against("ann", with_pip, none) == ""
  expect rule_against("bo", with_pip, none).contains("a table only goes")
  expect rule_against("ann", started, none).contains("a table only goes")
  expect broken_by_move("ann", with_pip, :leave) == "every table has a person at it"
}
