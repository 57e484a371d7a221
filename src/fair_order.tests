// Each test breaks one rule on purpose, and checks that the store refuses the change by that rule.
import ../share/sight { Phase }
import ./helpers/games {
  between_ropes, ending, finished, first_card_at, in_lobby, moved, on_second_rope, playing_again,
  starting, with_bets, with_loops,
}
import ./moves { Move }
import ./state { broken_by, broken_by_move, rule_against }

test "a rope isn't dropped but by the host ending the game, and a pull isn't taken back" {
  rule = "follows its course"
  dropped: Phase = each(:between_ropes, :over, :gathering)
  expect broken_by("bo", with_loops(2), game => game.phase = dropped).contains(rule)
  expect broken_by("ann", with_loops(2), game => game.phase = dropped).contains(rule)
    == (dropped != :gathering)
  expect broken_by("ann", with_bets(["bo"]), game => game.phase = dropped).contains(rule)
  expect broken_by("ann", with_bets([]), game => game.phase = :tying("ann")).contains(rule)
  expect broken_by("ann", with_loops(6), game => game.phase = :betting("bo")).contains(rule)
}

test "a rope is dropped whole, for the scores if it has any and otherwise for the lobby" {
  was = each(with_loops(0), with_loops(4), with_bets([]), on_second_rope())
  now = moved(was, "ann", ending(was))
  expect now.phase == (if was.deal_count == 1 { Phase.gathering } else { :over })
  expect rule_against("ann", was, now) == ""
  expect rule_against("bo", was, now).contains("follows its course")

  swapped: Phase = if now.phase == :over { :gathering } else { :over }
  expect rule_against("ann", was, Game { ..now, phase: swapped }) != ""
  expect rule_against("ann", was, Game { ..now, rope: with_loops(2).rope }) != ""
  expect rule_against("ann", was, Game { ..now, players: was.players }) != ""
}

test "a rope isn't dropped with a locked bet" {
  dropped = moved(with_bets([]), "ann", ending(with_bets([])))
  expect rule_against("ann", with_bets([each("ann", "bo")]), dropped).contains("a bet is only")
}

test "a game lasts its length, unless the host ends it between ropes" {
  (rule, was) = ("follows its course", with_bets(["ann", "bo"]))
  expect rule_against("cy", was, between_ropes()) == ""
  expect rule_against("cy", was, finished()).contains(rule)
  expect broken_by_move("ann", between_ropes(), ending(between_ropes())) == ""
  expect broken_by_move("bo", between_ropes(), ending(between_ropes())).contains(rule)
  expect broken_by_move("ann", finished(), playing_again(finished())) == ""
  expect broken_by_move("bo", finished(), playing_again(finished())).contains(rule)
}

test "every deal is counted, and so is a dropped rope" {
  (rule, was) = ("every deal is counted", on_second_rope())
  ended = moved(was, "ann", ending(was))
  expect rule_against("ann", was, Game { ..ended, dropped_count: 0 }).contains(rule)
  lobby = moved(ended, "ann", playing_again(ended))
  expect rule_against("ann", ended, lobby) == ""
  expect rule_against("ann", ended, Game { ..lobby, deal_count: 0 }).contains(rule)
  expect rule_against("ann", ended, Game { ..lobby, dropped_count: 0 }).contains(rule)

  last_bet = with_bets(["ann", "bo"])
  expect rule_against("cy", last_bet, Game { ..between_ropes(), dropped_count: 1 }).contains(rule)
}

test "a rope isn't started for one player" {
  var (was, now) = (in_lobby(), with_loops(0))
  for seat in [1, 2] {
    was.players[seat].is_away = true
    now.players[seat].is_away = true
  }

  expect rule_against("ann", was, now).contains("follows its course")
}

test "only the host sets a game's length, in the lobby" {
  rule = "length"
  expect broken_by_move("ann", in_lobby(), :set_length(3)) == ""
  expect broken_by_move("bo", in_lobby(), :set_length(3)).contains(rule)
  expect broken_by("ann", between_ropes(), game => game.length = 3).contains(rule)
}

test "earlier ropes are kept until the next game" {
  was = each(on_second_rope(), between_ropes(), finished())
  expect broken_by("ann", was, game => game.showdowns.clear()).contains("earlier ropes")
}

test "the last game is kept until another rope is shown" {
  (rule, lobby) = ("the last game is kept", moved(finished(), "ann", playing_again(finished())))
  expect lobby.last_game == finished().showdowns
  expect rule_against("ann", finished(), Game { ..lobby, last_game: [] }).contains(rule)
  for was in [copy lobby, moved(lobby, "ann", starting(lobby))] {
    expect broken_by("ann", was, game => game.last_game.clear()).contains(rule)
    expect broken_by("ann", was, game => game.last_game[0].payouts[0].chips += 1).contains(rule)
  }
}

// The players to whom the rules would let this move give the turn.
fn may_go_next(mover_id: Str, was: Game, move: Move) -> List<Text> {
  now = moved(was, mover_id, move)
  now.players.map(player => player.id).filter(id => {
    not rule_against(mover_id, was, Game { ..now, phase: :tying(id) }).contains("the turn")
  })
}

test "the turn goes round the table, past those who are away" {
  expect may_go_next("ann", in_lobby(), starting(in_lobby())) == ["ann"]
  expect may_go_next("ann", between_ropes(), starting(between_ropes())) == ["bo"]
  expect may_go_next("ann", with_loops(0), first_card_at(with_loops(0), 0, 0)) == ["bo"]
  expect may_go_next("cy", with_loops(2), first_card_at(with_loops(2), 2, 0)) == ["ann"]
  expect may_go_next("di", with_loops(1), :sit("Di")) == ["bo"]
  expect may_go_next("bo", with_loops(1), :set_away(true)) == ["cy"]

  cy_away = moved(with_loops(1), "cy", :set_away(true))
  expect may_go_next("bo", cy_away, first_card_at(cy_away, 1, 0)) == ["ann"]
  expect may_go_next("cy", cy_away, :set_away(false)) == ["bo"]

  only_bo = moved(cy_away, "ann", :set_away(true))
  expect may_go_next("bo", only_bo, first_card_at(only_bo, 1, 0)) == ["bo"]
  expect may_go_next("bo", only_bo, :set_away(true)) == ["bo"]
}

test "the lead goes to the player after the one who led the last rope, wherever they sit" {
  (leader_id, next_id) = each(("ann", "bo"), ("bo", "cy"), ("cy", "di"))
  var was = moved(between_ropes(), "di", :sit("Di"))
  was.showdowns[0].rope[0].player_id = leader_id
  was.showdowns[0].rope.reverse()
  expect may_go_next("ann", was, starting(was)) == [next_id]
}
