// Each test breaks one rule on purpose, and checks that the store refuses the change by that rule.
import ../share/bets { Bet }
import ../share/cards { read_cards }
import ../share/showdown { Loop, Patter }
import ./betting
import ./helpers/games {
  between_ropes, finished, first_card_at, in_lobby, moved, playing_again, small_bet, starting,
  with_bets, with_loops,
}
import ./moves { Move }
import ./state { broken_by, broken_by_move, rule_against }

// Only Cy has yet to bet.
fn pulled() -> Game { with_bets(["ann", "bo"]) }

fn finish_betting(edit game: Game) {
  game.players[2].bet = Bet { outcome: :clean, stake: 1 }
  betting.settle_if_ready(edit game)
}

test "only the host starts a rope, and not over one that's in play" {
  rule = "only the host starts"
  expect broken_by_move("ann", in_lobby(), starting(in_lobby())) == ""
  expect broken_by_move("bo", in_lobby(), starting(in_lobby())).contains(rule)
  expect broken_by("bo", in_lobby(), game => game.phase = :tying("bo")).contains(rule)
  expect broken_by("ann", with_loops(1), game => game.deal_count += 1).contains(rule)
}

test "a loop is only tied in turn, from the hand, and is never moved" {
  (rule, anns_turn) = ("a loop is only tied", with_loops(3))
  expect broken_by_move("ann", anns_turn, first_card_at(anns_turn, 0, 1)) == ""
  expect broken_by_move("bo", anns_turn, first_card_at(anns_turn, 1, 1)).contains(rule)

  var misnumbered = moved(anns_turn, "ann", first_card_at(anns_turn, 0, 1))
  misnumbered.rope[1].number = 1
  expect rule_against("ann", anns_turn, misnumbered).contains(rule)

  not_held = Loop { number: 4, card: read_cards("rL")[0], player_id: "ann", patter: Patter {} }
  expect broken_by("ann", anns_turn, game => game.rope.push(not_held)).contains(rule)
  expect broken_by("ann", anns_turn, game => game.rope.reverse()).contains(rule)
  expect broken_by("ann", anns_turn, game => game.rope[0].card.direction = :right).contains(rule)
  expect broken_by("ann", anns_turn, game => game.rope.clear()).contains(rule)
}

test "a rope is only pulled in turn, with six loops on it" {
  rule = "a rope is only pulled"
  expect broken_by("ann", with_loops(6), game => game.phase = :betting("ann")) == ""
  expect broken_by("bo", with_loops(6), game => game.phase = :betting("bo")).contains(rule)
  expect broken_by("cy", with_loops(5), game => game.phase = :betting("cy")).contains(rule)
}

test "a bet is only placed by its player, and never changes" {
  rule = "a bet is only placed"
  expect broken_by("cy", pulled(), game => finish_betting(edit game)) == ""
  expect broken_by("ann", pulled(), game => finish_betting(edit game)).contains(rule)
  changed: Bet? = each(none, some(Bet { outcome: :clean, stake: 2 }))
  expect broken_by("ann", pulled(), game => game.players[0].bet = changed).contains(rule)
}

test "nobody bets before the pull, or as they sit down" {
  rule = "nobody bets before the pull"
  was = each(in_lobby(), with_loops(6), between_ropes())
  expect broken_by("bo", was, game => game.players[1].bet = small_bet).contains(rule)

  var joined = moved(pulled(), "di", :sit("Di"))
  joined.players[3].bet = small_bet
  expect rule_against("di", pulled(), joined).contains(rule)
}

test "a rope is only shown when every bet is locked" {
  shown_early = broken_by("ann", pulled(), game => {
    game.players[2].is_away = true
    betting.settle_if_ready(edit game)
    game.players[2].is_away = false
  })

  expect shown_early.contains("a rope is only shown")
}

test "chips only move by what the bets and challenges pay" {
  rule = "chips only move"
  expect broken_by("ann", pulled(), game => game.players[0].chips += 1).contains(rule)

  underpaid = broken_by("cy", pulled(), game => {
    finish_betting(edit game)
    game.players[2].chips -= 1
  })

  miscalled = broken_by("cy", pulled(), game => {
    finish_betting(edit game)
    game.showdowns[0].outcome = :knot
  })

  expect underpaid.contains(rule) and miscalled.contains(rule)
}

// The rule that's broken if this move leaves the player in the last seat with a chip too many.
fn against_extra_chip(user_id: Str, was: Game, move: Move) -> Text {
  var now = moved(was, user_id, move)
  expect rule_against(user_id, was, now) == ""
  now.players[now.players.size - 1].chips += 1
  rule_against(user_id, was, now)
}

test "nobody gets extra chips by sitting down, at the first deal, or outside a game" {
  rule = "starts with ten chips"
  for was in [in_lobby(), with_loops(1), pulled(), between_ropes(), finished()] {
    expect against_extra_chip("di", was, :sit("Di")).contains(rule)
  }

  expect against_extra_chip("ann", in_lobby(), starting(in_lobby())).contains(rule)
  expect against_extra_chip("ann", in_lobby(), :set_length(3)).contains(rule)
  expect against_extra_chip("ann", finished(), playing_again(finished())).contains(rule)
  expect against_extra_chip("bo", finished(), :set_away(true)).contains(rule)
}

test "an unsound game isn't saved" {
  expect broken_by("cy", pulled(), game => game.players[2].bet = pulled().players[0].bet)
    == "every game is sound"
}
