// No move makes an unsound game, so these make them by hand.
import ../share/cards { read_cards }
import ./game { Player }
import ./helpers/games { between_ropes, finished, in_lobby, small_bet, with_bets, with_loops }

fn is_spoiled_by(game: Game, make_edit: fn(edit Game)) -> Bool {
  var edited = copy game
  make_edit(edit edited)
  is_sound(game) and not is_sound(edited)
}

test "nobody has two seats, and there are at most six" {
  expect is_spoiled_by(in_lobby(), game => game.players[2].id = "ann")
  expect is_spoiled_by(in_lobby(), game => {
    for id in ["di", "ed", "flo", "gus"] { game.players.push(Player { id, name: id }) }
  })
}

test "a sound game isn't stuck" {
  expect is_spoiled_by(with_loops(0), game => game.phase = :tying("nobody"))
  expect is_spoiled_by(with_loops(0), game => game.players[0].is_away = true)
  expect is_spoiled_by(with_loops(3), game => game.players[0].hand.truncate(2))
  expect is_spoiled_by(with_bets([]), game => game.players[0].chips = 0)
  expect is_spoiled_by(with_bets(["ann", "bo"]), game => game.players[2].bet = small_bet)
}

test "nothing is left over from an earlier rope or game" {
  expect is_spoiled_by(with_loops(6), game => game.players[0].bet = small_bet)
  expect is_spoiled_by(between_ropes(), game => game.players[0].bet = small_bet)
  expect is_spoiled_by(between_ropes(), game => game.players[0].hand = read_cards("rL"))
  expect is_spoiled_by(finished(), game => game.rope = with_loops(1).rope)
  expect is_spoiled_by(in_lobby(), game => game.players[0].chips = 11)
  expect is_spoiled_by(with_loops(2), game => game.players[0].chips = 11)
  expect is_spoiled_by(in_lobby(), game => game.showdowns = finished().showdowns)
}

test "a game doesn't go on past its last rope" {
  expect is_spoiled_by(between_ropes(), game => {
    game.showdowns = List.filled(5, finished().showdowns[0])
  })
}
