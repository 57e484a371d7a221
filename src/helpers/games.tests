// Games at each stage, reached by real moves, for tests that need no server. Ann hosts Bo and Cy.
import random { Rng }
import ../../share/bets { Bet, Challenge }
import ../../share/cards { Card, read_cards }
import ../../share/rope { Outcome }
import ../../share/showdown { Loop, Patter }
import ../../share/sight { Tying }
import ../game { Game, Player }
import ../moves { Move }

pub const small_bet = Bet { outcome: :knot, stake: 2 }

// Every seat's part of this has one of each card.
pub fn plain_stock() -> List<Card> { read_cards("rL rR gL gR bL bR ".repeat(6)) }

// The game after a move, which is made this long after the last.
pub fn moved(game: Game, id: Str, move: Move, after: Duration = 0s) -> Game {
  var next = copy game
  moves.apply(edit next, id, move, game.moved_at + after) catch e { panic("it was refused: {e}") }
  next
}

// These three are the moves that a host who saw this game would send.

pub fn starting(seen: Game, stock: List<Card> = plain_stock()) -> Move {
  :start_rope(seen.chapter(), stock)
}

pub fn ending(seen: Game) -> Move { :end_early(seen.chapter()) }

pub fn playing_again(seen: Game) -> Move { :play_again(seen.chapter()) }

pub fn first_card_at(game: Game, seat: Int, gap: Int) -> Move {
  :tie(game.progress(), Tying { card: game.players[seat].hand[0], gap })
}

pub fn in_lobby() -> Game {
  moved(moved(Game("ann", "Ann", Moment.epoch()), "bo", :sit("Bo")), "cy", :sit("Cy"))
}

// The first rope, once each player in turn has tied their first card at its end.
pub fn with_loops(count: Int) -> Game {
  var game = moved(in_lobby(), "ann", starting(in_lobby()))
  for at in 0..count {
    game = moved(game, game.players[at % 3].id, first_card_at(game, at % 3, at))
  }

  game
}

// Ann has pulled six loops, and these players have bet on a knot.
pub fn with_bets(ids: [Text]) -> Game {
  var game = with_loops(6)
  game = moved(game, "ann", :pull(game.progress()))
  for id in ids { game = moved(game, id, :bet(game.progress(), small_bet)) }
  game
}

// The first rope came clean, so everyone is down to 8 chips.
pub fn between_ropes() -> Game { with_bets(["ann", "bo", "cy"]) }

pub fn finished() -> Game { moved(between_ropes(), "ann", ending(between_ropes())) }

pub fn on_second_rope() -> Game { moved(between_ropes(), "ann", starting(between_ropes())) }

// A pulled rope that everyone has bet on or is sitting out. Most of the players are poor, and most
// challenges are against the same two, so that liars often run short. Each id is its seat's number.
pub fn random_last_bet(edit rng: Rng) -> Game {
  count = 2 + rng.below(5)
  var game = Game { players: [], phase: :betting("0"), moved_at: Moment.epoch() }
  pair = if rng.chance(0.2) { "rL rR " } else { "rL gR " }
  for at, card in read_cards(pair.repeat(4)) {
    said = if rng.chance(0.3) { card.direction.opposite() } else { card.direction }
    patter = Patter { direction: said }
    game.rope.push(Loop { number: at + 1, card, player_id: "{at % count}", patter })
  }

  targets = [rng.below(count), rng.below(count)]
  for seat in 0..count {
    chips = 1 + rng.below(7)
    game.players.push(Player { id: "{seat}", name: "{seat}", chips, is_away: true })
    if rng.chance(0.1) { continue }
    var bet = Bet { outcome: Outcome.all[rng.below(2)], stake: 1 + rng.below(min(chips, 3)) }
    (rival, amount) = (targets[rng.below(2)], min(1 + rng.below(3), chips - bet.stake))
    if rival != seat and amount > 0 { bet.challenge = Challenge { rival_id: "{rival}", amount } }
    game.players[seat].bet = bet
  }

  game
}
