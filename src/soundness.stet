// What's true of every saved game, whatever led to it. fair_play.stet says how a game may change,
// and its proofs start from these facts.
import ./fair_challenges { names_a_claimant }
import ./game { Game }

pub fn is_sound(game: Game) -> Bool {
  has_sound_seats(game) and fits_its_phase(game) and fits_its_showdowns(game)
}

// A move leaves a game like this, and `settle_if_ready` then shows a rope that awaits nobody.
pub spec fn is_sound_or_due(game: Game) -> Bool {
  if game.phase is not :betting(_) { return is_sound(game) }
  has_sound_seats(game) and is_dealt(game) and fits_its_showdowns(game)
}

// This is apart from the rest, since the last person's leaving is a fair move. Their table then
// goes.
pub fn has_person(game: Game) -> Bool { game.players.any(player => not player.is_assistant) }

// This is apart too, since few proofs need it and it slows the others down.
pub fn has_sound_challenges(game: Game) -> Bool {
  game.players.all(player => {
    player.bet?.challenge is not some(challenge)
      or (names_a_claimant(game.rope, player.id, challenge)
        and game.players.any(rival => rival.id == challenge.rival_id))
  })
}

// There are at most six seats, and nobody has two.
fn has_sound_seats(game: Game) -> Bool {
  game.players.size <= 6 and every seat, player in game.players {
    every earlier in 0..seat { game.players[earlier].id != player.id }
  }
}

fn fits_its_phase(game: Game) -> Bool {
  match game.phase {
    :tying(turn_id) => is_dealt(game)
      and game.players.all(player => player.bet is none)
      and can_take_turn(game, turn_id)

    // The last bet sets off the showdown, so a pulled rope is always waiting for someone.
    :betting(_) =>
      is_dealt(game) and game.players.any(player => player.bet is none and not player.is_away)
    :gathering | :between_ropes | :over => is_cleared(game)
  }
}

fn is_cleared(game: Game) -> Bool {
  game.rope.is_empty() and game.players.all(player => player.hand.is_empty() and player.bet is none)
}

// Everyone can afford a bet, and has a card to tie until the rope is long enough to pull.
fn is_dealt(game: Game) -> Bool {
  game.rope.size <= 12
    and game.players.all(player => player.chips >= 1 and player.hand.size + game.rope.size >= 6)
}

// The turn only rests with someone who is away if everyone is.
fn can_take_turn(game: Game, turn_id: Str) -> Bool {
  game.players.any(player => player.id == turn_id and not player.is_away)
    or (game.players.any(player => player.id == turn_id)
      and game.players.all(player => player.is_away))
}

// No chip has moved before the first showdown, and a game that's under way has a rope left.
fn fits_its_showdowns(game: Game) -> Bool {
  if game.showdowns.is_empty() { return game.players.all(player => player.chips == 10) }
  match game.phase {
    :gathering => false
    :tying(_) | :betting(_) | :between_ropes => game.showdowns.size < game.length
    :over => true
  }
}
