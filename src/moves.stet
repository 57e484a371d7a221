// Everything that can be done at a table. access.stet says who may do each.
part move_lemmas

import calls
import ../share/bets { Bet }
import ../share/cards { Card }
import ../share/house_rules { GameLength }
import ../share/remarks { Deed }
import ../share/sight { Chapter, Progress, Tying }
import ./absence
import ./assistants
import ./betting
import ./dealing
import ./entitlement { is_entitled }
import ./fair_hands
import ./fair_moves
import ./fair_play
import ./fair_seats
import ./fair_time
import ./game { Game, Player }
import ./game_end
import ./legal_moves { does_as_asked, is_legal }
import ./seating
import ./soundness { has_person, has_sound_challenges, is_sound, is_sound_or_due }
import ./turns
import ./waiting

pub type Move =
  | sit(name: Text)
  | add_assistant
  | leave
  | remove(player_id: Text)
  | set_length(GameLength)
  | start_rope(seen: Chapter, stock: List<Card>)
  | tie(seen: Progress, tying: Tying)
  | pull(seen: Progress)
  | bet(seen: Progress, bet: Bet)
  | set_away(Bool)
  | go_on
  | end_early(seen: Chapter)
  | play_again(seen: Chapter)

// Makes a move for a player, or fails with the reason that it can't be made now.
pub fn apply(edit game: Game, player_id: Str, move: Move, now: Moment) {
  spec was = old game
  spec may_try = is_sound(was) and has_person(was) and is_entitled(was, player_id, move)
  spec is_made = may_try and succeeds

  // A legal move is accepted, unless it adds an assistant when none is left, and no other is.
  claim if may_try and is_legal(was, player_id, move, now) and move != :add_assistant { succeeds }
  claim if is_made { is_legal(was, player_id, move, now) }
  claim if is_made { does_as_asked(was, game, player_id, move, now) }

  claim if succeeds { fair_moves.keeps_basics(was, game, player_id, move, now) }
  claim if is_made { fair_moves.keeps_soundness(was, game, player_id, now) }
  claim if is_made {
    fair_moves.keeps_seats_and_time(was, game, player_id, move, now)
  }

  claim if is_made { fair_moves.keeps_order(was, game, player_id) }
  claim if is_made { fair_moves.keeps_cards_and_chips(was, game, player_id) }

  game = waiting.counted_to(game, now)
  proof if is_sound(was) { counting_changes_nothing_else(was, player_id, move, now) }
  prove game.is_host(player_id) == was.is_host(player_id)
  make(edit game, player_id, move, now)
  proof if is_sound(was) { is_fair_from_the_last_move(was, game, player_id, now) }
}

// The move itself, once the wait for it has been counted. The prover reaches its limit if it has to
// follow both steps at once. So this has `apply`'s claims, but of the game as it is by then, and
// move_lemmas.stet carries them back. A new rule goes in a list in fair_moves.stet, and not here.
pub fn make(edit game: Game, player_id: Str, move: Move, now: Moment) {
  spec was = old game
  spec is_counted = was.moved_at == now or not was.is_under_way()
  spec may_try =
    is_counted and is_sound(was) and has_person(was) and is_entitled(was, player_id, move)
  spec is_made = may_try and succeeds
  claim if may_try and is_legal(was, player_id, move, now) and move != :add_assistant { succeeds }
  claim if is_made { is_legal(was, player_id, move, now) }
  claim if is_made { does_as_asked(was, game, player_id, move, now) }

  claim if succeeds { fair_moves.keeps_basics(was, game, player_id, move, now) }
  claim if is_made { fair_moves.keeps_soundness(was, game, player_id, now) } by { cases move }
  claim if is_made {
    fair_moves.keeps_seats_and_time(was, game, player_id, move, now)
  }

  claim if is_made { fair_moves.keeps_order(was, game, player_id) } by { cases move }
  claim if is_made { fair_moves.keeps_cards_and_chips(was, game, player_id) } by { cases move }

  check_up_to_date(game, move)
  match move {
    :sit(name) => seating.sit(edit game, Player { id: player_id, name })
    :add_assistant => assistants.add(edit game)
    :leave => seating.free_seat(edit game, player_id)
    :remove(other_id) => seating.remove_player(edit game, other_id)
    :set_length(length) => seating.set_length(edit game, length)
    :start_rope(_, stock) => dealing.start_rope(edit game, stock)
    :tie(_, tying) => turns.tie(edit game, player_id, tying)
    :pull(_) => turns.pull(edit game, player_id)
    :bet(_, bet) => betting.lock(edit game, player_id, bet)
    :set_away(is_away) => absence.set_away(edit game, player_id, is_away)
    :go_on => absence.go_on(edit game, player_id, now)
    :end_early(_) => game_end.end_early(edit game)
    :play_again(_) => game_end.play_again(edit game)
  }

  game.moved_at = now

  // These are the moves after which a pulled rope may have nobody left to wait for.
  if move is :bet(_, _) | :set_away(_) | :go_on {
    prove if may_try { is_sound_or_due(game) } by { cases move }
    prove if has_sound_challenges(was) { has_sound_challenges(game) } by { cases move }
    betting.settle_if_ready(edit game)
  }
}

fn check_up_to_date(game: Game, move: Move) {
  is_stale = match move {
    :tie(seen, _) | :pull(seen) | :bet(seen, _) => seen != game.progress()

    // Others may sit down or go on tying while the host decides.
    :start_rope(seen, _) | :end_early(seen) | :play_again(seen) => seen != game.chapter()
    else => false
  }

  if is_stale {
    fail calls.invalid("The game has moved on since you saw it. Have another look.")
  }
}

// What goes in the table's talk for a move that has just been made, if anything.
pub fn as_others_see(move: Move, game: Game) -> Deed? {
  match move {
    :start_rope(_, _) => :started_rope(game.showdowns.size + 1)
    :tie(_, tying) => :tied(tying.card.color, tying.patter)
    :pull(_) => :pulled
    :end_early(_) => :ended_game
    else => none
  }
}
