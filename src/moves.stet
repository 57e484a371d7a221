// Everything that can be done at a table. access.stet says who may do each.
part move_lemmas

import calls
import ../share/bets { Bet }
import ../share/cards { Card }
import ../share/house_rules { GameLength }
import ../share/remarks { Deed }
import ../share/sight { Chapter, Progress, Tying }
import ./absence
import ./assistants
import ./betting
import ./dealing
import ./entitlement { is_entitled }
import ./fair_challenges
import ./fair_hands
import ./fair_order
import ./fair_play
import ./fair_seats
import ./fair_time
import ./game { Game, Player }
import ./legal_moves { does_as_asked, is_legal }
import ./seating
import ./soundness { has_person, has_sound_challenges, is_sound, is_sound_or_due }
import ./turns

pub type Move =
  | sit(name: Text)
  | add_assistant
  | leave
  | remove(player_id: Text)
  | set_length(GameLength)
  | start_rope(seen: Chapter, stock: List<Card>)
  | tie(seen: Progress, tying: Tying)
  | pull(seen: Progress)
  | bet(seen: Progress, bet: Bet)
  | set_away(Bool)
  | go_on
  | end_early(seen: Chapter)
  | play_again(seen: Chapter)

// Makes a move for a player, or fails with the reason that it can't be made now.
pub fn apply(edit game: Game, player_id: Str, move: Move, now: Moment) {
  spec was = old game
  spec may_try = is_sound(was) and has_person(was) and is_entitled(was, player_id, move)
  spec is_made = may_try and succeeds

  // A legal move is accepted, unless it adds an assistant when none is left, and no other is.
  claim if may_try and is_legal(was, player_id, move, now) and move != :add_assistant { succeeds }
  claim if is_made { is_legal(was, player_id, move, now) }
  claim if is_made { does_as_asked(was, game, player_id, move, now) }

  // The proofs of `State.rules` rest on the claims below. The first six hold of any game at all.
  spec is_in_turn = move is not :tie(_, _) | :pull(_) or was.is_turn_of(player_id)
  spec is_by_host = move is not :start_rope(_, _) or was.is_host(player_id)
  claim if succeeds and is_by_host and is_in_turn {
    fair_play.only_host_starts(was, game, player_id)
  }

  claim if succeeds and is_in_turn { fair_play.ties_in_turn(was, game, player_id) }
  claim if succeeds and is_in_turn { fair_play.pulls_in_turn(was, game, player_id) }
  claim if succeeds { fair_play.keeps_bets(was, game, player_id) }
  claim if succeeds { fair_play.shows_after_bets(was, game) }
  claim if succeeds { fair_play.pays_fairly(was, game) }

  claim if is_made { is_sound(game) }
  claim if succeeds { game.moved_at == now }
  claim if is_made {
    has_person(game) or fair_seats.goes_fairly(was, player_id, now)
  }

  claim if is_made { fair_seats.keeps_seats(was, game, player_id) }
  claim if is_made {
    every player in game.players {
      player.is_assistant
        or was.has_player(player.id)
        or (move is :sit(_) and player.id == player_id)
    }
  }

  claim if is_made { fair_seats.marks_away_fairly(was, game, player_id, now) }
  claim if is_made { fair_time.keeps_time(was, game, now) }
  claim if is_made { fair_order.follows_its_course(was, game, player_id) }
  claim if is_made { fair_order.counts_deals(was, game) }
  claim if is_made { fair_order.keeps_length(was, game, player_id) }
  claim if is_made { fair_order.keeps_earlier_ropes(was, game) }
  claim if is_made { fair_order.keeps_last_game(was, game) }
  claim if is_made { fair_order.passes_turn_in_order(was, game) }
  claim if is_made { fair_hands.keeps_hands(was, game, player_id) }
  claim if is_made { fair_play.bets_after_pull(was, game) }
  claim if is_made { fair_play.starts_with_ten_chips(was, game) }
  claim if is_made and has_sound_challenges(was) { has_sound_challenges(game) }
  claim if is_made and has_sound_challenges(was) { fair_challenges.settles_challenges(was, game) }

  last_move_at = game.moved_at
  game = absence.counted_to(game, now)
  proof if is_sound(was) { counting_changes_nothing_else(was, player_id, move, now) }
  prove game.is_host(player_id) == was.is_host(player_id)
  make(edit game, player_id, move, last_move_at)
  proof if is_sound(was) { is_fair_from_the_last_move(was, game, player_id, now) }
}

// The move itself, once the wait for it has been counted. It has `apply`'s claims, but of the game
// as it is by then, and move_lemmas.stet carries them back.
pub fn make(edit game: Game, player_id: Str, move: Move, last_move_at: Moment) {
  spec was = old game
  spec may_try = is_sound(was) and has_person(was) and is_entitled(was, player_id, move)
  spec is_made = may_try and succeeds
  spec now = was.moved_at
  spec timed = as_timed(was, last_move_at)
  claim if may_try and is_legal(timed, player_id, move, now) and move != :add_assistant { succeeds }
  claim if is_made { is_legal(timed, player_id, move, now) }
  claim if is_made { does_as_asked(timed, game, player_id, move, now) }

  spec is_in_turn = move is not :tie(_, _) | :pull(_) or was.is_turn_of(player_id)
  spec is_by_host = move is not :start_rope(_, _) or was.is_host(player_id)
  claim if succeeds and is_by_host and is_in_turn {
    fair_play.only_host_starts(was, game, player_id)
  }

  claim if succeeds and is_in_turn { fair_play.ties_in_turn(was, game, player_id) }
  claim if succeeds and is_in_turn { fair_play.pulls_in_turn(was, game, player_id) }
  claim if succeeds { fair_play.keeps_bets(was, game, player_id) }
  claim if succeeds { fair_play.shows_after_bets(was, game) }
  claim if succeeds { fair_play.pays_fairly(was, game) }

  claim if is_made { is_sound(game) } by { cases move }
  claim if succeeds { game.moved_at == now }
  claim if is_made {
    has_person(game) or fair_seats.goes_fairly(was, player_id, now)
  }

  claim if is_made { fair_seats.keeps_seats(was, game, player_id) }
  claim if is_made {
    every player in game.players {
      player.is_assistant
        or was.has_player(player.id)
        or (move is :sit(_) and player.id == player_id)
    }
  }

  claim if is_made { fair_seats.marks_away_fairly(timed, game, player_id, now) }
  claim if is_made { fair_time.keeps_time(was, game, now) }
  claim if is_made { fair_order.follows_its_course(was, game, player_id) }
  claim if is_made { fair_order.counts_deals(was, game) }
  claim if is_made { fair_order.keeps_length(was, game, player_id) }
  claim if is_made { fair_order.keeps_earlier_ropes(was, game) }
  claim if is_made { fair_order.keeps_last_game(was, game) }
  claim if is_made { fair_order.passes_turn_in_order(was, game) } by { cases move }
  claim if is_made { fair_hands.keeps_hands(was, game, player_id) } by { cases move }
  claim if is_made { fair_play.bets_after_pull(was, game) }
  claim if is_made { fair_play.starts_with_ten_chips(was, game) } by { cases move }
  claim if is_made and has_sound_challenges(was) { has_sound_challenges(game) }
  claim if is_made and has_sound_challenges(was) { fair_challenges.settles_challenges(was, game) }

  check_up_to_date(game, move)
  match move {
    :sit(name) => seating.sit(edit game, Player { id: player_id, name })
    :add_assistant => assistants.add(edit game)
    :leave => seating.free_seat(edit game, player_id)
    :remove(other_id) => seating.remove_player(edit game, other_id)
    :set_length(length) => seating.set_length(edit game, length)
    :start_rope(_, stock) => dealing.start_rope(edit game, stock)
    :tie(_, tying) => turns.tie(edit game, player_id, tying)
    :pull(_) => turns.pull(edit game, player_id)
    :bet(_, bet) => betting.lock(edit game, player_id, bet)
    :set_away(is_away) => absence.set_away(edit game, player_id, is_away)
    :go_on => absence.go_on(edit game, player_id, game.moved_at - last_move_at)
    :end_early(_) => seating.end_early(edit game)
    :play_again(_) => seating.play_again(edit game)
  }

  // These are the moves after which a pulled rope may have nobody left to wait for.
  if move is :bet(_, _) | :set_away(_) | :go_on {
    prove if may_try { is_sound_or_due(game) } by { cases move }
    prove if has_sound_challenges(was) { has_sound_challenges(game) } by { cases move }
    betting.settle_if_ready(edit game)
  }
}

fn check_up_to_date(game: Game, move: Move) {
  is_stale = match move {
    :tie(seen, _) | :pull(seen) | :bet(seen, _) => seen != game.progress()

    // Others may sit down or go on tying while the host decides.
    :start_rope(seen, _) | :end_early(seen) | :play_again(seen) => seen != game.chapter()
    else => false
  }

  if is_stale {
    fail calls.invalid("The game has moved on since you saw it. Have another look.")
  }
}

// What goes in the table's talk for a move that has just been made, if anything.
pub fn as_others_see(move: Move, game: Game) -> Deed? {
  match move {
    :start_rope(_, _) => :started_rope(game.showdowns.size + 1)
    :tie(_, tying) => :tied(tying.card.color, tying.patter)
    :pull(_) => :pulled
    :end_early(_) => :ended_game
    else => none
  }
}
