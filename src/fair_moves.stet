// The rules that every move keeps, each listed once for the claims of both `moves.apply` and
// `moves.make`. The proofs of `State.rules` rest on those claims, and can only pick a rule out of a
// list that's `inline`. One long list would take the prover too long.
import ./fair_challenges
import ./fair_hands
import ./fair_order
import ./fair_play
import ./fair_seats
import ./fair_time
import ./game { Game }
import ./moves { Move }
import ./soundness { has_person, has_sound_challenges, is_sound }

// These hold in any game at all. The other lists are for a sound game, and a mover who is entitled.
pub inline fn keeps_basics(was: Game, now: Game, id: Str, move: Move, time: Moment) -> Bool {
  // It's access.stet that refuses these two.
  is_out_of_turn = move is :tie(_, _) | :pull(_) and not was.is_turn_of(id)
  is_guests_start = move is :start_rope(_, _) and not was.is_host(id)
  now.moved_at == time
    and (is_out_of_turn or is_guests_start or fair_play.only_host_starts(was, now, id))
    and (is_out_of_turn or fair_play.ties_in_turn(was, now, id))
    and (is_out_of_turn or fair_play.pulls_in_turn(was, now, id))
    and fair_play.keeps_bets(was, now, id)
    and fair_play.shows_after_bets(was, now)
    and fair_play.pays_fairly(was, now)
}

pub inline fn keeps_soundness(was: Game, now: Game, id: Str, time: Moment) -> Bool {
  is_sound(now)
    and (has_person(now) or fair_seats.goes_fairly(was, id, time))
    and (not has_sound_challenges(was) or has_sound_challenges(now))
}

pub inline fn keeps_seats_and_time(
  was: Game,
  now: Game,
  id: Str,
  move: Move,
  time: Moment,
) -> Bool {
  fair_seats.keeps_seats(was, now, id)
    and seats_nobody_else(was, now, id, move)
    and fair_seats.marks_away_fairly(was, now, id, time)
    and fair_time.keeps_time(was, now, time)
}

pub inline fn keeps_order(was: Game, now: Game, id: Str) -> Bool {
  fair_order.follows_its_course(was, now, id)
    and fair_order.counts_deals(was, now)
    and fair_order.keeps_length(was, now, id)
    and fair_order.keeps_earlier_ropes(was, now)
    and fair_order.keeps_last_game(was, now)
    and fair_order.passes_turn_in_order(was, now)
}

pub inline fn keeps_cards_and_chips(was: Game, now: Game, id: Str) -> Bool {
  fair_hands.keeps_hands(was, now, id)
    and fair_play.bets_after_pull(was, now)
    and fair_play.starts_with_ten_chips(was, now)
    and (not has_sound_challenges(was) or fair_challenges.settles_challenges(was, now))
}

// The limit on someone's tables rests on this.
fn seats_nobody_else(was: Game, now: Game, id: Str, move: Move) -> Bool {
  now.players.all(player => {
    player.is_assistant or was.has_player(player.id) or (move is :sit(_) and player.id == id)
  })
}
