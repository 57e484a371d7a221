// The steps from the claims of `make`, which starts once the wait is counted, to those of `apply`.
part of moves

proof fn counting_changes_nothing_else(game: Game, id: Str, move: Move, time: Moment) {
  require is_sound(game)

  spec counted = waiting.counted_to(game, time)
  claim is_sound(counted) and has_person(counted) == has_person(game)
  claim if has_sound_challenges(game) { has_sound_challenges(counted) }
  claim is_entitled(counted, id, move) == is_entitled(game, id, move) by { cases move }
  claim is_legal(counted, id, move, time) == is_legal(game, id, move, time) by { cases move }

  claim every other: Text {
    entitlement.is_hosting(counted, other) == entitlement.is_hosting(game, other)
  }

  claim if game.phase is :gathering | :over { counted.players == game.players }

  counts_each_wait(game, time)
}

proof fn counts_each_wait(game: Game, time: Moment) {
  require is_sound(game)

  spec counted = waiting.counted_to(game, time)
  claim counted.players.size == game.players.size and every seat, player in game.players {
    later = counted.players[seat]
    later == Player { ..player, waited: fair_time.time_used(game, player, time) }
      and fair_seats.is_holding_up(counted, later) == fair_seats.is_holding_up(game, player)
      and fair_time.time_used(counted, later, time) == later.waited
      and fair_time.has_had_a_minute(counted, later, time)
        == fair_time.has_had_a_minute(game, player, time)
  }
}

proof fn is_fair_from_the_last_move(was: Game, now: Game, id: Str, time: Moment) {
  require is_sound(was)

  spec counted = waiting.counted_to(was, time)
  claim if fair_seats.marks_away_fairly(counted, now, id, time) {
    fair_seats.marks_away_fairly(was, now, id, time)
  }

  claim if fair_time.keeps_time(counted, now, time) { fair_time.keeps_time(was, now, time) }
  claim if fair_hands.keeps_hands(counted, now, id) { fair_hands.keeps_hands(was, now, id) }
  claim if fair_play.starts_with_ten_chips(counted, now) {
    fair_play.starts_with_ten_chips(was, now)
  }

  counts_each_wait(was, time)
}
