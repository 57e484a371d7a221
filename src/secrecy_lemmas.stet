// The steps of the proofs about moves in secrecy.stet. `stay_alike` sorts the moves into groups,
// each with its own lemma, since one proof of them all would be too long.
part of state

fn refusal_of(game: Game, id: Str, move: Move, time: Moment) -> calls.CallError? {
  _ = after_move(game, id, move, time) catch refusal { return refusal }
  none
}

fn result_of(game: Game, id: Str, move: Move, time: Moment) -> Game? {
  after_move(game, id, move, time) catch _ { return none }
}

proof fn is_refused_alike(one: Game, other: Game, id: Str, move: Move, time: Moment) {
  require seeing.differ_only_in_secrets(one, other, id)
  claim identical(refusal_of(one, id, move, time), refusal_of(other, id, move, time))

  prove every some_id: Text { one.has_player(some_id) == other.has_player(some_id) }
  prove every some_id: Text { one.is_host(some_id) == other.is_host(some_id) }

  are_counted_alike(one, other, id, time)
  is_making_refused_alike(
    waiting.counted_to(one, time),
    waiting.counted_to(other, time),
    id,
    move,
    time,
  )
}

proof fn are_counted_alike(one: Game, other: Game, viewer_id: Str, time: Moment) {
  require seeing.differ_only_in_secrets(one, other, viewer_id)
  claim seeing.differ_only_in_secrets(
    waiting.counted_to(one, time),
    waiting.counted_to(other, time),
    viewer_id,
  )

  prove every id: Text { one.is_host(id) == other.is_host(id) }
  prove every seat, player in one.players {
    waiting.is_timed(one, player) == waiting.is_timed(other, other.players[seat])
  }
}

// From here on, the wait for a move has been counted.

fn made(take game: Game, id: Str, move: Move, time: Moment) -> Game? {
  moves.make(edit game, id, move, time) catch _ { return none }
  game
}

fn refusal_to_make(take game: Game, id: Str, move: Move, time: Moment) -> calls.CallError? {
  moves.make(edit game, id, move, time) catch refusal { return refusal }
  none
}

proof fn is_making_refused_alike(one: Game, other: Game, id: Str, move: Move, time: Moment) {
  require seeing.differ_only_in_secrets(one, other, id)
  claim identical(refusal_to_make(one, id, move, time), refusal_to_make(other, id, move, time)) by {
    cases move
  }

  prove every some_id: Text { one.has_player(some_id) == other.has_player(some_id) }
  prove every some_id: Text { one.is_host(some_id) == other.is_host(some_id) }
  prove every seat, player in one.players {
    one.awaits(player) == other.awaits(other.players[seat])
  }
}

spec fn are_twins(a: Run, b: Run, viewer_id: Str) -> Bool {
  seeing.differ_only_in_secrets(a.was, b.was, viewer_id)
    and a.time == b.time
    and a.mover_id == b.mover_id
    and look_alike(a.move, b.move, a.mover_id == viewer_id)
    and is_real(a)
    and is_real(b)
}

spec fn is_real(run: Run) -> Bool {
  made(run.was, run.mover_id, run.move, run.time) is some(now) and identical(now, run.now)
}

spec fn end_alike(a: Run, b: Run, viewer_id: Str) -> Bool {
  is_rightly_told(a, b, viewer_id) or seeing.differ_only_in_secrets(a.now, b.now, viewer_id)
}

spec fn have_same_seats(a: Game, b: Game) -> Bool {
  a.players.size == b.players.size and every seat, player in a.players {
    player.id == b.players[seat].id and player.is_away == b.players[seat].is_away
  }
}

proof fn stay_alike(a: Run, b: Run, viewer_id: Str) {
  require are_twins(a, b, viewer_id)
  claim end_alike(a, b, viewer_id)

  match a.move {
    :sit(_) => stay_alike_when_sitting(a, b, viewer_id)
    :add_assistant => stay_alike_when_adding(a, b, viewer_id)
    :start_rope(_, _) => stay_alike_when_dealing(a, b, viewer_id)
    :tie(_, _) | :pull(_) | :bet(_, _) | :set_away(_) => stay_alike_when_playing(a, b, viewer_id)
    :go_on => stay_alike_when_going_on(a, b, viewer_id)
    else => stay_alike_when_arranging(a, b, viewer_id)
  }
}

proof fn stay_alike_when_sitting(a: Run, b: Run, viewer_id: Str) {
  require are_twins(a, b, viewer_id) and a.move is :sit(_) and b.move is :sit(_)
  claim end_alike(a, b, viewer_id)

  prove have_same_seats(a.now, b.now)
}

proof fn stay_alike_when_adding(a: Run, b: Run, viewer_id: Str) {
  require are_twins(a, b, viewer_id) and a.move is :add_assistant and b.move is :add_assistant
  claim end_alike(a, b, viewer_id)

  prove every id: Text { a.was.has_player(id) == b.was.has_player(id) }
}

proof fn stay_alike_when_dealing(a: Run, b: Run, viewer_id: Str) {
  require are_twins(a, b, viewer_id) and a.move is :start_rope(_, _) and b.move is :start_rope(_, _)
  claim end_alike(a, b, viewer_id)

  prove have_same_seats(a.now, b.now)

  start = dealing.leading_seat(a.now) % a.now.players.size
  prove a.now.phase is :tying(id) and fair_order.is_next_from(a.now.players, start, id)
  prove b.now.phase is :tying(id) and fair_order.is_next_from(b.now.players, start, id)
  prove a.now.phase == b.now.phase
}

proof fn stay_alike_when_playing(a: Run, b: Run, viewer_id: Str) {
  require are_twins(a, b, viewer_id) and a.move is :tie(_, _) | :pull(_) | :bet(_, _) | :set_away(_)
  claim end_alike(a, b, viewer_id) by { cases a.move }
}

proof fn stay_alike_when_going_on(a: Run, b: Run, viewer_id: Str) {
  require are_twins(a, b, viewer_id) and a.move == :go_on
  claim end_alike(a, b, viewer_id) by { cases a.was.phase }

  prove every seat, player in a.was.players {
    a.was.awaits(player) == b.was.awaits(b.was.players[seat])
  }

  prove a.now.players.size == a.was.players.size == b.now.players.size
  prove have_same_seats(a.now, b.now)
  prove a.now.showdowns.size == b.now.showdowns.size
  prove a.now.phase == b.now.phase

  if a.now.showdowns.size > a.was.showdowns.size and not is_rightly_told(a, b, viewer_id) {
    verdict = rope.outcome(a.was.rope.map(tied => tied.card))
    prove betting.after_bets(a.was.players, verdict) == betting.after_bets(b.was.players, verdict)
  }
}

proof fn stay_alike_when_arranging(a: Run, b: Run, viewer_id: Str) {
  require are_twins(a, b, viewer_id)
    and a.move is :leave | :remove(_) | :set_length(_) | :end_early(_) | :play_again(_)
  claim end_alike(a, b, viewer_id) by { cases a.move }
}

fn saved(db: State, code: Str, run: Run) -> State? {
  var next = copy db
  next.save_move(code, run.mover_id, run.move, run.now)
  next
}

proof fn are_saved_alike(one: State, other: State, code: Str, a: Run, b: Run, viewer_id: Str) {
  require look_the_same(one, other, viewer_id)
    and seeing.differ_only_in_secrets(a.now, b.now, viewer_id)
  require a.mover_id == b.mover_id and look_alike(a.move, b.move, a.mover_id == viewer_id)
  require saved(one, code, a) is not none and saved(other, code, b) is not none
  claim saved(one, code, a) is some(x)
    and saved(other, code, b) is some(y)
    and look_the_same(x, y, viewer_id)

  prove (a.now.host() is none) == (b.now.host() is none)
  prove identical(moves.as_others_see(a.move, a.now), moves.as_others_see(b.move, b.now))
  prove saved(one, code, a) is some(x)
      and saved(other, code, b) is some(y)
      and identical(x.talk, y.talk) by {
    cases a.now.host() is none
    cases moves.as_others_see(a.move, a.now) is none
  }
}

// Both stores count the same tables against someone's limit.
fn count_tables_alike(one: State, other: State, id: Str, viewer_id: Str) {
  proved require look_the_same(one, other, viewer_id)
  claim one.is_at_table_limit(id) == other.is_at_table_limit(id)

  codes = one.games.all_with_key(it => it.player, id).keys()
  other_codes = other.games.all_with_key(it => it.player, id).keys()
  prove every it in codes { other_codes.has(it) }
  prove every it in other_codes { codes.has(it) }
  proof same_members_sorted(codes, other_codes, (a, b) => a < b)
  prove codes.size == one.games.rows_with(it => it.player, id).size()
  prove other_codes.size == other.games.rows_with(it => it.player, id).size()
}
