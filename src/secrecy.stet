// Proves that nothing that the server sends someone depends on other people's secrets. Nothing
// calls this code. Most functions run the real thing on two stores that differ only in those
// secrets. For a query that's the export, and for a mutation it's the method of State that does its
// work.
part of state

type Outcome<T, E> = replied(T) | refused(E)

fn outcome<T, E>(call: fn() -> T fails E) -> Outcome<T, E> {
  :replied(call() catch refusal { return :refused(refusal) })
}

// ## Queries
// Add a function here for each new one.

pub fn my_name_tells_nothing(one: State, other: State, user: User) -> ProofOnly<Bool>
    fails nothing {
  proved require look_the_same(one, other, user.id)
  claim result

  first = outcome(() => account.my_name(user, one))
  second = outcome(() => account.my_name(user, other))
  proof_only(identical(first, second))
}

pub fn mine_tells_nothing(one: State, other: State, user: User) -> ProofOnly<Bool> fails nothing {
  proved require look_the_same(one, other, user.id)
  claim result

  // Both stores list the same tables in the same order, and each looks the same.
  (mine, others) = (one.sights_of(user), other.sights_of(user))
  spec codes = mine.map(it => it.0)
  spec other_codes = others.map(it => it.0)
  prove every code in codes { other_codes.has(code) }
  prove every code in other_codes { codes.has(code) }
  proof same_members_sorted(codes, other_codes, (a, b) => a < b)
  prove every at in 0..mine.size { mine[at] == others[at] } by {
    prove codes[at] == other_codes[at]
    if one.games.row(codes[at]) is some(a) and other.games.row(codes[at]) is some(b) {
      seeing.sight_keeps_secrets(a, b, user.id)
    }
  }

  prove mine == others
  first = outcome(() => tables.mine(user, one))
  second = outcome(() => tables.mine(user, other))
  proof_only(identical(first, second))
}

pub fn visit_tells_nothing(one: State, other: State, user: User, code: Text) -> ProofOnly<Bool>
    fails nothing {
  proved require look_the_same(one, other, user.id)
  claim result

  first = outcome(() => tables.visit(user, one, code))
  second = outcome(() => tables.visit(user, other, code))
  proof_only(identical(first, second))
}

pub fn remarks_tells_nothing(one: State, other: State, user: User, code: Text) -> ProofOnly<Bool>
    fails nothing {
  proved require look_the_same(one, other, user.id)
  claim result

  first = outcome(() => talk.remarks_at(user, one, code))
  second = outcome(() => talk.remarks_at(user, other, code))
  proof_only(identical(first, second))
}

// Someone who has no seat at a table learns who is there, and nothing else.
pub fn strangers_see_only_names(db: State, user: User, code: Text) -> Bool {
  claim succeeds and result

  game = db.games.get(code) else return true
  if game.players.any(player => player.id == user.id) { return true }
  invitation = Invitation {
    names: game.players.map(player => player.name),
    has_room: game.players.size < 6,
  }

  tables.visit(user, db, code) == :invited(invitation)
    and talk.remarks_at(user, db, code).is_empty()
}

// ## Changes

// Whether a move is refused, and with what words, doesn't depend on secrets that aren't the
// mover's.
pub fn refusals_tell_nothing(
  edit one: State,
  edit other: State,
  tx: saved_state.Tx,
  code: Str,
  move: Move,
) -> ProofOnly<Bool> fails nothing {
  proved require look_the_same(one, other, tx.user_id)
  claim result

  proof if one.games.row(code) is some(a) and other.games.row(code) is some(b) {
    is_refused_alike(a, b, tx.user_id, move, tx.now)
  }

  count_tables_alike(one, other, tx.user_id, tx.user_id)
  first = outcome(() => one.make_move(tx, code, move))
  second = outcome(() => other.make_move(tx, code, move))
  proof_only(identical(first, second))
}

pub fn talking_tells_nothing(
  edit one: State,
  edit other: State,
  tx: saved_state.Tx,
  code: Str,
  message: Message,
  viewer_id: Str,
) -> ProofOnly<Bool> fails nothing {
  proved require look_the_same(one, other, viewer_id)
  claim result

  first = outcome(() => one.say(tx, code, message))
  second = outcome(() => other.say(tx, code, message))
  proof_only(identical(first, second) and look_the_same(one, other, viewer_id))
}

pub fn opening_tells_nothing(
  edit one: State,
  edit other: State,
  tx: saved_state.Tx,
  code: Str,
  viewer_id: Str,
) -> ProofOnly<Bool> fails nothing {
  proved require look_the_same(one, other, viewer_id)
  claim result

  count_tables_alike(one, other, tx.user_id, viewer_id)
  first = outcome(() => one.open_table(tx, code))
  second = outcome(() => other.open_table(tx, code))
  proof_only(identical(first, second) and look_the_same(one, other, viewer_id))
}

// Whoever makes a move, and whatever they hide in it, the two stores still look the same afterward,
// talk and all, unless the move rightly tells the viewer something. So that holds for any number of
// moves.
pub fn moves_tell_nothing(
  one: State,
  other: State,
  tx: saved_state.Tx,
  code: Str,
  move: Move,
  other_move: Move,
  viewer_id: Str,
) -> ProofOnly<Bool> fails nothing {
  proved require look_the_same(one, other, viewer_id)
  proved require look_alike(move, other_move, tx.user_id == viewer_id)
  claim result

  first = run(one, tx, code, move) else return proof_only(true)
  second = run(other, tx, code, other_move) else return proof_only(true)
  (one_after, other_after) =
    (after_call(one, tx, code, move), after_call(other, tx, code, other_move))
  proof if one.games.row(code) is some(a) and other.games.row(code) is some(b) {
    are_counted_alike(a, b, viewer_id, tx.now)
  }

  proof stay_alike(first, second, viewer_id)
  prove one_after is some(it) and saved(one, code, first) is some(db) and identical(it, db)
  prove other_after is some(it) and saved(other, code, second) is some(db) and identical(it, db)
  proof if not is_rightly_told(first, second, viewer_id) {
    are_saved_alike(one, other, code, first, second, viewer_id)
  }

  proof_only(
    one_after is some(a)
      and other_after is some(b)
      and (is_rightly_told(first, second, viewer_id) or look_the_same(a, b, viewer_id))
  )
}

// A dropped rope leaves nothing of anyone's secrets in the game, so no later showdown can show
// them.
pub proof fn dropping_forgets(one: Game, other: Game, id: Str, deal: Int, viewer_id: Str) {
  require seeing.differ_only_in_secrets(one, other, viewer_id)
  claim if made(one, id, :end_early(:rope(deal)), one.moved_at) is some(a)
      and made(other, id, :end_early(:rope(deal)), other.moved_at) is some(b) {
    a == b
  }
}

fn after_call(db: State, tx: saved_state.Tx, code: Str, move: Move) -> State? {
  var next = copy db
  next.make_move(tx, code, move) catch _ { return none }
  next
}

// A move that was accepted, with the game as it was once the wait was counted, and after the move.
data Run { was: Game, time: Moment, mover_id: Text, move: Move, now: Game }

fn run(db: State, tx: saved_state.Tx, code: Str, move: Move) -> Run? {
  was = try db.games.get(code)
  now = try result_of(was, tx.user_id, move, tx.now)
  if move is :sit(_) and db.is_at_table_limit(tx.user_id) { return none }
  Run { was: waiting.counted_to(was, tx.now), time: tx.now, mover_id: tx.user_id, move, now }
}

// The stock is always secret, and so are the direction of a rival's loop and a rival's bet.
spec fn look_alike(a: Move, b: Move, is_own: Bool) -> Bool {
  match (a, b) {
    (:start_rope(_, _), :start_rope(_, _)) => true
    (:tie(seen, tying), :tie(other_seen, other)) if not is_own => seen == other_seen
      and (tying.card.color, tying.gap, tying.patter) == (other.card.color, other.gap, other.patter)
    (:bet(seen, _), :bet(other_seen, _)) if not is_own => seen == other_seen
    else => a == b
  }
}

// A player is shown the cards that they're dealt, and a showdown shows the loops and the bets.
// Neither shows a rival's hand or the rest of the stock.
spec fn is_rightly_told(a: Run, b: Run, viewer_id: Str) -> Bool {
  is_dealt = a.move is :start_rope(_, _) or (a.move is :sit(_) and a.mover_id == viewer_id)
  is_other_hand = any seat, player in a.now.players {
    player.id == viewer_id and b.now.players.get(seat) is some(twin) and twin.hand != player.hand
  }

  is_shown = a.now.showdowns.size > a.was.showdowns.size
  is_other_bet = a.move != b.move or any seat, player in a.was.players {
    b.was.players.get(seat) is some(twin) and twin.bet != player.bet
  }

  (is_dealt and is_other_hand) or (is_shown and (is_other_bet or a.was.rope != b.was.rope))
}

spec fn look_the_same(one: State, other: State, viewer_id: Str) -> Bool {
  identical(one.names, other.names) and identical(one.talk, other.talk) and every code: Text {
    match (one.games.row(code), other.games.row(code)) {
      (some(a), some(b)) => seeing.differ_only_in_secrets(a, b, viewer_id)
      (a, b) => a is none and b is none
    }
  }
}
