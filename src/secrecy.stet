// Proves that nothing that the server sends someone depends on other people's secrets. Nothing
// calls this code. Each function runs the real exports on two stores that differ only in those
// secrets.
part of state

type Outcome<T, E> = replied(T) | refused(E)

fn outcome<T, E>(call: fn() -> T fails E) -> Outcome<T, E> {
  :replied(call() catch refusal { return :refused(refusal) })
}

// ## Queries
// Add a function here for each new one.

pub fn my_name_tells_nothing(one: State, other: State, user: User) -> ProofOnly<Bool>
    fails nothing {
  proved require look_the_same(one, other, user.id)
  claim result

  first = outcome(() => account.my_name(user, one))
  second = outcome(() => account.my_name(user, other))
  proof_only(identical(first, second))
}

pub fn mine_tells_nothing(one: State, other: State, user: User) -> ProofOnly<Bool> fails nothing {
  proved require look_the_same(one, other, user.id)
  claim result

  // Both stores list the same tables in the same order, and each looks the same.
  (mine, others) = (one.sights_of(user), other.sights_of(user))
  spec codes = mine.map(it => it.0)
  spec other_codes = others.map(it => it.0)
  prove every code in codes { other_codes.has(code) }
  prove every code in other_codes { codes.has(code) }
  proof same_members_sorted(codes, other_codes, (a, b) => a < b)
  prove every at in 0..mine.size { mine[at] == others[at] } by {
    prove codes[at] == other_codes[at]
    if one.games.row(codes[at]) is some(a) and other.games.row(codes[at]) is some(b) {
      seeing.sight_keeps_secrets(a, b, user.id)
    }
  }

  prove mine == others
  first = outcome(() => tables.mine(user, one))
  second = outcome(() => tables.mine(user, other))
  proof_only(identical(first, second))
}

pub fn visit_tells_nothing(one: State, other: State, user: User, code: Text) -> ProofOnly<Bool>
    fails nothing {
  proved require look_the_same(one, other, user.id)
  claim result

  first = outcome(() => tables.visit(user, one, code))
  second = outcome(() => tables.visit(user, other, code))
  proof_only(identical(first, second))
}

pub fn remarks_tells_nothing(one: State, other: State, user: User, code: Text) -> ProofOnly<Bool>
    fails nothing {
  proved require look_the_same(one, other, user.id)
  claim result

  first = outcome(() => talk.remarks_at(user, one, code))
  second = outcome(() => talk.remarks_at(user, other, code))
  proof_only(identical(first, second))
}

// Someone who has no seat at a table learns who is there, and nothing else.
pub fn strangers_see_only_names(db: State, user: User, code: Text) -> Bool {
  claim succeeds and result

  game = db.games.get(code) else return true
  if game.players.any(player => player.id == user.id) { return true }
  invitation = Invitation {
    names: game.players.map(player => player.name),
    has_room: game.players.size < 6,
  }

  tables.visit(user, db, code) == :invited(invitation)
    and talk.remarks_at(user, db, code).is_empty()
}

spec fn look_the_same(one: State, other: State, viewer_id: Str) -> Bool {
  identical(one.names, other.names) and identical(one.talk, other.talk) and every code: Text {
    match (one.games.row(code), other.games.row(code)) {
      (some(a), some(b)) => seeing.differ_only_in_secrets(a, b, viewer_id)
      (a, b) => a is none and b is none
    }
  }
}
