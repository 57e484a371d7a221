// Opening a table, finding one, and taking or leaving a seat.
import server/backend { After, Tx, User }
import ../share/house_rules { GameLength }
import ../share/sight { Phase, Sight, Visit }
import ./state { State }

// With no vowels, a code can't spell a word, or have an O that's taken for a zero.
const code_letters = "BCDFGHJKLMNPQRSTVWXZ"

// Guesses aren't limited, so there have to be too many codes to try.
const code_length = 10

pub data Summary {
  key code: Text,
  others: List<Text>,
  phase: Phase,
  ropes_played: Int,
  length: Int,
  is_my_move: Bool,  // even if they're away, unlike `Sight.must_move_now`
  moved_at: Moment,
}

// Gives the tables that are waiting for this user first, and then the most recently played.
export query mine(user: User, db: State) -> List<Summary> {
  summaries = db.sights_of(user).map(((code, sight)) => summary(code, sight))
  summaries.sorted_by(it => (not it.is_my_move, -it.moved_at.ms()))
}

fn summary(code: Str, sight: Sight) -> Summary {
  Summary {
    code,
    others: sight.seats.filter(seat => seat.id != sight.my_id).map(seat => seat.name),
    phase: sight.phase,
    ropes_played: sight.showdowns.size,
    length: sight.length,
    is_my_move: sight.am_awaited(),
    moved_at: sight.moved_at,
  }
}

export query visit(user: User, db: State, code: Text) -> Visit { db.visit(user, code) }

// Returns the new table's code, which is all that a friend needs to take a seat.
export mutation open(_user: User) -> After<Opening, Text> {
  var code = ""
  for _ in 0..code_length { code.push(code_letters[Random.below(code_letters.size)]) }
  After(Opening { code })
}

data Opening { code: Text }

Opening is backend.Change {
  fn save(self, _user: User, edit db: State, edit tx: Tx) -> Text {
    db.open_table(tx, @code)
    @code
  }
}

export mutation sit(edit db: State, edit tx: Tx, code: Text) {
  name = db.name_of(tx.user_id)
  db.make_move(tx, code, :sit(name))
}

export mutation add_assistant(edit db: State, edit tx: Tx, code: Text) {
  db.make_move(tx, code, :add_assistant)
}

export mutation leave(edit db: State, edit tx: Tx, code: Text) { db.make_move(tx, code, :leave) }

export mutation remove(edit db: State, edit tx: Tx, code: Text, player_id: Text) {
  db.make_move(tx, code, :remove(player_id))
}

export mutation set_length(edit db: State, edit tx: Tx, code: Text, length: GameLength) {
  db.make_move(tx, code, :set_length(length))
}
