// Opening a table, and finding one's own.
import server/backend { After, Tx, User }
import ./state { State }

// With no vowels, a code can't spell a word, or have an O that's taken for a zero.
const code_letters = "BCDFGHJKLMNPQRSTVWXZ"
const code_length = 6

export query mine(user: User, db: State) -> List<Text> { db.codes_of(user) }

// Returns the new table's code, which is all that a friend needs to take a seat.
export mutation open(_user: User) -> After<Opening, Text> {
  var code = ""
  for _ in 0..code_length { code.push(code_letters[Random.below(code_letters.size)]) }
  After(Opening { code })
}

data Opening { code: Text }

Opening is backend.Change {
  fn save(self, _user: User, edit db: State, edit tx: Tx) -> Text {
    db.open_table(tx, @code)
    @code
  }
}
