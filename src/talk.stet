// Talking at a table, which a player can do at any time.
import server/backend { Tx, User }
import ../share/remarks { Remark }
import ../share/words { Message }
import ./state { State }

// Gives the oldest first.
export query remarks_at(user: User, db: State, code: Text) -> List<Remark> {
  db.remarks_for(user, code)
}

export mutation say(edit db: State, edit tx: Tx, code: Text, message: Message) {
  db.say(tx, code, message)
}
