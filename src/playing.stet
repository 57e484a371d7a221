// The moves of a game. All but stepping away, coming back and going on say how far the table had
// got on the player's screen, so that a stale page or a late request can't act on one that they
// never saw.
import server/backend { After, Tx, User }
import ../share/bets { Bet }
import ../share/cards { Card }
import ../share/sight { Chapter, Progress, Tying }
import ./dealing
import ./state { State }

export mutation start_rope(_user: User, code: Text, seen: Chapter) -> After<Deal, ()> {
  After(Deal { code, seen, stock: dealing.shuffled_stock() })
}

data Deal { code: Text, seen: Chapter, stock: List<Card> }

Deal is backend.Change {
  fn save(self, _user: User, edit db: State, edit tx: Tx) {
    db.make_move(tx, @code, :start_rope(@seen, @stock))
  }
}

export mutation tie(edit db: State, edit tx: Tx, code: Text, seen: Progress, tying: Tying) {
  db.make_move(tx, code, :tie(seen, tying))
}

export mutation pull(edit db: State, edit tx: Tx, code: Text, seen: Progress) {
  db.make_move(tx, code, :pull(seen))
}

export mutation bet(edit db: State, edit tx: Tx, code: Text, seen: Progress, placed: Bet) {
  db.make_move(tx, code, :bet(seen, placed))
}

export mutation set_away(edit db: State, edit tx: Tx, code: Text, is_away: Bool) {
  db.make_move(tx, code, :set_away(is_away))
}

export mutation go_on(edit db: State, edit tx: Tx, code: Text) { db.make_move(tx, code, :go_on) }

export mutation end_early(edit db: State, edit tx: Tx, code: Text, seen: Chapter) {
  db.make_move(tx, code, :end_early(seen))
}

export mutation play_again(edit db: State, edit tx: Tx, code: Text, seen: Chapter) {
  db.make_move(tx, code, :play_again(seen))
}
