// The moves of a game. A move that depends on the rope says how far it had got on the player's
// screen, so that a stale page or a late request can't play on a rope that they never saw.
import server/backend { After, Tx, User }
import ../share/bets { Bet }
import ../share/cards { Card }
import ../share/sight { Progress, Tying }
import ./dealing
import ./state { State }

export mutation start_rope(_user: User, code: Text) -> After<Deal, ()> {
  After(Deal { code, stock: dealing.shuffled_stock() })
}

data Deal { code: Text, stock: List<Card> }

Deal is backend.Change {
  fn save(self, _user: User, edit db: State, edit tx: Tx) {
    db.make_move(tx, @code, :start_rope(@stock))
  }
}

export mutation tie(edit db: State, edit tx: Tx, code: Text, seen: Progress, tying: Tying) {
  db.make_move(tx, code, :tie(seen, tying))
}

export mutation pull(edit db: State, edit tx: Tx, code: Text, seen: Progress) {
  db.make_move(tx, code, :pull(seen))
}

export mutation bet(edit db: State, edit tx: Tx, code: Text, seen: Progress, placed: Bet) {
  db.make_move(tx, code, :bet(seen, placed))
}

export mutation set_away(edit db: State, edit tx: Tx, code: Text, is_away: Bool) {
  db.make_move(tx, code, :set_away(is_away))
}

export mutation go_on(edit db: State, edit tx: Tx, code: Text) { db.make_move(tx, code, :go_on) }

// During a rope, this has to name the deal that it drops.
export mutation end_early(edit db: State, edit tx: Tx, code: Text, deal: Int? = none) {
  db.make_move(tx, code, :end_early(deal))
}

export mutation play_again(edit db: State, edit tx: Tx, code: Text) {
  db.make_move(tx, code, :play_again)
}
