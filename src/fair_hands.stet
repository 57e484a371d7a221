// The rule about the cards that players hold, in the same form as those in fair_play.stet.
import ../share/cards { Card }
import ./game { Game }

// A hand is dealt once for each rope, and then only loses the cards that its player ties.
pub fn keeps_hands(was: Game, now: Game, mover_id: Str) -> Bool {
  if now.phase is not :tying(_) | :betting(_) { return true }
  is_new_rope = was.phase is not :tying(_) | :betting(_)
  (is_new_rope or now.stock == was.stock) and every seat, player in now.players {
    if is_new_rope or seat >= was.players.size {
      is_dealt_to(seat, now.stock, player.hand)
    } else if player.id == mover_id and now.rope != was.rope {
      loses_tied_card(was, now, seat)
    } else {
      player.hand == was.players[seat].hand
    }
  }
}

// Each seat gets its own six cards of the stock, so no two hands are from one deck.
pub fn is_dealt_to(seat: Int, stock: [Card], hand: [Card]) -> Bool {
  if seat < 0 or seat >= stock.size / 6 { return false }
  share = stock[6 * seat..6 * seat + 6]
  hand.size == 6 and hand.all(card => hand.count(it => it == card) == share.count(it => it == card))
}

fn loses_tied_card(was: Game, now: Game, seat: Int) -> Bool {
  (earlier, later) = (was.players[seat].hand, now.players[seat].hand)
  now.rope.size == was.rope.size + 1 and any at, tied in now.rope {
    now.rope[..at] + now.rope[at + 1..] == was.rope and any held, card in earlier {
      card == tied.card and later == earlier[..held] + earlier[held + 1..]
    }
  }
}
