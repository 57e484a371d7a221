// The results that one person is shown, which lag the table's while they watch a rope come undone.
import ../../share/showdown { Showdown }
import ../../share/sight { Seat, Sight }

pub type AsOf = before_last_verdict | last_verdict | now

pub data Scoreboard {
  ropes: List<Showdown>,  // those that count toward each record, and can be watched again
  rows: List<Row>,        // one for each seat, in order
}

pub data Row { seat: Seat, number: Int, chips: Int }

pub fn Scoreboard.new(sight: Sight, as_of: AsOf) -> Scoreboard {
  var ropes: List<Showdown> = if as_of == :now { sight.showdowns } else { sight.latest_ropes() }
  rows = sight.seats.map(seat => Row {
    seat,
    number: number_of(seat, sight.seats, ropes.last()),
    chips: chips_of(seat, ropes.last(), as_of),
  })

  if as_of == :before_last_verdict { _ = ropes.pop() }
  Scoreboard { ropes, rows }
}

// The last rope is still shown after its game, when people may leave. So everyone keeps the number
// that they have on that, and newcomers have the next ones.
fn number_of(seat: Seat, seats: [Seat], last: read Showdown?) -> Int {
  paid = last?.payouts.map(payout => payout.player_id) else []
  ids = paid + seats.map(other => other.id).filter(id => not paid.has(id))
  1 + (ids.find(seat.id) else panic("every seat is numbered"))
}

fn chips_of(seat: Seat, last: read Showdown?, as_of: AsOf) -> Int {
  payout = last?.payout_to(seat.id) else return seat.chips
  match as_of {
    :before_last_verdict => payout.chips - payout.gain
    :last_verdict => payout.chips
    :now => seat.chips
  }
}
