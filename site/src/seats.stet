// Everyone at the table, with their chips and what they're doing.
import avatar { Avatar }
import icons { Icon }
import ../../share/records { ropes_claimed_in, ropes_lied_in }
import ../../share/showdown { Showdown }
import ../../share/sight { Seat, Sight }
import ./numbered { Numbered }
import ./scoreboard { Scoreboard }

pub view Seats(sight: Sight, board: Scoreboard) {
  <ul class="seats" aria-label="Players">
    for row in board.rows key row.seat.id {
      seat = row.seat
      <li class.awaited={seat.is_awaited} class.away={seat.is_away}>
        <SeatAvatar seat={seat}/>
        <div class="details">
          <Numbered number={row.number}>
            <b class="seat-name">{sight.name_or_you(seat.id)}</b>
          </Numbered>
          <small class="doing">{activity(sight, seat, board.ropes)}</small>
          <span class="chips" data-tip="Chips"><Icon name={icons.coins}/>"{row.chips}"</span>
        </div>
      </li>
    }
  </ul>
}

pub view SeatAvatar(seat: Seat) {
  if seat.is_assistant {
    <span class="avatar assistant" role="img" aria-label="Assistant">
      <Icon name={icons.rabbit}/>
    </span>
  } else {
    <Avatar name={seat.name}/>
  }
}

// What this player is doing, or else how far they can be trusted.
fn activity(sight: Sight, seat: Seat, ropes: [Showdown]) -> Text {
  if seat.has_bet { return "Bet locked" }
  if seat.is_away { return "Away" }
  if seat.is_awaited and sight.phase is :tying(_) { return "Playing…" }
  if seat.is_awaited and sight.phase is :betting(_) { return "Betting…" }

  claimed = ropes_claimed_in(ropes, seat.id)
  if claimed > 0 { return "Lied {ropes_lied_in(ropes, seat.id)} of {claimed}" }

  if seat.is_host { "Host" } else { "" }
}
