// Everyone at the table, with their chips and what they're doing.
import avatar { Avatar }
import icons { Icon }
import ../../share/records { ropes_claimed_in, ropes_lied_in }
import ../../share/sight { Seat, Sight }
import ./numbered { Numbered }

// `sight` may leave out the rope that's being undone, and `numbered_as` doesn't.
pub view Seats(sight: Sight, numbered_as: Sight) {
  <ul class="seats" aria-label="Players">
    for seat in sight.seats {
      <li class.awaited={seat.is_awaited} class.away={seat.is_away}>
        <SeatAvatar seat={seat}/>
        <div class="details">
          <Numbered number={numbered_as.number_of(seat.id)}>
            <b class="seat-name">{sight.name_or_you(seat.id)}</b>
          </Numbered>
          <small class="doing">{activity(sight, seat)}</small>
          <span class="chips" data-tip="Chips"><Icon name={icons.coins}/>"{seat.chips}"</span>
        </div>
      </li>
    }
  </ul>
}

pub view SeatAvatar(seat: Seat) {
  if seat.is_assistant {
    <span class="avatar assistant" role="img" aria-label="Assistant">
      <Icon name={icons.rabbit}/>
    </span>
  } else {
    <Avatar name={seat.name}/>
  }
}

// What this player is doing, or else how far they can be trusted.
fn activity(sight: Sight, seat: Seat) -> Text {
  if seat.has_bet { return "Bet locked" }
  if seat.is_away { return "Away" }
  if seat.is_awaited and sight.phase is :tying(_) { return "Playing…" }
  if seat.is_awaited and sight.phase is :betting(_) { return "Betting…" }

  claimed = ropes_claimed_in(sight.showdowns, seat.id)
  if claimed > 0 {
    return "Lied {ropes_lied_in(sight.showdowns, seat.id)} of {claimed}"
  }

  if seat.is_host { "Host" } else { "" }
}
