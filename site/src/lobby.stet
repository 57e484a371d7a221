// A table before its game begins, where friends gather and the host sets things up.
import browser
import icons { Icon }
import router
import widgets/toasts
import ../../share/house_rules { game_lengths, max_players, min_players }
import ../../share/sight { Seat, Sight }
import ../../src/playing
import ../../src/tables
import ./seats { SeatAvatar }

pub view Lobby(code: Text, sight: Sight) {
  <section class="stage share">
    <h1 class="eyebrow">"Invite your friends to table"</h1>
    <p class="code">{code}</p>
    <button on.click={copy_link()}><Icon name={icons.link}/>"Copy the link"</button>
  </section>
  <section class="card stack">
    <h2>"Players " <small class="muted">"{sight.seats.size} of {max_players}"</small></h2>
    <ul class="list" tabindex="-1">
      for seat in sight.seats { <SeatRow code={code} sight={sight} seat={seat}/> }
    </ul>
    if sight.am_host() and sight.seats.size < max_players {
      <div class="row">
        <button on.click={await Server.tables.add_assistant(code)}>
          <Icon name={icons.rabbit}/>
          "Add an assistant"
        </button>
        <small class="muted">
          "The app plays for them. They can't see your cards, but they do bluff."
        </small>
      </div>
    }
    <div class="row">
      if sight.am_host() {
        <button
          class="primary"
          disabled={sight.seats.count(seat => not seat.is_away) < min_players}
          on.click={await Server.playing.start_rope(code, sight.chapter())}
        >
          "Start the first rope"
        </button>
        <LengthPicker code={code} sight={sight}/>
      } else {
        <p class="muted">"{sight.host_name()} will start a game of {sight.length} ropes."</p>
      }
      <LeaveButton code={code}/>
    </div>
  </section>
}

pub action copy_link() {
  skip if running

  if await Clipboard.write(window.location.href) {
    toasts.show("The link is copied.", kind: :success)
  } else {
    toasts.show("The link couldn't be copied. Send the code instead.", kind: :warning)
  }
}

view SeatRow(code: Text, sight: Sight, seat: Seat) {
  <li>
    <SeatAvatar seat={seat}/>
    <div class="player">
      {seat.name}
      if seat.id == sight.my_id { " (you)" }
    </div>
    if seat.is_assistant { <span class="badge">"Assistant"</span> }
    if seat.is_away { <span class="badge">"Away"</span> }
    if seat.is_host {
      <span class="badge primary">"Host"</span>
    } else if may_remove(sight, seat) {
      <button
        class="ghost small"
        aria-label="Remove {seat.name}"
        on.click={await Server.tables.remove(code, seat.id)}
      >
        "Remove"
      </button>
    }
  </li>
}

// A stand-in can't remove a person who sat down before them.
fn may_remove(sight: Sight, seat: Seat) -> Bool {
  sight.am_host() and (seat.is_assistant or not sight.sat_down_before_me(seat.id))
}

view LengthPicker(code: Text, sight: Sight) {
  <div class="segmented" role="group" aria-label="Length of the game">
    for length in game_lengths {
      <button
        aria-pressed={length == sight.length}
        on.click={await Server.tables.set_length(code, length)}
      >
        "{length} ropes"
      </button>
    }
  </div>
}

// The screen moves first, since the table may go with its last player.
pub view LeaveButton(code: Text) {
  <button
    class="ghost end"
    on.click={
      Server.tables.leave(code)
      router.push("/")
    }
  >
    "Leave the table"
  </button>
}
