// Stepping away, coming back, catching up, and going on without someone who isn't answering.
import ../../share/sight { Sight }
import ../../src/playing
import ./wording { list_of }

pub view PresenceNotice(code: Text, sight: Sight) {
  var pause = 0s  // at least this long has passed since the last move
  live times_left = sight.seats.filter_map(seat => seat.time_left).sorted()
  live overdue = sight.overdue_names(@pause)

  // This device's clock may be wrong, so it never waits longer than the server does.
  task wait_for_a_move {
    restart on sight.moved_at, @times_left

    @pause = 0s
    for left in @times_left.filter(it => it > 0s) {
      await sleep(min(left - @pause, max(0s, sight.moved_at + left - Clock.now())))
      @pause = left
    }
  }

  if sight.am_away() {
    <div class="card row notice" role="status">
      <p>"You're marked as away, so the table isn't waiting for you."</p>
      <button class="primary end" on.click={await Server.playing.set_away(code, false)}>
        "I'm back"
      </button>
    </div>
  } else if not sight.am_timed() and not @overdue.is_empty() {
    <div class="card row notice" role="status">
      <p>"Still waiting for {list_of(@overdue)}."</p>
      <button class="end" on.click={await Server.playing.go_on(code)}>"Go on without them"</button>
    </div>
  }
}

pub view MovedOnNotice(must_move: Bool, on.catch_up) {
  <div class="card row notice" role="status">
    <p>
      if must_move {
        "The table has moved on, and it's your move."
      } else {
        "The table has moved on. It isn't your move."
      }
    </p>
    <button class="end" class.primary={must_move} on.click={on.catch_up()}>"Catch up"</button>
  </div>
}

pub view StepAwayButton(code: Text) {
  <button class="ghost small" on.click={await Server.playing.set_away(code, true)}>
    "Step away"
  </button>
}
