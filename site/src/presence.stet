// Stepping away, coming back, catching up, and going on without someone who isn't answering.
import ../../share/house_rules { patience }
import ../../share/sight { Sight }
import ../../src/playing
import ./wording { list_of }

pub view PresenceNotice(code: Text, sight: Sight) {
  var is_overdue = false

  // This device's clock may be wrong, so it never waits longer than the server does.
  task wait_for_a_move {
    restart on sight.moved_at

    @is_overdue = false
    await sleep(min(patience, max(0s, sight.moved_at + patience - Clock.now())))
    @is_overdue = true
  }

  if sight.am_away() {
    <div class="card row notice" role="status">
      <p>"You're marked as away, so the table isn't waiting for you."</p>
      <button class="primary end" on.click={await Server.playing.set_away(code, false)}>
        "I'm back"
      </button>
    </div>
  } else if @is_overdue and not sight.am_awaited() and not sight.awaited_names().is_empty() {
    <div class="card row notice" role="status">
      <p>"Still waiting for {list_of(sight.awaited_names())}."</p>
      <button class="end" on.click={await Server.playing.go_on(code)}>"Go on without them"</button>
    </div>
  }
}

pub view MovedOnNotice(is_my_move: Bool, on.catch_up) {
  <div class="card row notice" role="status">
    <p>
      if is_my_move {
        "The table has moved on, and it's your move."
      } else {
        "The table has moved on. It isn't your move."
      }
    </p>
    <button class="end" class.primary={is_my_move} on.click={on.catch_up()}>"Catch up"</button>
  </div>
}

pub view StepAwayButton(code: Text) {
  <button class="ghost small" on.click={await Server.playing.set_away(code, true)}>
    "Step away"
  </button>
}
