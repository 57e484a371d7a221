// A table whose game has begun.
import widgets/dialog
import ../../share/records
import ../../share/sight { Sight }
import ../../src/playing
import ./earlier_ropes { EarlierRopes }
import ./final_scores { FinalScores, announcement }
import ./lobby
import ./payouts { Payouts }
import ./presence { StepAwayButton }
import ./rope_in_play { RopeInPlay }
import ./seats { Seats }
import ./undoing { Undoing }

// The server pays at once, but the page holds the result back until this person has watched the
// rope come undone. A rope that was pulled before they arrived isn't acted out.
pub view GameView(code: Text, sight: Sight) {
  live latest = if sight.phase is :between_ropes | :over { sight.showdowns.last() } else { none }
  var watched_deal: Int? = if @latest is none { none } else { sight.progress.deal }
  live is_in_suspense = @latest is not none and @watched_deal != sight.progress.deal
  live known = if @is_in_suspense { sight.before_last_payout() } else { sight }

  <Seats sight={@known}/>
  if @latest is some(shown) {
    <Undoing
      key={sight.progress.deal}
      title="Rope {sight.showdowns.size} of {sight.length}"
      shown={shown}
      my_id={sight.my_id}
      starts_at_end={not @is_in_suspense}
      on.verdict={@watched_deal = sight.progress.deal}
    />
    <section class="card stack">
      <Payouts shown={shown} my_id={sight.my_id} is_paid={not @is_in_suspense}/>
      if not @is_in_suspense and sight.phase == :between_ropes {
        <NextRope code={code} sight={sight}/>
      }
    </section>
    if sight.phase == :over and not @is_in_suspense { <FinalScores code={code} sight={sight}/> }
  } else {
    <RopeInPlay key={sight.progress.deal} code={code} sight={sight}/>
  }
  <div class="row">
    <EarlierRopes showdowns={@known.showdowns} my_id={sight.my_id}/>
    <div class="row end">
      <button class="ghost small" on.click={lobby.copy_link()}>"Invite to {code}"</button>
      if sight.phase != :over and not sight.am_away() { <StepAwayButton code={code}/> }
    </div>
  </div>
}

view NextRope(code: Text, sight: Sight) {
  action end_early() {
    skip if running

    detail = "{announcement(records.standings(sight.showdowns))}."
    if await dialog.confirm("End the game here?", detail: detail, accept: "End it") {
      await Server.playing.end_early(code)
    }
  }

  <div class="row centered">
    if sight.am_host() {
      <button class="primary" on.click={await Server.playing.start_rope(code)}>
        "Start rope {sight.showdowns.size + 1}"
      </button>
      <button class="ghost" on.click={end_early()}>"End the game"</button>
    } else {
      <p class="muted">"{sight.host_name()} will start the next rope."</p>
    }
  </div>
}
