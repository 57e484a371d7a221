// A table as a player sees it: the lobby, a rope in play, the last rope that was shown, or the
// scores. watching.stet says how far they've got with that last rope.
import ../../share/showdown { Showdown }
import ../../share/sight { Sight }
import ../../src/playing
import ./earlier_ropes { EarlierRopes }
import ./end_game { EndGameButton }
import ./final_scores { FinalScores, Scores }
import ./lobby { Lobby }
import ./payouts { Payouts }
import ./presence { MovedOnNotice, PresenceNotice, StepAwayButton }
import ./rope_in_play { RopeInPlay }
import ./seats { Seats }
import ./spotlight { UndoingInView }
import ./watching { watching }

pub view GameView(code: Text, sight: Sight, is_typing: Bool) {
  live watch = watching(sight)

  <main>
    if sight.phase == :gathering and not @watch.is_behind {
      <LastGameScores sight={sight}/>
      <Lobby code={code} sight={sight}/>
    } else {
      <Seats sight={sight} board={@watch.board}/>
      if @watch.shown is some(shown) {
        <LastRope code={code} sight={sight} shown={shown} watch={@watch} is_typing={is_typing}/>
      } else if sight.is_rope_in_play() {
        <RopeInPlay key={sight.progress.deal} code={code} sight={sight}/>
      }
      if sight.phase == :over and @watch.has_verdict {
        <FinalScores code={code} sight={sight} on.move_on={@watch.catch_up()}/>
      }
      <Footer code={code} sight={sight} watch={@watch}/>
    }
  </main>
  <div class="notices">
    <PresenceNotice code={code} sight={sight}/>
    if @watch.is_behind {
      <MovedOnNotice must_move={sight.must_move_now()} on.catch_up={@watch.catch_up()}/>
    }
  </div>
}

view LastGameScores(sight: Sight) {
  if not sight.last_game.is_empty() {
    <Scores showdowns={sight.last_game}>
      <p class="muted">"These are the last game's final scores."</p>
    </Scores>
  }
}

view LastRope(code: Text, sight: Sight, shown: Showdown, watch: watching, is_typing: Bool) {
  <UndoingInView
    key={sight.last_shown_deal()}
    title={rope_title(sight)}
    shown={shown}
    my_id={sight.my_id}
    starts_at_end={watch.has_verdict}
    is_typing={is_typing}
    on.verdict={watch.reach_verdict()}
  />
  <section class="card stack">
    <Payouts shown={shown} my_id={sight.my_id} is_paid={watch.has_verdict}/>
    if watch.has_verdict and sight.phase == :between_ropes {
      <NextRope code={code} sight={sight} on.move_on={watch.catch_up()}/>
    }
  </section>
}

// Names the last rope that was shown.
fn rope_title(sight: Sight) -> Text {
  if sight.showdowns.is_empty() { return "Rope {sight.last_game.size} of the last game" }
  "Rope {sight.showdowns.size} of {sight.length}"
}

view NextRope(code: Text, sight: Sight, on.move_on) {
  <div class="row centered">
    if sight.am_host() {
      <button
        class="primary"
        on.click={
          on.move_on()
          await Server.playing.start_rope(code, sight.chapter())
        }
      >
        "Start rope {sight.showdowns.size + 1}"
      </button>
      <EndGameButton class="ghost" code={code} sight={sight}/>
    } else {
      <p class="muted">"{sight.host_name()} will start the next rope."</p>
    }
  </div>
}

view Footer(code: Text, sight: Sight, watch: watching) {
  <div class="row">
    // A replay closes when its game goes, even if the lobby is never drawn.
    <EarlierRopes
      key={sight.showdowns.is_empty()}
      showdowns={watch.board.ropes}
      my_id={sight.my_id}
    />
    <div class="row end">
      <button class="ghost small" on.click={lobby.copy_link()}>"Invite to {code}"</button>
      if sight.phase is not :gathering | :over and not sight.am_away() {
        <StepAwayButton code={code}/>

        // The question names the winner, which would spoil a rope that the host is still watching.
        if sight.am_host() and sight.is_rope_in_play() and not watch.is_behind {
          <EndGameButton class="ghost small" code={code} sight={sight}/>
        }
      }
    </div>
  </div>
}
