// A table as a player sees it: the lobby, a rope in play, the last rope that was shown, or the
// scores.
import tab
import ../../share/sight { Sight }
import ../../src/playing
import ./earlier_ropes { EarlierRopes }
import ./end_game { EndGameButton }
import ./final_scores { FinalScores, Scores }
import ./lobby { Lobby }
import ./payouts { Payouts }
import ./presence { MovedOnNotice, PresenceNotice, StepAwayButton }
import ./rope_in_play { RopeInPlay }
import ./seats { Seats }
import ./spotlight { UndoingInView }

const time_to_read_the_verdict = 5s

// The server pays at once, but the page holds the result back until this person has watched the
// rope come undone, and stays at that rope until they've had time to read it. One that was shown
// before they arrived isn't acted out.
pub view GameView(code: Text, sight: Sight, is_typing: Bool) {
  live deal = sight.last_shown_deal()
  var watched_deal = @deal   // the last whose verdict they've reached
  var finished_deal = @deal  // the last that they're ready to move on from
  live is_in_suspense = @watched_deal != @deal
  live is_behind = @finished_deal != @deal and not sight.is_at_showdown()

  // A chip that was given for a dropped rope isn't in the scores, so it isn't on the seats either.
  live is_cut_short = sight.phase == :over and not sight.is_at_showdown()
  live paid = if @is_behind or @is_cut_short { sight.after_last_payout() } else { sight }
  live known = if @is_in_suspense { sight.before_last_payout() } else { @paid }

  fn catch_up() { (@watched_deal, @finished_deal) = (@deal, @deal) }

  task linger {
    run while tab.visible and not @is_in_suspense and @finished_deal != @deal

    await sleep(time_to_read_the_verdict)
    catch_up()
  }

  <main>
    if sight.phase == :gathering and not @is_behind {
      if not sight.last_game.is_empty() {
        <Scores showdowns={sight.last_game}>
          <p class="muted">"These are the last game's final scores."</p>
        </Scores>
      }
      <Lobby code={code} sight={sight}/>
    } else {
      <Seats sight={@known} numbered_as={@paid}/>
      if (@is_behind or sight.is_at_showdown()) and @paid.showdowns.last() is some(shown) {
        <UndoingInView
          key={@deal}
          title={rope_title(sight)}
          shown={shown}
          my_id={sight.my_id}
          starts_at_end={not @is_in_suspense}
          is_typing={is_typing}
          on.verdict={@watched_deal = @deal}
        />
        <section class="card stack">
          <Payouts shown={shown} my_id={sight.my_id} is_paid={not @is_in_suspense}/>
          if not @is_in_suspense and sight.phase == :between_ropes {
            <NextRope code={code} sight={sight} on.move_on={catch_up()}/>
          }
        </section>
      } else if sight.is_rope_in_play() {
        <RopeInPlay key={sight.progress.deal} code={code} sight={sight}/>
      }
      if sight.phase == :over and not @is_in_suspense {
        <FinalScores code={code} sight={sight} on.move_on={catch_up()}/>
      }
      <div class="row">
        // A replay closes when its game goes, even if the lobby is never drawn.
        <EarlierRopes
          key={sight.showdowns.is_empty()}
          showdowns={@known.showdowns}
          my_id={sight.my_id}
        />
        <div class="row end">
          <button class="ghost small" on.click={lobby.copy_link()}>"Invite to {code}"</button>
          if sight.phase is not :gathering | :over and not sight.am_away() {
            <StepAwayButton code={code}/>

            // The question names the winner, which would spoil a rope that the host is still
            // watching.
            if sight.am_host() and sight.is_rope_in_play() and not @is_behind {
              <EndGameButton class="ghost small" code={code} sight={sight}/>
            }
          }
        </div>
      </div>
    }
  </main>
  <div class="notices">
    <PresenceNotice code={code} sight={sight}/>
    if @is_behind {
      <MovedOnNotice is_my_move={sight.is_my_move()} on.catch_up={catch_up()}/>
    }
  </div>
}

// Names the last rope that was shown.
fn rope_title(sight: Sight) -> Text {
  if sight.showdowns.is_empty() { return "Rope {sight.last_game.size} of the last game" }
  "Rope {sight.showdowns.size} of {sight.length}"
}

view NextRope(code: Text, sight: Sight, on.move_on) {
  <div class="row centered">
    if sight.am_host() {
      <button
        class="primary"
        on.click={
          on.move_on()
          await Server.playing.start_rope(code, sight.chapter())
        }
      >
        "Start rope {sight.showdowns.size + 1}"
      </button>
      <EndGameButton class="ghost" code={code} sight={sight}/>
    } else {
      <p class="muted">"{sight.host_name()} will start the next rope."</p>
    }
  </div>
}
