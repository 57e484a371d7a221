// What one person has watched of a table's last rope. The server pays at once, but the page holds
// the result back until they've seen the rope come undone, and stays at that rope until they've had
// time to read it. One that was shown before they arrived isn't acted out.
import tab
import ../../share/showdown { Showdown }
import ../../share/sight { Sight }
import ./scoreboard { AsOf, Scoreboard }

const time_to_read_the_verdict = 5s

type Stage = undoing | reading_the_verdict | finished

pub helper watching(sight: Sight) {
  // Each stage is kept as the last deal to have reached it, so that a new showdown starts over.
  var verdict_deal = sight.last_shown_deal()
  var finished_deal = sight.last_shown_deal()

  live stage: Stage = if @verdict_deal != sight.last_shown_deal() {
    :undoing
  } else if @finished_deal != sight.last_shown_deal() {
    :reading_the_verdict
  } else {
    :finished
  }

  pub live has_verdict = @stage != :undoing

  // Whether the table has moved on from the rope that they're watching.
  pub live is_behind = @stage != :finished and not sight.is_at_showdown()

  // The rope to have on the screen, if it's one that has been shown.
  pub live shown: Showdown? = if @is_behind or sight.is_at_showdown() {
    sight.latest_ropes().last()
  } else {
    none
  }

  pub live board = Scoreboard(sight, results_as_of(sight, @has_verdict, @is_behind))

  pub fn reach_verdict() { @verdict_deal = sight.last_shown_deal() }

  pub fn catch_up() {
    reach_verdict()
    @finished_deal = @verdict_deal
  }

  task linger {
    run while tab.visible and @stage == :reading_the_verdict

    await sleep(time_to_read_the_verdict)
    catch_up()
  }
}

fn results_as_of(sight: Sight, has_verdict: Bool, is_behind: Bool) -> AsOf {
  if not has_verdict { return :before_last_verdict }

  // A chip that was given for a dropped rope isn't in the scores, so it isn't on the seats either.
  ended_during_a_rope = sight.phase == :over and not sight.is_at_showdown()
  if is_behind or ended_during_a_rope { :last_verdict } else { :now }
}
