// Acts out a pulled rope, one canceling pair at a time.
import icons { Icon }
import tab
import ../../share/rope { Step }
import ../../share/showdown { Showdown }
import ./rope_view { LoopOnRope, Rope, Said }

const time_to_read_the_rope = 3s
const time_per_step = 1.6s

// Beat 0 shows the directions, each later beat picks out a pair, and the last gives the verdict.
// `on.verdict` is called whenever that's reached, and `on.again` when it's started over. It pauses
// while it's held, or the tab is hidden.
pub view Undoing(
  title: Str,
  shown: Showdown,
  my_id: Str,
  starts_at_end: Bool,
  is_held: Bool = false,
  on.again,
  on.verdict,
) {
  live steps = rope.steps(shown.cards())
  live last_beat = @steps.size + 1
  var beat: Int = if starts_at_end { @last_beat } else { 0 }
  var is_playing = true

  fn show(next: Int, keeps_playing: Bool) {
    (@beat, @is_playing) = (next, keeps_playing)
    if next == @last_beat { on.verdict() }
  }

  task advance {
    run while tab.visible and not is_held and @is_playing and @beat < @last_beat
    restart on @beat

    await sleep(if @beat == 0 { time_to_read_the_rope } else { time_per_step })
    show(@beat + 1, true)
  }

  <section
    class="stage stack undoing"
    class.is-clean={@beat == @last_beat and shown.outcome == :clean}
  >
    <hgroup>
      <p class="eyebrow">{title}</p>
      <h1 aria-live="polite">{narration(shown, @steps, @beat)}</h1>
    </hgroup>
    <Rope count={shown.rope.size}>
      for at, tied in shown.rope key at {
        undone_at = beat_of(@steps, at)
        is_gone = undone_at is some(it) and it < @beat
        <LoopOnRope
          color={tied.card.color}
          direction={tied.card.direction}
          owner={shown.name_or_you(tied.player_id, my_id)}
          seat={shown.number_of(tied.player_id)}
          class.canceling={undone_at == @beat}
          class.gone={is_gone}
          class.stuck={undone_at is none and @beat == @last_beat}
          aria-hidden={is_gone}
        >
          <Said direction={tied.patter.direction} is_bluff={tied.is_bluff()}/>
        </LoopOnRope>
      }
    </Rope>
    <div class="controls">
      <button
        class="ghost icon"
        aria-label="Step back"
        disabled={@beat == 0}
        on.click={show(@beat - 1, false)}
      >
        <Icon name={icons.chevron_left}/>
      </button>
      if @beat == @last_beat {
        <button
          class="ghost"
          on.click={
            show(0, true)
            on.again()
          }
        >
          "Watch again"
        </button>
      } else {
        <button class="ghost" on.click={show(@last_beat, false)}>"Skip to the end"</button>
      }
      <button
        class="ghost icon"
        aria-label="Step forward"
        disabled={@beat == @last_beat}
        on.click={show(@beat + 1, false)}
      >
        <Icon name={icons.chevron_right}/>
      </button>
    </div>
  </section>
}

// The beat in which the loop at this place is undone, or none if it's part of the knot.
fn beat_of(steps: [Step], at: Int) -> Int? {
  index = try steps.find_where(step => step.first == at or step.second == at)
  index + 1
}

fn narration(shown: Showdown, steps: [Step], beat: Int) -> Text {
  if beat == 0 { return "Every bet is locked. Behold!" }
  if steps.get(beat - 1) is some(step) {
    return "Two {shown.rope[step.first].card.color.name} loops cancel…"
  }

  left = shown.rope.size - 2 * steps.size
  match shown.outcome {
    :clean => "Nothing! The rope comes clean."
    :knot => "A knot! {left.with_noun("loop is", "loops are")} left."
  }
}
