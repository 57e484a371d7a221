// A player's hand, and the controls for their turn.
import ../../share/cards { Direction }
import ../../share/house_rules { loops_to_pull }
import ../../share/showdown { Patter }
import ../../share/sight { Sight, Tying }
import ../../share/words { Words }
import ../../src/playing
import ./loop_art { LoopArt }

pub view TurnPanel(code: Text, sight: Sight, may_tie: Bool, edit picked: Int?, gap: Int?) {
  var said: Direction? = none
  live card = sight.hand.get(@picked else -1)

  action tie(words: Words) {
    skip if running

    (some(chosen), some(place)) = (@card, gap) else return
    tying = Tying { card: chosen, gap: place, patter: Patter { direction: @said, words } }
    await Server.playing.tie(code, sight.progress, tying)
    (@picked, @said) = (none, none)
  }

  <section class="card turn">
    <p class="prompt" role="status">{prompt(sight, may_tie, @card is not none, gap is not none)}</p>
    <Hand sight={sight} picked={edit @picked}/>
    <form key={sight.progress.loops} on.submit={tie(form)}>
      if may_tie {
        <PatterPicker said={edit @said}/>
        <div class="words">
          <input
            name="words"
            aria-label="Your patter"
            placeholder="Add some patter"
            maxlength="80"
            autocomplete="off"
            data-never-store=""
          />
        </div>
        <button class="primary" disabled={@card is none or gap is none}>"Tie the loop"</button>
      }
      if sight.is_my_turn() and sight.rope.size >= loops_to_pull {
        <button
          type="button"
          class="pull"
          on.click={await Server.playing.pull(code, sight.progress)}
        >
          "Pull the rope"
        </button>
      }
    </form>
  </section>
}

fn prompt(sight: Sight, may_tie: Bool, has_card: Bool, has_place: Bool) -> Text {
  if not sight.is_my_turn() { return "Your hand, which only you can see." }
  if not may_tie { return "You can't tie any more. It's time to pull." }
  if has_card and has_place { return "Say which way it faces. It needn't be true." }
  if has_card { return "Now choose a + on the rope." }

  missing = loops_to_pull - sight.rope.size
  if missing <= 0 { return "Pick a card, or pull the rope." }
  "Pick a card. The rope needs {missing.with_noun("more loop", "more loops")} before anyone can pull."
}

view Hand(sight: Sight, edit picked: Int?) {
  <div class="hand" role="group" aria-label="Your hand">
    for at, card in sight.hand key at {
      <button class="plain playing-card" aria-pressed={@picked == at} on.click={@picked = at}>
        <span class="face"><LoopArt color={card.color} direction={card.direction}/></span>
        "{card.color.name} {card.direction.name}"
      </button>
    }
  </div>
}

view PatterPicker(edit said: Direction?) {
  <div class="segmented" role="group" aria-label="What you say">
    for direction in Direction.all {
      <button type="button" aria-pressed={@said == direction} on.click={@said = direction}>
        "Say “{direction.name}”"
      </button>
    }
    <button type="button" aria-pressed={@said is none} on.click={@said = none}>"Don't say"</button>
  </div>
}
