// A rope from its deal until the last bet is locked.
import ../../share/cards { Card }
import ../../share/house_rules { max_loops }
import ../../share/sight { SeenLoop, Sight }
import ./bet_panel { BetPanel }
import ./rope_view { Gap, LoopOnRope, Rope, Said }
import ./turn_panel { TurnPanel }

pub view RopeInPlay(code: Text, sight: Sight) {
  var picked: Int? = none  // a position in the hand
  var chosen_gap: Int? = none
  live card = sight.hand.get(@picked else -1)
  live may_tie = sight.is_my_turn() and sight.rope.size < max_loops and not sight.hand.is_empty()

  // A place means something else once the rope has changed. An empty rope has only one.
  task forget_gap {
    restart on sight.progress

    @chosen_gap = if sight.rope.is_empty() { 0 } else { none }
  }

  <section class="stage stack">
    <hgroup>
      <p class="eyebrow">"Rope {sight.showdowns.size + 1} of {sight.length}"</p>
      <h1 aria-live="polite">{headline(sight)}</h1>
    </hgroup>
    <Rope count={sight.rope.size + (if @may_tie { 1 } else { 0 })}>
      for at, tied in sight.rope {
        if @may_tie {
          <Place sight={sight} gap={at} card={@card} chosen={edit @chosen_gap}/>
        }
        <TiedLoop sight={sight} tied={tied}/>
      }
      if @may_tie {
        <Place sight={sight} gap={sight.rope.size} card={@card} chosen={edit @chosen_gap}/>
      }
    </Rope>
    <LatestWords sight={sight}/>
  </section>
  if sight.phase is :tying(_) {
    <TurnPanel
      code={code}
      sight={sight}
      may_tie={@may_tie}
      picked={edit @picked}
      gap={@chosen_gap}
    />
  } else {
    <BetPanel code={code} sight={sight}/>
  }
}

fn headline(sight: Sight) -> Text {
  match sight.phase {
    :tying(_) if sight.is_my_turn() => "Your turn"
    :tying(turn_id) => "{sight.name_of(turn_id)}'s turn"
    :betting(puller_id) => "{sight.name_or_you(puller_id)} pulled. Knot or nothing?"
    else => ""
  }
}

view TiedLoop(sight: Sight, tied: SeenLoop) {
  <LoopOnRope
    color={tied.color}
    direction={tied.direction}
    owner={sight.name_or_you(tied.player_id)}
    seat={sight.number_of(tied.player_id)}
    data-tip={if not tied.patter.words.is_blank() { "“{tied.patter.words}”" }}
  >
    <Said direction={tied.patter.direction}/>
  </LoopOnRope>
}

// Once a place and a card have both been chosen, the card is shown there.
view Place(sight: Sight, gap: Int, card: Card?, edit chosen: Int?) {
  if @chosen == gap and card is some(it) {
    <LoopOnRope
      class="preview"
      color={it.color}
      direction={it.direction}
      owner="New"
      seat={sight.number_of(sight.my_id)}
    >
      ""
    </LoopOnRope>
  } else {
    <Gap
      aria-label={place_name(sight, gap)}
      aria-pressed={@chosen == gap}
      on.click={@chosen = gap}
    />
  }
}

fn place_name(sight: Sight, gap: Int) -> Text {
  if gap == 0 { return "At the start" }
  if gap == sight.rope.size { "At the end" } else { "Between loops {gap} and {gap + 1}" }
}

view LatestWords(sight: Sight) {
  <p class="latest" aria-live="polite">
    if sight.rope.max_by(tied => tied.number) is some(latest) {
      "{sight.name_or_you(latest.player_id)} tied a {latest.color.name} loop"
      if latest.patter.words.is_blank() { "." } else { ": " <q>{latest.patter.words}</q> }
    } else {
      "The rope is bare."
    }
  </p>
}
