// The rope on the stage, and the pieces that go along it.
import icons { Icon }
import ../../share/cards { Color, Direction }
import ./loop_art { LoopArt }
import ./numbered { Numbered }

// The loops shrink to fit `count` of them on one line, and wrap only if the screen is too narrow.
// A bend then leads from the end of each line to the start of the next.
pub view Rope(count: Int, children: view()) {
  <div class="rope-box">
    <div
      class="rope"
      class.crowded={count > 10}
      role="group"
      aria-label="The rope"
      style.--count={max(count, 1)}
    >
      <div class="bends">
        for line in 1..count key line { <div class="bend"></div> }
      </div>
      <div class="tail"></div>
      children()
      <div class="tail last"></div>
    </div>
  </div>
}

// One loop, with its owner and their seat's number under it. The children are what's been said
// about it.
pub view LoopOnRope(
  color: Color,
  direction: Direction?,
  owner: Str,
  seat: Int,
  children: view(),
  ...figure,
) {
  <figure class="loop" ...>
    <div class="said">children()</div>
    <div class="drawing"><LoopArt color={color} direction={direction}/></div>
    <figcaption>
      <b>"{color.name} {direction?.name else "?"}"</b>
      <Numbered number={seat}><span>{owner}</span></Numbered>
    </figcaption>
  </figure>
}

pub view Said(direction: Direction?, is_bluff: Bool = false) {
  if direction is some(said) {
    <span class="bubble" class.bluff={is_bluff}>
      if is_bluff { "Bluff!" } else { "“{said.name}”" }
    </span>
  }
}

// A place where a loop could be tied.
pub view Gap(...button) {
  <div class="gap">
    <button class="plain" ...><Icon name={icons.plus}/></button>
  </div>
}
