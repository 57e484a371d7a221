// The drawing of one loop, which cards and the rope share.
import ../../share/cards { Color, Direction }

// A loop leans and points the way that it faces. If that's hidden, it stands upright, with a clasp
// over the place where it crosses itself.
pub view LoopArt(color: Color, direction: Direction?) {
  <svg class="art {color.name}" viewBox="0 0 80 84" preserveAspectRatio="none" aria-hidden="true">
    if direction is some(facing) {
      <g class="facing-{facing.name}">
        <Strand path="M30 8 C19 9 9 19 11 35 C14 60 44 72 72 72"/>
        <Strand path="M8 72 C36 72 58 58 55 32 C53 16 41 7 30 8"/>
        <path class="arrow" d="M43 34 H24 M31 26 L23 34 L31 42"/>
      </g>
    } else {
      <Strand path="M40 8 C30 8 18 16 18 34 C18 60 44 72 72 72"/>
      <Strand path="M8 72 C36 72 62 60 62 34 C62 16 50 8 40 8"/>
      <circle class="clasp" cx="40" cy="66" r="9"/>
      <text x="40" y="43" text-anchor="middle">"?"</text>
    }
    <path class="ends" d="M0 72 H8.5 M71.5 72 H80"/>
  </svg>
}

view Strand(path: Literal) {
  <path class="shadow" d={path}/>
  <path class="strand" d={path}/>
  <path class="twist" d={path}/>
}
