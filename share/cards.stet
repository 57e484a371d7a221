// The cards. Each shows a loop, which has a color and faces one way.

pub type Color = red | gold | blue
pub type Direction = left | right

pub data Card { color: Color, direction: Direction }

pub table Direction.opposite(self) -> Direction {
  :left  => :right
  :right => :left
}

// Whether these two would undo each other if they were neighbors.
pub fn cancels(a: Card, b: Card) -> Bool { a.color == b.color and a.direction != b.direction }
