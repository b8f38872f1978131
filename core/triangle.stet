// The nested right triangles that a square can be split into.

import ./layout { Cells, Point, Square }

type Unit = Int where -1 <= it <= 1

// The eight directions that an edge can have, counterclockwise with y pointing north.
pub table Heading | x: Unit | y: Unit {
  east            | 1       | 0
  northeast       | 1       | 1
  north           | 0       | 1
  northwest       | -1      | 1
  west            | -1      | 0
  southwest       | -1      | -1
  south           | 0       | -1
  southeast       | 1       | -1
}

pub fn Heading.turned(self, eighths: Size) -> Heading { Heading.all[(Int(self) + eighths) % 8] }

pub fn Heading.is_diagonal(self) -> Bool { Int(self) % 2 == 1 }

pub fn step(start: Point, heading: Heading, count: Int) -> Point {
  Point { x: start.x + count * heading.x, y: start.y + count * heading.y }
}

// The right angle is at the apex. Both legs are `size` steps long. The first leaves the apex along
// `heading`, and the second is a quarter turn counterclockwise from it.
pub data Triangle { apex: Point, heading: Heading, size: Cells }

pub fn Triangle.first(self) -> Point { step(@apex, @heading, @size) }

pub fn Triangle.second(self) -> Point { step(@apex, @heading.turned(2), @size) }

// Twice the area, which is a whole number.
pub fn Triangle.double_area(self) -> Int {
  @size * @size * if @heading.is_diagonal() { 2 } else { 1 }
}

// Only half of a single cell has no sample in the middle of its hypotenuse.
pub fn Triangle.can_split(self) -> Bool { @heading.is_diagonal() or @size % 2 == 0 }

// The number of steps from the apex to the middle of the hypotenuse.
fn Triangle.reach(self) -> Cells {
  require @can_split()

  if @heading.is_diagonal() { @size } else { @size / 2 }
}

// The middle of the hypotenuse, where a split adds its vertex.
pub fn Triangle.middle(self) -> Point {
  require @can_split()

  step(@apex, @heading.turned(1), @reach())
}

// The half that has this triangle's first corner. Its corners are (middle, apex, first).
pub fn Triangle.first_half(self) -> Triangle {
  require @can_split()

  Triangle { apex: @middle(), heading: @heading.turned(5), size: @reach() }
}

// The half that has this triangle's second corner. Its corners are (middle, second, apex).
pub fn Triangle.second_half(self) -> Triangle {
  require @can_split()

  Triangle { apex: @middle(), heading: @heading.turned(3), size: @reach() }
}

// Returns the two triangles that make up a square. Diagonals alternate like the squares of a
// chessboard, which is also the pattern that splitting a larger square leaves.
pub fn halves_of(square: Square) -> [Triangle; 2] {
  Square { x, y, cells } = square
  if ((x ^ y) & cells) == 0 {
    [
      Triangle { apex: Point { x: x + cells, y }, heading: :north, size: cells },
      Triangle { apex: Point { x, y: y + cells }, heading: :south, size: cells },
    ]
  } else {
    [
      Triangle { apex: Point { x, y }, heading: :east, size: cells },
      Triangle { apex: Point { x: x + cells, y: y + cells }, heading: :west, size: cells },
    ]
  }
}

// Returns the two triangles that share the hypotenuse whose middle is `point`, which is `reach`
// steps from all of their corners. On a tile's border, one of them lies outside the tile.
pub fn split_at(point: Point, reach: Cells) -> [Triangle; 2] {
  if (point.x & point.y & reach) != 0 {
    return halves_of(Square { x: point.x - reach, y: point.y - reach, cells: 2 * reach })
  }

  across: Heading = if (point.x & reach) != 0 { :north } else { :east }
  [
    Triangle { apex: step(point, across, reach), heading: across.turned(3), size: reach },
    Triangle { apex: step(point, across, -reach), heading: across.turned(7), size: reach },
  ]
}
