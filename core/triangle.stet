// The nested right triangles that a square can be split into.

import ./grid { has_reach, is_center, is_side, is_step }
import ./layout { Cells, Point, Square, is_bounded }

type Unit = Int where -1 <= it <= 1

// The eight directions that an edge can have, counterclockwise with y pointing north.
pub table Heading | x: Unit | y: Unit {
  east            | 1       | 0
  northeast       | 1       | 1
  north           | 0       | 1
  northwest       | -1      | 1
  west            | -1      | 0
  southwest       | -1      | -1
  south           | 0       | -1
  southeast       | 1       | -1
}

pub fn Heading.turned(self, eighths: Size) -> Heading { Heading.all[(Int(self) + eighths) % 8] }

pub fn Heading.is_diagonal(self) -> Bool { Int(self) % 2 == 1 }

pub fn step(start: Point, heading: Heading, count: Int) -> Point {
  proved require is_bounded(start.x, start.y) and -(1 << 15) <= count <= 1 << 15

  Point { x: start.x + count * heading.x, y: start.y + count * heading.y }
}

// The right angle is at the apex. Both legs are `size` steps long. The first leaves the apex along
// `heading`, and the second is a quarter turn counterclockwise from it.
pub data Triangle { apex: Point, heading: Heading, size: Cells }

pub fn Triangle.first(self) -> Point {
  proved require @is_bounded()

  step(@apex, @heading, @size)
}

pub fn Triangle.second(self) -> Point {
  proved require @is_bounded()

  step(@apex, @heading.turned(2), @size)
}

// A point is the average of the triangle's corners, each with a weight. These are the weights of
// the first and second corners, out of scale(), and the apex has the rest.
pub spec fn Triangle.first_weight(self, x: Int, y: Int) -> Int {
  (x - @apex.x) * @heading.x + (y - @apex.y) * @heading.y
}

pub spec fn Triangle.second_weight(self, x: Int, y: Int) -> Int {
  (y - @apex.y) * @heading.x - (x - @apex.x) * @heading.y
}

// Says whether a sample is in the triangle or on its edges.
pub spec fn Triangle.covers(self, x: Int, y: Int) -> Bool {
  (first, second) = (@first_weight(x, y), @second_weight(x, y))
  first >= 0 and second >= 0 and first + second <= @scale()
}

pub proof fn a_split_loses_no_sample(triangle: Triangle, x: Int, y: Int) {
  require triangle.can_split(), triangle.is_bounded()
  claim triangle.covers(x, y)
    == (triangle.first_half().covers(x, y) or triangle.second_half().covers(x, y))
  claim 2 * triangle.first_half().double_area() == triangle.double_area()
  claim 2 * triangle.second_half().double_area() == triangle.double_area()
}

pub spec fn Triangle.is_bounded(self) -> Bool { is_bounded(@apex.x, @apex.y) }

// Says that splitting some aligned square leads to this triangle.
pub spec fn Triangle.is_nested(self) -> Bool {
  opaque

  is_step(@size)
    and if @heading.is_diagonal() {
      is_center(@apex.x, @apex.y, @size)
    } else {
      is_side(@apex.x, @apex.y, @size)
    }
}

pub spec fn Triangle.has_corners_in(self, square: Square) -> Bool {
  square.holds(@apex.x, @apex.y)
    and square.holds(@apex.x + @size * @heading.x, @apex.y + @size * @heading.y)
    and square.holds(@apex.x - @size * @heading.y, @apex.y + @size * @heading.x)
}

// Says that this is one of the triangles that a tile can be split into.
pub spec fn Triangle.is_part_of(self, square: Square) -> Bool {
  square.is_tile() and @is_nested() and @has_corners_in(square)
}

pub spec fn Triangle.is_split_in(self, square: Square) -> Bool {
  @is_part_of(square) and @can_split()
}

pub proof fn Triangle.splits_within(self, square: Square) {
  require @is_split_in(square)
  claim @first_half().is_part_of(square) and @second_half().is_part_of(square)
  claim square.holds(@middle().x, @middle().y)

  where_a_middle_is(self)
}

pub proof fn where_a_middle_is(triangle: Triangle) {
  require triangle.is_nested(), triangle.can_split()
  require triangle.is_bounded()

  spec middle = triangle.middle()
  spec reach = triangle.reach()
  claim has_reach(middle.x, middle.y, reach)
  claim if triangle.heading.is_diagonal() {
    is_side(middle.x, middle.y, reach)
  } else {
    is_center(middle.x, middle.y, reach)
  }

  unfold triangle.is_nested()
  grid.the_next_multiples(triangle.apex.x, reach)
  grid.the_next_multiples(triangle.apex.y, reach)
}

pub spec fn Triangle.has_corner(self, point: Point) -> Bool {
  point == @apex
    or (point.x == @apex.x + @size * @heading.x and point.y == @apex.y + @size * @heading.y)
    or (point.x == @apex.x - @size * @heading.y and point.y == @apex.y + @size * @heading.x)
}

pub proof fn Triangle.a_split_adds_one_corner(self, point: Point) {
  require @is_bounded(), @can_split()
  claim if @first_half().has_corner(point) or @second_half().has_corner(point) {
    @has_corner(point) or point == @middle()
  }
}

pub proof fn Triangle.covers_only_its_corners(self, square: Square, point: Point) {
  require @is_part_of(square), not @can_split()
  claim @size == 1 and @covers(point.x, point.y) == @has_corner(point)
}

// Twice the area, which is a whole number.
pub fn Triangle.double_area(self) -> Int {
  @size * @size * if @heading.is_diagonal() { 2 } else { 1 }
}

// Two splits halve a triangle's legs, and the widest tile has 2^15 cells.
pub const most_splits = 30

// The number of splits that led to a triangle.
pub type Depth = Int where 0 <= it <= most_splits

pub proof fn Triangle.a_split_halves_the_area(self) {
  require @can_split(), @is_bounded()
  claim 2 * @first_half().double_area() == @double_area()
    and 2 * @second_half().double_area() == @double_area()
  claim @double_area() >= 2
}

// Only half of a single cell has no sample in the middle of its hypotenuse.
pub fn Triangle.can_split(self) -> Bool { @heading.is_diagonal() or @size % 2 == 0 }

// Gets smaller with each split.
pub spec fn Triangle.splits_left(self) -> Int {
  2 * @size + if @heading.is_diagonal() { 1 } else { 0 }
}

// The number of steps from the apex to the middle of the hypotenuse.
pub fn Triangle.reach(self) -> Cells {
  require @can_split()

  if @heading.is_diagonal() { @size } else { @size / 2 }
}

// The middle of the hypotenuse, where a split adds its vertex.
pub fn Triangle.middle(self) -> Point {
  require @can_split()
  proved require @is_bounded()

  step(@apex, @heading.turned(1), @reach())
}

// The half that has this triangle's first corner. Its corners are (middle, apex, first).
pub fn Triangle.first_half(self) -> Triangle {
  require @can_split()
  proved require @is_bounded()

  Triangle { apex: @middle(), heading: @heading.turned(5), size: @reach() }
}

// The half that has this triangle's second corner. Its corners are (middle, second, apex).
pub fn Triangle.second_half(self) -> Triangle {
  require @can_split()
  proved require @is_bounded()

  Triangle { apex: @middle(), heading: @heading.turned(3), size: @reach() }
}

// Returns the halves in the order of a Sierpinski curve, which runs from one end of each hypotenuse
// to the other.
pub fn Triangle.halves_along_curve(self) -> (Triangle, Triangle) {
  require @can_split()
  proved require @is_bounded()

  if @heading.is_diagonal() {
    (@second_half(), @first_half())
  } else {
    (@first_half(), @second_half())
  }
}

// The weights of the first and second corners for a probe, which is in quarters of a cell.
pub spec fn Triangle.weights_of(self, probe: Point) -> (Int, Int) {
  (x, y) = (probe.x - 4 * @apex.x, probe.y - 4 * @apex.y)
  (x * @heading.x + y * @heading.y, y * @heading.x - x * @heading.y)
}

pub spec fn Triangle.has_probe(self, probe: Point) -> Bool {
  (first, second) = @weights_of(probe)
  first >= 0 and second >= 0 and first + second <= 4 * @scale()
}

// Says whether a probe is on the apex's side of the hypotenuse.
pub fn Triangle.is_within_hypotenuse(self, probe: Point) -> Bool {
  proved require @is_bounded() and is_bounded(probe.x / 4, probe.y / 4)

  is_ahead(@first(), @heading.turned(5), probe)
}

// Says whether a probe in this triangle is in the half that the curve visits first.
pub fn Triangle.is_in_earlier_half(self, probe: Point) -> Bool {
  proved require @is_bounded() and is_bounded(probe.x / 4, probe.y / 4)

  is_ahead(@apex, @heading.turned(if @heading.is_diagonal() { 3 } else { 7 }), probe)
}

pub proof fn Triangle.a_probe_is_in_its_half(self, probe: Point) {
  require @is_bounded(), @can_split(), is_bounded(probe.x / 4, probe.y / 4), @has_probe(probe)

  spec halves = @halves_along_curve()
  claim if @is_in_earlier_half(probe) {
    halves.0.has_probe(probe)
  } else {
    halves.1.has_probe(probe)
  }
}

inline fn is_ahead(start: Point, heading: Heading, probe: Point) -> Bool {
  (probe.x - 4 * start.x) * heading.x + (probe.y - 4 * start.y) * heading.y >= 0
}

// A plane rises by per_column / scale with each step in x, and by per_row / scale with each in y.
pub data Tilt { per_column: Int, per_row: Int, scale: Int }

// Returns the tilt of the plane that has these heights at the triangle's corners.
pub fn Triangle.tilt(self, at_apex: i32, at_first: i32, at_second: i32) -> Tilt {
  first_rise = Int(at_first) - at_apex
  second_rise = Int(at_second) - at_apex
  Tilt {
    per_column: first_rise * @heading.x - second_rise * @heading.y,
    per_row: first_rise * @heading.y + second_rise * @heading.x,
    scale: @scale(),
  }
}

// Multiplying by this makes the triangle's height at every sample a whole number.
pub fn Triangle.scale(self) -> Int {
  if @heading.is_diagonal() { 2 * @size } else { @size }
}

// Returns the two triangles that make up a square. Diagonals alternate like the squares of a
// chessboard, which is also the pattern that splitting a larger square leaves.
pub fn halves_of(square: Square) -> [Triangle; 2] {
  proved require is_bounded(square.x, square.y)
  claim every point: Point {
    square.has(point) == (result[0].covers(point.x, point.y) or result[1].covers(point.x, point.y))
  }

  claim if square.is_tile() {
    result[0].is_part_of(square) and result[1].is_part_of(square)
  }

  Square { x, y, cells } = square
  proof if square.is_tile() {
    grid.the_bits_of_a_step(x, y, cells)
    grid.the_next_multiples(x, cells)
    grid.the_next_multiples(y, cells)
  }

  if ((x ^ y) & cells) == 0 {
    [
      Triangle { apex: Point { x: x + cells, y }, heading: :north, size: cells },
      Triangle { apex: Point { x, y: y + cells }, heading: :south, size: cells },
    ]
  } else {
    [
      Triangle { apex: Point { x, y }, heading: :east, size: cells },
      Triangle { apex: Point { x: x + cells, y: y + cells }, heading: :west, size: cells },
    ]
  }
}

// Returns the two triangles that share the hypotenuse whose middle is `point`, which is `reach`
// steps from all of their corners. On a tile's border, one of them lies outside the tile.
pub fn split_at(point: Point, reach: Cells) -> [Triangle; 2] {
  proved require is_bounded(point.x, point.y) and is_bounded(point.x - reach, point.y - reach)
  proved require is_step(2 * reach)

  if (point.x & point.y & reach) != 0 {
    return halves_of(Square { x: point.x - reach, y: point.y - reach, cells: 2 * reach })
  }

  to_apex: Heading = if (point.x & reach) != 0 { :north } else { :east }
  [
    Triangle { apex: step(point, to_apex, reach), heading: to_apex.turned(3), size: reach },
    Triangle { apex: step(point, to_apex, -reach), heading: to_apex.turned(7), size: reach },
  ]
}

// Returns each of those two triangles if it's in the tile.
pub inline fn triangles_in_tile(square: Square, point: Point, reach: Cells) -> [Triangle?; 2] {
  proved require square.is_tile() and square.holds(point.x, point.y)
  proved require has_reach(point.x, point.y, reach) and reach < square.cells
  claim every side in result {
    if side is some(triangle) { triangle.has_corners_in(square) }
  }

  claim every split: Triangle {
    if split.is_split_in(square) and split.middle() == point {
      result[0] == split or result[1] == split
    }
  } by {
    split_at_misses_none(split, square, reach)
  }

  proof split_at_stays_in_the_tile(point, square, reach)
  [first, second] = split_at(point, reach)
  [
    if square.has(first.apex) { first } else { none },
    if square.has(second.apex) { second } else { none },
  ]
}

pub proof fn split_at_misses_none(triangle: Triangle, square: Square, reach: Cells) {
  require triangle.is_split_in(square), has_reach(triangle.middle().x, triangle.middle().y, reach)
  claim triangle.reach() == reach
  claim triangle == split_at(triangle.middle(), reach)[0]
    or triangle == split_at(triangle.middle(), reach)[1]

  middle = triangle.middle()
  where_a_middle_is(triangle)
  grid.a_point_has_one_reach(middle.x, middle.y, reach, triangle.reach())
  grid.the_bits_of_a_step(middle.x, middle.y, reach)
  grid.the_bit_of_a_step(middle.x, reach)
  if not triangle.heading.is_diagonal() {
    grid.the_next_multiples(triangle.apex.x, 2 * reach)
    grid.the_next_multiples(triangle.apex.y, 2 * reach)
    grid.the_bits_of_a_step(middle.x - reach, middle.y - reach, 2 * reach)
  }
}

proof fn split_at_stays_in_the_tile(point: Point, square: Square, reach: Cells) {
  require square.is_tile(), square.holds(point.x, point.y)
  require has_reach(point.x, point.y, reach), reach < square.cells
  claim every triangle in split_at(point, reach) {
    if square.holds(triangle.apex.x, triangle.apex.y) { triangle.has_corners_in(square) }
  }

  layout.there_is_room(square, point.x, point.y, reach)
  grid.the_bits_of_a_step(point.x, point.y, reach)
  grid.the_bit_of_a_step(point.x, reach)
}

// A tile's corners are the only samples that aren't the middle of some split.
pub proof fn a_middle_is_no_corner(triangle: Triangle, square: Square) {
  require triangle.is_split_in(square)

  spec middle = triangle.middle()
  claim square.holds(middle.x, middle.y) and triangle.reach() < square.cells
  claim not grid.is_on_grid(middle.x, middle.y, square.cells)

  where_a_middle_is(triangle)

  grid.off_coarser_grids(middle.x, middle.y, triangle.reach(), square.cells)
}
