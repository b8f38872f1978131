// How far the samples under a triangle are from the plane through its corners.

import ./layout { Point, Square }
import ./triangle { Heading, Tilt, Triangle }

// The columns from low to high, inclusive.
type Span { low: Int, high: Int }

// Returns the greatest vertical distance from the triangle to a sample in it or on its edges.
//
// Looking only at the middle of the hypotenuse would be quicker, but then small errors could add up
// over the levels. The answer is exact, as it's a number of at most 50 bits over a power of two.
pub fn deviation(square: Square, heights: [i32], triangle: Triangle) -> F64 {
  F64(scaled_deviation(square, heights, triangle)) / F64(triangle.scale())
}

simd fn scaled_deviation(square: Square, heights: [i32], triangle: Triangle) -> Int {
  apex = triangle.apex
  first = triangle.first()
  second = triangle.second()
  base = heights[square.index_of(apex)]
  Tilt { per_column, per_row, scale } =
    triangle.tilt(base, heights[square.index_of(first)], heights[square.index_of(second)])

  var worst = 0
  for y in min(apex.y, min(first.y, second.y))..max(apex.y, max(first.y, second.y)) + 1 {
    span = span_in_row(triangle, y)
    start = square.index_of(Point { x: span.low, y })
    plane = base * scale + (span.low - apex.x) * per_column + (y - apex.y) * per_row
    row = heights[start..start + span.high - span.low + 1]
    worst = max(worst, deviation_in_row(row, scale, plane, per_column))
  }

  worst
}

fn deviation_in_row(row: [i32], scale: Int, plane: Int, per_column: Int) -> Int {
  // With these limits nothing below can overflow, so the loop needs no guards.
  require row.size <= 1 << 16, 0 < scale <= 1 << 16
  require -(1 << 52) < plane < 1 << 52, -(1 << 34) < per_column < 1 << 34

  var worst = 0
  for i, height in row {
    worst = max(worst, (height * scale - plane - i * per_column).abs())
  }

  worst
}

// Returns the part of a row that the triangle covers. The row has to cross the triangle.
fn span_in_row(triangle: Triangle, y: Int) -> Span {
  apex = triangle.apex
  first = triangle.first()
  second = triangle.second()
  Span { low: min(apex.x, min(first.x, second.x)), high: max(apex.x, max(first.x, second.x)) }
    .inside_edge(apex, triangle.heading, y)
    .inside_edge(apex, triangle.heading.turned(2), y)
    .inside_edge(first, triangle.heading.turned(5), y)
}

// Keeps the part of row y that's on the `inward` side of an edge through `corner`.
fn Span.inside_edge(self, corner: Point, inward: Heading, y: Int) -> Span {
  shift = (y - corner.y) * inward.y
  match inward.x {
    1 => Span { low: max(@low, corner.x - shift), high: @high }
    -1 => Span { low: @low, high: min(@high, corner.x + shift) }
    else => self
  }
}
