// How far the samples under a triangle are from the plane through its corners.

import ./layout { Point, Square }
import ./triangle { Heading, Tilt, Triangle }

// The columns from low to high, inclusive.
type Span { low: Int, high: Int }

// Returns the greatest vertical distance from the triangle to a sample in it or on its edges.
//
// Looking only at the middle of the hypotenuse would be quicker, but then small errors could add up
// over the levels. The answer is exact, as it's a number of at most 50 bits over a power of two.
pub fn deviation(square: Square, heights: [i32], triangle: Triangle) -> F64 {
  F64(scaled_deviation(square, heights, triangle)) / F64(triangle.scale())
}

spec fn height_at(square: Square, heights: [i32], x: Int, y: Int) -> Int {
  at = (y - square.y) * (square.cells + 1) + (x - square.x)
  if 0 <= at < heights.size { heights[at] } else { 0 }
}

// The vertical distance from a sample to the triangle's plane, times the triangle's scale.
spec fn scaled_gap(square: Square, heights: [i32], triangle: Triangle, x: Int, y: Int) -> Int {
  Triangle { apex, heading, size } = triangle
  at_apex = height_at(square, heights, apex.x, apex.y)
  at_first = height_at(square, heights, apex.x + size * heading.x, apex.y + size * heading.y)
  at_second = height_at(square, heights, apex.x - size * heading.y, apex.y + size * heading.x)
  plane = triangle.scale() * at_apex
    + triangle.first_weight(x, y) * (at_first - at_apex)
    + triangle.second_weight(x, y) * (at_second - at_apex)
  gap = height_at(square, heights, x, y) * triangle.scale() - plane
  max(gap, -gap)
}

simd fn scaled_deviation(square: Square, heights: [i32], triangle: Triangle) -> Int {
  claim every point: Point {
    if triangle.covers(point.x, point.y) {
      scaled_gap(square, heights, triangle, point.x, point.y) <= result
    }
  }

  apex = triangle.apex
  first = triangle.first()
  second = triangle.second()
  base = heights[square.index_of(apex)]
  Tilt { per_column, per_row, scale } =
    triangle.tilt(base, heights[square.index_of(first)], heights[square.index_of(second)])

  var worst = 0
  for y in min(apex.y, min(first.y, second.y))..max(apex.y, max(first.y, second.y)) + 1 {
    invariant every point: Point {
      if point.y < y and triangle.covers(point.x, point.y) {
        scaled_gap(square, heights, triangle, point.x, point.y) <= worst
      }
    }

    span = span_in_row(triangle, y)
    start = square.index_of(Point { x: span.low, y })
    plane = base * scale + (span.low - apex.x) * per_column + (y - apex.y) * per_row
    row = heights[start..start + span.high - span.low + 1]
    worst = max(worst, deviation_in_row(row, scale, plane, per_column))
  }

  worst
}

fn deviation_in_row(row: [i32], scale: Int, plane: Int, per_column: Int) -> Int {
  // With these limits nothing below can overflow, so the loop needs no guards.
  require row.size <= 1 << 16, 0 < scale <= 1 << 16
  require -(1 << 52) < plane < 1 << 52, -(1 << 34) < per_column < 1 << 34
  claim every i, height in row { -result <= height * scale - plane - i * per_column <= result }

  var worst = 0
  for i, height in row {
    worst = max(worst, (height * scale - plane - i * per_column).abs())
  }

  worst
}

// Returns the part of a row that the triangle covers. The row has to cross the triangle.
fn span_in_row(triangle: Triangle, y: Int) -> Span {
  claim every x: Int {
    if triangle.covers(x, y) { result.low <= x <= result.high }
  }

  apex = triangle.apex
  first = triangle.first()
  second = triangle.second()
  Span { low: min(apex.x, min(first.x, second.x)), high: max(apex.x, max(first.x, second.x)) }
    .inside_edge(apex, triangle.heading, y)
    .inside_edge(apex, triangle.heading.turned(2), y)
    .inside_edge(first, triangle.heading.turned(5), y)
}

// Keeps the part of row y that's on the `inward` side of an edge through `corner`.
fn Span.inside_edge(self, corner: Point, inward: Heading, y: Int) -> Span {
  shift = (y - corner.y) * inward.y
  match inward.x {
    1 => Span { low: max(@low, corner.x - shift), high: @high }
    -1 => Span { low: @low, high: min(@high, corner.x + shift) }
    else => self
  }
}
