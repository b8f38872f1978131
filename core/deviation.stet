// How far the samples under a triangle are from the plane through its corners.

import ./flat { a_flat_row, is_flat }
import ./layout { Point, Square }
import ./plane { plane_of }
import ./triangle { Heading, Tilt, Triangle }

// These include both ends.
type Columns { low: Int, high: Int }

// Returns the greatest vertical distance from the triangle to a sample in it or on its edges.
//
// Looking only at the middle of the hypotenuse would be quicker, but then small errors could add up
// over the levels. The answer is exact, as it's a number of at most 50 bits over a power of two.
pub fn deviation(square: Square, heights: [i32], triangle: Triangle) -> F64 {
  proved require square.is_tile() and heights.size == square.sample_count()
  proved require triangle.has_corners_in(square)
  claim result >= 0.0 and fits_within(square, heights, triangle, result)
  claim if is_flat(square, heights) { result == 0.0 }

  worst = scaled_deviation(square, heights, triangle)
  distance = F64(worst) / F64(triangle.scale())
  prove every point: Point {
    if triangle.covers(point.x, point.y) {
      is_at_most(
        scaled_gap(square, heights, triangle, point.x, point.y),
        triangle.scale(),
        distance,
      )
    }
  } by {
    a_smaller_gap(scaled_gap(square, heights, triangle, point.x, point.y), worst, triangle.scale())
  }

  distance
}

// Says whether a sample is in the triangle or on its edges, and is above or below its plane.
pub fn misses(square: Square, heights: [i32], triangle: Triangle, point: Point) -> Bool {
  proved require square.is_tile() and heights.size == square.sample_count()
  proved require triangle.has_corners_in(square) and square.holds(point.x, point.y)
  claim result == is_missed(square, heights, triangle, point)
  claim if is_flat(square, heights) { not result }

  // `covers` is the spec that this test is checked against, so the two are kept apart.
  Triangle { apex, heading, .. } = triangle
  (dx, dy) = (point.x - apex.x, point.y - apex.y)
  (first, second) = (dx * heading.x + dy * heading.y, dy * heading.x - dx * heading.y)
  if first < 0 or second < 0 or first + second > triangle.scale() { return false }

  plane = plane_of(square, heights, triangle)
  proof if is_flat(square, heights) { a_flat_row(square, heights, triangle, point, 1) }
  heights[square.index_of(point)] * plane.tilt.scale != plane.scaled_height_at(point)
}

pub spec fn is_missed(square: Square, heights: [i32], triangle: Triangle, point: Point) -> Bool {
  triangle.covers(point.x, point.y) and scaled_gap(square, heights, triangle, point.x, point.y) != 0
}

proof fn a_smaller_gap(gap: Int, worst: Int, scale: Int) {
  require 0 <= gap <= worst <= 1 << 53, 1 <= scale <= 1 << 16
  claim is_at_most(gap, scale, F64(worst) / F64(scale))
}

// Says that no sample under the triangle is farther from it than the limit.
pub spec fn fits_within(square: Square, heights: [i32], triangle: Triangle, limit: F64) -> Bool {
  every point: Point {
    if triangle.covers(point.x, point.y) {
      is_at_most(scaled_gap(square, heights, triangle, point.x, point.y), triangle.scale(), limit)
    }
  }
}

// Says that gap / scale is at most the limit. A float holds a gap of this size exactly.
pub spec fn is_at_most(gap: Int, scale: Int, limit: F64) -> Bool {
  0 <= gap <= 1 << 53 and 1 <= scale <= 1 << 16 and F64(gap) / F64(scale) <= limit
}

// The vertical distance from a sample to the triangle's plane, times the triangle's scale. The
// claims check `Plane` against this, so it works out the plane for itself.
pub spec fn scaled_gap(square: Square, heights: [i32], triangle: Triangle, x: Int, y: Int) -> Int {
  Triangle { apex, heading, size } = triangle
  at_apex = square.height_in(heights, apex.x, apex.y)
  at_first = square.height_in(heights, apex.x + size * heading.x, apex.y + size * heading.y)
  at_second = square.height_in(heights, apex.x - size * heading.y, apex.y + size * heading.x)
  plane = triangle.scale() * at_apex
    + triangle.first_weight(x, y) * (at_first - at_apex)
    + triangle.second_weight(x, y) * (at_second - at_apex)
  gap = square.height_in(heights, x, y) * triangle.scale() - plane
  max(gap, -gap)
}

pub proof fn the_gap_at_a_middle(square: Square, heights: [i32], triangle: Triangle) {
  require triangle.is_split_in(square), triangle.reach() == 1

  spec x = triangle.middle().x
  spec y = triangle.middle().y
  spec hypotenuse = triangle.heading.turned(3)
  spec gap = 2 * square.height_in(heights, x, y)
    - square.height_in(heights, x + hypotenuse.x, y + hypotenuse.y)
    - square.height_in(heights, x - hypotenuse.x, y - hypotenuse.y)
  claim triangle.scale() == 2 and scaled_gap(square, heights, triangle, x, y) == max(gap, -gap)
}

spec fn middle_is_within(square: Square, heights: [i32], triangle: Triangle, limit: F64) -> Bool {
  triangle.is_split_in(square)
    and is_at_most(
      scaled_gap(square, heights, triangle, triangle.middle().x, triangle.middle().y),
      2,
      limit,
    )
}

// Besides its corners, a triangle with a reach of one covers only its middle and those of its
// halves.
pub proof fn the_finest_splits_fit(square: Square, heights: [i32], triangle: Triangle, limit: F64) {
  require middle_is_within(square, heights, triangle, limit), triangle.reach() == 1
  require triangle.size == 1
    or (middle_is_within(square, heights, triangle.first_half(), limit)
      and middle_is_within(square, heights, triangle.second_half(), limit))
  claim every point: Point {
    if triangle.covers(point.x, point.y) {
      is_at_most(scaled_gap(square, heights, triangle, point.x, point.y), triangle.scale(), limit)
    }
  } by {
    cases triangle.heading,
      triangle.first_weight(point.x, point.y),
      triangle.second_weight(point.x, point.y)
  }
}

simd fn scaled_deviation(square: Square, heights: [i32], triangle: Triangle) -> Int {
  proved require square.is_tile() and heights.size == square.sample_count()
  proved require triangle.has_corners_in(square)
  claim 0 <= result <= 1 << 53
  claim if is_flat(square, heights) { result == 0 }
  claim every point: Point {
    if triangle.covers(point.x, point.y) {
      scaled_gap(square, heights, triangle, point.x, point.y) <= result
    }
  }

  apex = triangle.apex
  first = triangle.first()
  second = triangle.second()
  plane = plane_of(square, heights, triangle)
  Tilt { per_column, scale, .. } = plane.tilt

  var worst = 0
  for y in min(apex.y, min(first.y, second.y))..max(apex.y, max(first.y, second.y)) + 1 {
    invariant every point: Point {
      if point.y < y and triangle.covers(point.x, point.y) {
        scaled_gap(square, heights, triangle, point.x, point.y) <= worst
      }
    }

    columns = columns_in_row(triangle, y)
    prove -(1 << 15) <= columns.low - apex.x <= 1 << 15 and -(1 << 15) <= y - apex.y <= 1 << 15
    start = square.index_of(Point { x: columns.low, y })
    at_start = plane.scaled_height_at(Point { x: columns.low, y })
    row = heights[start..start + columns.high - columns.low + 1]
    prove row.size <= square.cells + 1
    worst = max(worst, deviation_in_row(row, scale, at_start, per_column))
    prove every x: Int {
      if triangle.covers(x, y) { scaled_gap(square, heights, triangle, x, y) <= worst }
    } by {
      a_gap_in_a_row(square, heights, triangle, Point { x: columns.low, y }, x - columns.low)
    }

    prove if is_flat(square, heights) { worst == 0 } by {
      a_flat_row(square, heights, triangle, Point { x: columns.low, y }, row.size)
    }
  }

  worst
}

proof fn a_gap_in_a_row(square: Square, heights: [i32], triangle: Triangle, start: Point, i: Int) {
  require square.is_tile(), heights.size == square.sample_count(), triangle.has_corners_in(square)
  require square.holds(start.x, start.y), square.holds(start.x + i, start.y)

  spec plane = plane_of(square, heights, triangle)
  spec gap = heights[square.index_of(start) + i] * plane.tilt.scale
    - plane.scaled_height_at(start)
    - i * plane.tilt.per_column
  claim scaled_gap(square, heights, triangle, start.x + i, start.y) == max(gap, -gap)

  Triangle { apex, heading, size } = triangle
  (x, y) = (start.x + i, start.y)
  at_apex = square.height_in(heights, apex.x, apex.y)
  first_rise =
    square.height_in(heights, apex.x + size * heading.x, apex.y + size * heading.y) - at_apex
  second_rise =
    square.height_in(heights, apex.x - size * heading.y, apex.y + size * heading.x) - at_apex
  prove heights[square.index_of(start) + i] == square.height_in(heights, x, y)
  prove plane.at_apex == at_apex
  prove heights[square.index_of(triangle.first())] - at_apex == first_rise
  prove heights[square.index_of(triangle.second())] - at_apex == second_rise
  weights_follow_the_tilt(triangle, plane.tilt, first_rise, second_rise, x, y)
}

proof fn weights_follow_the_tilt(
  triangle: Triangle,
  tilt: Tilt,
  first_rise: Int,
  second_rise: Int,
  x: Int,
  y: Int,
) {
  require tilt.per_column == first_rise * triangle.heading.x - second_rise * triangle.heading.y
  require tilt.per_row == first_rise * triangle.heading.y + second_rise * triangle.heading.x
  claim triangle.first_weight(x, y) * first_rise + triangle.second_weight(x, y) * second_rise
    == (x - triangle.apex.x) * tilt.per_column + (y - triangle.apex.y) * tilt.per_row
}

fn deviation_in_row(row: [i32], scale: Int, at_start: Int, per_column: Int) -> Int {
  // With these limits nothing below can overflow, so the loop needs no guards.
  require row.size <= 1 << 16, 0 < scale <= 1 << 16
  require -(1 << 52) < at_start < 1 << 52, -(1 << 34) < per_column < 1 << 34
  claim 0 <= result <= 1 << 53
  claim every i, height in row {
    -result <= height * scale - at_start - i * per_column <= result
  }

  claim result == 0 or any i, height in row { height * scale != at_start + i * per_column }

  var worst = 0
  for i, height in row {
    worst = max(worst, (height * scale - at_start - i * per_column).abs())
  }

  worst
}

// Returns the part of a row that the triangle covers. The row has to cross the triangle.
fn columns_in_row(triangle: Triangle, y: Int) -> Columns {
  proved require triangle.is_bounded() and -triangle.size <= y - triangle.apex.y <= triangle.size
  claim triangle.apex.x - triangle.size <= result.low
    and result.high <= triangle.apex.x + triangle.size
  claim every x: Int {
    if triangle.covers(x, y) { result.low <= x <= result.high }
  }

  apex = triangle.apex
  first = triangle.first()
  second = triangle.second()
  Columns { low: min(apex.x, min(first.x, second.x)), high: max(apex.x, max(first.x, second.x)) }
    .inside_edge(apex, triangle.heading, y)
    .inside_edge(apex, triangle.heading.turned(2), y)
    .inside_edge(first, triangle.heading.turned(5), y)
}

// Keeps the part of row y that's on the `inward` side of an edge through `corner`.
fn Columns.inside_edge(self, corner: Point, inward: Heading, y: Int) -> Columns {
  proved require -(1 << 48) <= corner.x <= 1 << 48 and -(1 << 16) <= y - corner.y <= 1 << 16

  shift = (y - corner.y) * inward.y
  match inward.x {
    1 => Columns { low: max(@low, corner.x - shift), high: @high }
    -1 => Columns { low: @low, high: min(@high, corner.x + shift) }
    else => self
  }
}
