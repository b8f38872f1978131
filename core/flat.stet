// What it means for a tile to be flat, and why nothing deviates then. This is only for proofs, and
// is never run.

import ./layout { Point, Square }
import ./plane { plane_of }
import ./triangle { Triangle }

// Says that all the samples are in one plane, which may be tilted.
pub spec fn is_flat(square: Square, heights: [i32]) -> Bool {
  opaque

  every point: Point {
    if square.holds(point.x, point.y) { is_in_plane(square, heights, point.x, point.y) }
  }
}

// How much higher than the tile's first sample a nearby one is.
spec fn rise(square: Square, heights: [i32], dx: Int, dy: Int) -> Int {
  square.height_in(heights, square.x + dx, square.y + dy)
    - square.height_in(heights, square.x, square.y)
}

spec fn is_in_plane(square: Square, heights: [i32], x: Int, y: Int) -> Bool {
  square.height_in(heights, x, y)
    == square.height_in(heights, square.x, square.y)
      + (x - square.x) * rise(square, heights, 1, 0)
      + (y - square.y) * rise(square, heights, 0, 1)
}

// This backs rule 4, though nothing calls it. The laws on a lone flat tile require `is_flat`, and
// would promise nothing if a slip in that left out even level ground.
pub proof fn level_ground_is_flat(square: Square, heights: [i32]) {
  require heights.size == square.sample_count(), every height in heights { height == heights[0] }
  claim is_flat(square, heights)
}

proof fn flat_ground_rises_evenly(square: Square, heights: [i32], start: Point, end: Point) {
  require is_flat(square, heights), square.holds(start.x, start.y), square.holds(end.x, end.y)
  claim square.height_in(heights, end.x, end.y) - square.height_in(heights, start.x, start.y)
    == (end.x - start.x) * rise(square, heights, 1, 0)
      + (end.y - start.y) * rise(square, heights, 0, 1)
}

// Each sample in a part of a row is in a triangle's plane.
pub proof fn a_flat_row(
  square: Square,
  heights: [i32],
  triangle: Triangle,
  start: Point,
  size: Int,
) {
  require is_flat(square, heights), square.is_tile(), triangle.has_corners_in(square)
  require heights.size == square.sample_count()
  require square.holds(start.x, start.y), start.x + size - 1 <= square.x + square.cells

  spec (apex, first, second) = (triangle.apex, triangle.first(), triangle.second())
  spec plane = plane_of(square, heights, triangle)
  spec tilt = plane.tilt
  claim every i in 0..size {
    heights[square.index_of(start) + i] * tilt.scale
      == plane.scaled_height_at(start) + i * tilt.per_column
  } by {
    flat_ground_rises_evenly(square, heights, apex, Point { x: start.x + i, y: start.y })
    prove heights[square.index_of(start) + i] == square.height_in(heights, start.x + i, start.y)
  }

  flat_ground_rises_evenly(square, heights, apex, first)
  flat_ground_rises_evenly(square, heights, apex, second)

  // So the triangle has the ground's own tilt.
  prove tilt.per_column == tilt.scale * rise(square, heights, 1, 0)
    and tilt.per_row == tilt.scale * rise(square, heights, 0, 1)
}
