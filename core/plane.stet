// The plane through a triangle's corners, in whole numbers.

import ./layout { Point, Square }
import ./triangle { Tilt, Triangle }

pub data Plane { apex: Point, at_apex: i32, tilt: Tilt }

pub inline fn plane_of(square: Square, heights: [i32], triangle: Triangle) -> Plane {
  proved require square.is_tile() and heights.size == square.sample_count()
  proved require triangle.has_corners_in(square)

  at_apex = heights[square.index_of(triangle.apex)]
  at_first = heights[square.index_of(triangle.first())]
  at_second = heights[square.index_of(triangle.second())]
  Plane { apex: triangle.apex, at_apex, tilt: triangle.tilt(at_apex, at_first, at_second) }
}

// Returns the height at a point of the triangle's tile, times the triangle's scale.
pub inline fn Plane.scaled_height_at(self, point: Point) -> Int {
  proved require -(1 << 15) <= point.x - @apex.x <= 1 << 15
  proved require -(1 << 15) <= point.y - @apex.y <= 1 << 15
  proved require -(1 << 33) < @tilt.per_column < 1 << 33 and -(1 << 33) < @tilt.per_row < 1 << 33
  proved require 0 < @tilt.scale <= 1 << 16

  Tilt { per_column, per_row, scale } = @tilt
  (dx, dy) = (point.x - @apex.x, point.y - @apex.y)
  prove -(1 << 15) <= dx <= 1 << 15 and -(1 << 15) <= dy <= 1 << 15
  prove -(1 << 33) < per_column < 1 << 33 and -(1 << 33) < per_row < 1 << 33
  @at_apex * scale + dx * per_column + dy * per_row
}
