// Turns a point with fractions into whole numbers, without moving it across any triangle's edge.
//
// Its diagonals cut a cell into four parts, and a triangle covers all of a part or none of it. A
// probe is a point inside one of those parts, in quarters of a cell, and stands for the whole part.

import ./layout { Point, is_near }

// Returns the probe of a part that has the point, given the lowest corner of a cell that has it.
//
// That's the part along the cell's nearest side. A distance of up to half a cell is never rounded,
// and a greater one is never rounded below a half, so the choice is exact.
pub fn probe_for(cell: Point, x: F64, y: F64) -> Point {
  proved require is_near(cell.x, cell.y)

  (to_west, to_east) = (x - F64(cell.x), F64(cell.x + 1) - x)
  (to_south, to_north) = (y - F64(cell.y), F64(cell.y + 1) - y)
  (across, up) = if min(to_west, to_east) <= min(to_south, to_north) {
    (if to_west <= to_east { 1 } else { 3 }, 2)
  } else {
    (2, if to_south <= to_north { 1 } else { 3 })
  }

  Point { x: 4 * cell.x + across, y: 4 * cell.y + up }
}
