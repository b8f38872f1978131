// Turns a point with fractions into whole numbers, without moving it across any triangle's edge.
//
// Its diagonals cut a cell into four parts, and a triangle covers all of a part or none of it. A
// probe is a point inside one of those parts, in quarters of a cell, and stands for the whole part.

import ./layout { Point, Square, is_bounded }

pub spec fn is_probe(point: Point) -> Bool {
  point.x % 4 != 0
    and point.y % 4 != 0
    and (point.x + point.y) % 4 != 0
    and (point.x - point.y) % 4 != 0
}

// Says that the point is in the probe's part or on its edges: it's in the same cell, and no side of
// that is nearer than the part's own.
pub spec fn stands_for(probe: Point, x: F64, y: F64) -> Bool {
  opaque

  (west, south) = (probe.x.floor_div(4), probe.y.floor_div(4))
  if not (is_probe(probe) and is_bounded(west, south)) { return false }

  (to_west, to_east) = (x - F64(west), F64(west + 1) - x)
  (to_south, to_north) = (y - F64(south), F64(south + 1) - y)
  own = match (probe.x - 4 * west, probe.y - 4 * south) {
    (1, _) => to_west
    (3, _) => to_east
    (_, 1) => to_south
    else => to_north
  }

  F64(west) <= x <= F64(west + 1)
    and F64(south) <= y <= F64(south + 1)
    and own <= to_west
    and own <= to_east
    and own <= to_south
    and own <= to_north
}

// Returns the probe of a part that has the point, given the southwest corner of a cell that has it.
//
// That's the part along the cell's nearest side. A distance of up to half a cell is never rounded,
// and a greater one is never rounded below a half, so the choice is exact.
pub fn probe_for(cell: Point, x: F64, y: F64) -> Point {
  proved require is_bounded(cell.x, cell.y)
  proved require Square { x: cell.x, y: cell.y, cells: 1 }.has_point(x, y)
  claim is_probe(result) and stands_for(result, x, y)

  (to_west, to_east) = (x - F64(cell.x), F64(cell.x + 1) - x)
  (to_south, to_north) = (y - F64(cell.y), F64(cell.y + 1) - y)
  (dx, dy) = if min(to_west, to_east) <= min(to_south, to_north) {
    (if to_west <= to_east { 1 } else { 3 }, 2)
  } else {
    (2, if to_south <= to_north { 1 } else { 3 })
  }

  Point { x: 4 * cell.x + dx, y: 4 * cell.y + dy }
}
