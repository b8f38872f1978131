// What a mesh promises, in terms of the caller's tiles and the mesh's public fields. None of this
// is ever run, and none of it calls the code that it judges.

part proofs/promises, proofs/near, proofs/cover, proofs/queries, proofs/pins

import ./deviation { is_at_most, scaled_gap }
import ./errors { Errors }
import ./focus { Focus, View, Zone }
import ./layout { Point, Square, are_apart }
import ./leaves {
  a_leaf_fits, all_are_leaves, all_leaves, errors_in, is_leaf, leaves, nothing_is_due_in_a_leaf,
  some_leaf_covers,
}
import ./mesh {
  Facet, Mesh, Slope, errors_of, has_shape, is_extracted, is_vertex_of, is_vertex_of_any,
  squares_of,
}
import ./needs { needs_and_heights_agree, are_made_from, are_measured }
import ./patch { Patch }
import ./pins { Pin, are_pinned, is_on_any, is_pinned }
import ./probe { is_probe, stands_for }
import ./rank { Rank, is_cut, need_of, zone_of }
import ./tiles { Tile, fit_together, lies_on }
import ./triangle { Tilt, Triangle, halves_of }
import ./vertices { Vertex }

// What every mesh promises, however it was asked for. The rules are numbered as in NOTES.md.
pub spec fn keeps_its_promises(mesh: Mesh, tiles: [Tile], pins: [Pin], focuses: [Focus]) -> Bool {
  is_within_its_error(mesh, tiles)
    and is_within_its_near_error(mesh, tiles, focuses)
    and has_no_cracks(mesh)
    and covers_just_the_tiles(mesh, tiles)
    and lies_over_the_tiles(mesh, tiles)
    and keeps_its_pins(mesh, tiles, pins)
}

// Rule 1. Each sample is under some triangle, and is within the reported error of every triangle
// that it's under.
pub spec fn is_within_its_error(mesh: Mesh, tiles: [Tile]) -> Bool {
  every tile in tiles {
    every point: Point {
      if sample_at(tile, point.x, point.y) is some(height) {
        faces_of(mesh).any(face => face.has(point.x, point.y)) and every face in faces_of(mesh) {
          if face.has(point.x, point.y) { face.is_within(mesh.error, point.x, point.y, height) }
        }
      }
    }
  }
}

// Rule 1. Each sample is within the near error times the looseness that each focus gives it, and so
// times the least of those. This leaves out a focus whose looseness could overflow a float.
pub spec fn is_within_its_near_error(mesh: Mesh, tiles: [Tile], focuses: [Focus]) -> Bool {
  opaque

  every focus in focuses {
    every tile in tiles {
      every point: Point {
        if focus.is_moderate() and sample_at(tile, point.x, point.y) is some(height) {
          every face in faces_of(mesh) {
            if face.has(point.x, point.y) {
              face.is_within(
                mesh.near_error * focus.looseness_at(point.x, point.y),
                point.x,
                point.y,
                height,
              )
            }
          }
        }
      }
    }
  }
}

// Rule 2. A vertex that's in a triangle or on its edges is one of its corners, whichever tiles they
// belong to.
pub spec fn has_no_cracks(mesh: Mesh) -> Bool {
  every face in faces_of(mesh) {
    every vertex in mesh.vertices {
      if face.has(vertex.x, vertex.y) { vertex == face.a or vertex == face.b or vertex == face.c }
    }
  }
}

// Rule 3. Each vertex is a sample, each triangle is a right triangle of those vertices, and
// together they cover the tiles once and nothing else.
pub spec fn covers_just_the_tiles(mesh: Mesh, tiles: [Tile]) -> Bool {
  (every vertex in mesh.vertices {
    any tile in tiles {
      sample_at(tile, vertex.x, vertex.y) is some(height) and height == vertex.height
    }
  })
    and (every corners in mesh.triangles {
      every corner in corners { corner < mesh.vertices.size }
    })
    and (every face in faces_of(mesh) { face.is_right() })
    and every probe: Point {
      if is_probe(probe) {
        faces_of(mesh).count(face => face.has_probe(probe))
          == Int(tiles.any(tile => has_probe(tile, probe)))
      }
    }
}

// Rule 6. Queries are answered at just the points that are on some tile or its border.
pub spec fn lies_over_the_tiles(mesh: Mesh, tiles: [Tile]) -> Bool {
  every x: F64 {
    every y: F64 {
      mesh.is_over(x, y) == tiles.any(tile => has_point(tile, x, y))
    }
  }
}

// Rule 6. The slope is exactly that of a triangle that has the point.
pub spec fn is_slope_at(mesh: Mesh, x: F64, y: F64, slope: Slope) -> Bool {
  any facet: Facet {
    is_facet_at(mesh, x, y, facet) and identical(facet.slope, slope)
  }
}

// Rule 6. The height is that of such a triangle's plane, as floats work it out, unless that's past
// the triangle's corners.
pub spec fn is_height_at(mesh: Mesh, x: F64, y: F64, height: F64) -> Bool {
  any facet: Facet {
    is_facet_at(mesh, x, y, facet)
      and identical(height, plane_at(facet, x, y).clamp(F64(facet.lowest), F64(facet.highest)))
  }
}

spec fn plane_at(facet: Facet, x: F64, y: F64) -> F64 {
  Facet { apex, slope, .. } = facet
  F64(apex.height) + (x - F64(apex.x)) * slope.x + (y - F64(apex.y)) * slope.y
}

// Rule 6. However it rounds, a height is between the lowest and the highest corner of a triangle
// that has the point.
pub spec fn is_between_corners(mesh: Mesh, x: F64, y: F64, height: F64) -> Bool {
  any face in faces_of(mesh) {
    face.has_point(x, y) and F64(face.lowest()) <= height <= F64(face.highest())
  }
}

// Rule 7. Each triangle that has a pin passes exactly through that sample.
pub spec fn keeps_its_pins(mesh: Mesh, tiles: [Tile], pins: [Pin]) -> Bool {
  opaque

  every pin in pins {
    every tile in tiles {
      if sample_at(tile, pin.x, pin.y) is some(height) {
        every face in faces_of(mesh) {
          if face.has(pin.x, pin.y) { face.gap(pin.x, pin.y, height) == 0 }
        }
      }
    }
  }
}

pub spec fn is_a_sample(pin: Pin, tiles: [Tile]) -> Bool {
  any tile in tiles { sample_at(tile, pin.x, pin.y) is not none }
}

// Says that the facet is that of a triangle that has the point.
pub spec fn is_facet_at(mesh: Mesh, x: F64, y: F64, facet: Facet) -> Bool {
  opaque

  any face in faces_of(mesh) {
    face.has_point(x, y)
      and face.a == facet.apex
      and face.lowest() == facet.lowest
      and face.highest() == facet.highest
      and any tilt: Tilt { face.has_tilt(tilt, facet.slope) }
  }
}

// A triangle of the mesh, with its corners looked up.
spec data Face { a: Vertex, b: Vertex, c: Vertex }

spec fn faces_of(mesh: Mesh) -> [Face] {
  mesh.triangles.map(corners => face_of(mesh.vertices, corners))
}

spec fn face_of(vertices: [Vertex], corners: [u32; 3]) -> Face {
  nowhere = Vertex { x: 0, y: 0, height: 0 }
  Face {
    a: vertices.get(corners[0]) else nowhere,
    b: vertices.get(corners[1]) else nowhere,
    c: vertices.get(corners[2]) else nowhere,
  }
}

// Twice the area between an edge and a point, which is negative if the point is to its right.
spec fn cross(start: Vertex, end: Vertex, x: Int, y: Int) -> Int {
  (end.x - start.x) * (y - start.y) - (end.y - start.y) * (x - start.x)
}

spec fn Face.has(self, x: Int, y: Int) -> Bool {
  cross(@a, @b, x, y) >= 0 and cross(@b, @c, x, y) >= 0 and cross(@c, @a, x, y) >= 0
}

// The first leg runs along a row, a column or a diagonal, and the second is the same, turned a
// quarter counterclockwise.
spec fn Face.is_right(self) -> Bool {
  (dx, dy) = (@b.x - @a.x, @b.y - @a.y)
  (dx != 0 or dy != 0)
    and (dx == 0 or dy == 0 or dx == dy or dx == -dy)
    and @c.x - @a.x == -dy
    and @c.y - @a.y == dx
}

spec fn cross_to_probe(start: Vertex, end: Vertex, probe: Point) -> Int {
  (end.x - start.x) * (probe.y - 4 * start.y) - (end.y - start.y) * (probe.x - 4 * start.x)
}

spec fn Face.has_probe(self, probe: Point) -> Bool {
  cross_to_probe(@a, @b, probe) >= 0
    and cross_to_probe(@b, @c, probe) >= 0
    and cross_to_probe(@c, @a, probe) >= 0
}

spec fn Face.has_point(self, x: F64, y: F64) -> Bool {
  any probe: Point { stands_for(probe, x, y) and @has_probe(probe) }
}

spec fn Face.lowest(self) -> i32 { min(@a.height, min(@b.height, @c.height)) }

spec fn Face.highest(self) -> i32 { max(@a.height, max(@b.height, @c.height)) }

spec fn Face.double_area(self) -> Int { cross(@a, @b, @c.x, @c.y) }

// The vertical distance from the face to a height, times its double area.
spec fn Face.gap(self, x: Int, y: Int, height: Int) -> Int {
  plane = cross(@b, @c, x, y) * @a.height
    + cross(@c, @a, x, y) * @b.height
    + cross(@a, @b, x, y) * @c.height
  max(plane - height * @double_area(), height * @double_area() - plane)
}

spec data Fraction { top: Int, bottom: Int }

// Says that floats divide this fraction with no rounding.
spec fn Fraction.is_exact(self) -> Bool {
  -(1 << 53) <= @top <= 1 << 53 and 1 <= @bottom <= 1 << 16 and Int(@bottom).is_power_of_two()
}

spec fn Fraction.is_at_most(self, limit: F64) -> Bool {
  @top >= 0 and @is_exact() and F64(@top) / F64(@bottom) <= limit
}

spec fn Fraction.equals(self, value: F64) -> Bool {
  claim if result { -1.0e16 <= value <= 1.0e16 }

  @is_exact() and F64(@top) / F64(@bottom) == value
}

// Says that the face's plane has this tilt, and that the slope is the same in floats.
spec fn Face.has_tilt(self, tilt: Tilt, slope: Slope) -> Bool {
  leads(tilt, @a, @b)
    and leads(tilt, @a, @c)
    and Fraction { top: tilt.per_column, bottom: tilt.scale }.equals(slope.x)
    and Fraction { top: tilt.per_row, bottom: tilt.scale }.equals(slope.y)
}

spec fn leads(tilt: Tilt, start: Vertex, end: Vertex) -> Bool {
  (end.x - start.x) * tilt.per_column + (end.y - start.y) * tilt.per_row
    == (end.height - start.height) * tilt.scale
}

spec fn Face.is_within(self, limit: F64, x: Int, y: Int, height: Int) -> Bool {
  @double_area() > 0 and any distance: Fraction {
    distance.top * @double_area() == @gap(x, y, height) * distance.bottom
      and distance.is_at_most(limit)
  }
}

spec fn cells_of(tile: Tile) -> Int { tile.heights.size.isqrt() - 1 }

spec fn sample_at(tile: Tile, x: Int, y: Int) -> Int? {
  cells = cells_of(tile)
  (column, row) = (x - tile.column * cells, y - tile.row * cells)
  at = row * (cells + 1) + column
  if 0 <= column <= cells and 0 <= row <= cells and 0 <= at < tile.heights.size {
    Int(tile.heights[at])
  } else {
    none
  }
}

spec fn has_probe(tile: Tile, probe: Point) -> Bool {
  side = 4 * cells_of(tile)
  0 <= probe.x - tile.column * side <= side and 0 <= probe.y - tile.row * side <= side
}

spec fn has_point(tile: Tile, x: F64, y: F64) -> Bool {
  cells = cells_of(tile)
  (west, south) = (tile.column * cells, tile.row * cells)
  cells <= 1 << 15 and F64(west) <= x <= F64(west + cells) and F64(south) <= y <= F64(south + cells)
}
