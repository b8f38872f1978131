// What a mesh promises, in terms of the caller's tiles and the mesh's public fields. None of this
// is ever run, and none of it calls the code that it judges.

part proofs/promises, proofs/cover

import ./deviation { is_at_most, scaled_gap }
import ./layout { Point, Square, are_apart }
import ./leaves {
  a_leaf_fits, all_are_leaves, all_leaves, is_leaf, leaves, nothing_is_due_in_a_leaf,
  some_leaf_covers,
}
import ./mesh { Mesh, Vertex, has_shape, is_extracted, is_vertex_of, is_vertex_of_any }
import ./needs { agree, are_made_from, are_measured }
import ./patch { Patch }
import ./rank { Rank, is_cut }
import ./tiles { Tile, fit_together, lies_on }
import ./triangle { Triangle, halves_of }

// Rule 1. Each sample is under some triangle, and is within the reported error of every triangle
// that it's under.
pub spec fn is_within_its_error(mesh: Mesh, tiles: [Tile]) -> Bool {
  every tile in tiles {
    every point: Point {
      if sample_at(tile, point.x, point.y) is some(height) {
        faces_of(mesh).any(face => face.has(point.x, point.y)) and every face in faces_of(mesh) {
          if face.has(point.x, point.y) { face.is_within(mesh.error, point.x, point.y, height) }
        }
      }
    }
  }
}

// Rule 2. A vertex that's in a triangle or on its edges is one of its corners, whichever tiles they
// belong to.
pub spec fn has_no_cracks(mesh: Mesh) -> Bool {
  every face in faces_of(mesh) {
    every vertex in mesh.vertices {
      if face.has(vertex.x, vertex.y) { vertex == face.a or vertex == face.b or vertex == face.c }
    }
  }
}

// Rule 3. Each vertex is a sample, each triangle is a right triangle of those vertices, and
// together they cover the tiles once and nothing else.
pub spec fn covers_just_the_tiles(mesh: Mesh, tiles: [Tile]) -> Bool {
  (every vertex in mesh.vertices {
    any tile in tiles {
      sample_at(tile, vertex.x, vertex.y) is some(height) and height == vertex.height
    }
  })
    and (every corners in mesh.triangles {
      every corner in corners { corner < mesh.vertices.size }
    })
    and (every face in faces_of(mesh) { face.is_right() })
    and every probe: Point {
      if is_probe(probe) {
        faces_of(mesh).count(face => face.has_probe(probe))
          == Int(tiles.any(tile => has_probe(tile, probe)))
      }
    }
}

// A triangle of the mesh, with its corners looked up.
spec data Face { a: Vertex, b: Vertex, c: Vertex }

spec fn faces_of(mesh: Mesh) -> [Face] {
  mesh.triangles.map(corners => face_of(mesh.vertices, corners))
}

spec fn face_of(vertices: [Vertex], corners: [u32; 3]) -> Face {
  nowhere = Vertex { x: 0, y: 0, height: 0 }
  Face {
    a: vertices.get(corners[0]) else nowhere,
    b: vertices.get(corners[1]) else nowhere,
    c: vertices.get(corners[2]) else nowhere,
  }
}

// Twice the area between an edge and a point, which is negative if the point is to its right.
spec fn cross(start: Vertex, end: Vertex, x: Int, y: Int) -> Int {
  (end.x - start.x) * (y - start.y) - (end.y - start.y) * (x - start.x)
}

spec fn Face.has(self, x: Int, y: Int) -> Bool {
  cross(@a, @b, x, y) >= 0 and cross(@b, @c, x, y) >= 0 and cross(@c, @a, x, y) >= 0
}

// The first leg runs along a row, a column or a diagonal, and the second is the same, turned a
// quarter counterclockwise.
spec fn Face.is_right(self) -> Bool {
  (across, down) = (@b.x - @a.x, @b.y - @a.y)
  (across != 0 or down != 0)
    and (across == 0 or down == 0 or across == down or across == -down)
    and @c.x - @a.x == -down
    and @c.y - @a.y == across
}

// Its diagonals cut a cell into four parts, and a right triangle covers all of a part or none of
// it. A probe is a point inside one of those parts, in quarters of a cell.
spec fn is_probe(point: Point) -> Bool {
  point.x % 4 != 0
    and point.y % 4 != 0
    and (point.x + point.y) % 4 != 0
    and (point.x - point.y) % 4 != 0
}

spec fn cross_to_probe(start: Vertex, end: Vertex, probe: Point) -> Int {
  (end.x - start.x) * (probe.y - 4 * start.y) - (end.y - start.y) * (probe.x - 4 * start.x)
}

spec fn Face.has_probe(self, probe: Point) -> Bool {
  cross_to_probe(@a, @b, probe) >= 0
    and cross_to_probe(@b, @c, probe) >= 0
    and cross_to_probe(@c, @a, probe) >= 0
}

spec fn Face.double_area(self) -> Int { cross(@a, @b, @c.x, @c.y) }

// The vertical distance from the face to a height, times its double area.
spec fn Face.gap(self, x: Int, y: Int, height: Int) -> Int {
  plane = cross(@b, @c, x, y) * @a.height
    + cross(@c, @a, x, y) * @b.height
    + cross(@a, @b, x, y) * @c.height
  max(plane - height * @double_area(), height * @double_area() - plane)
}

spec data Fraction { top: Int, bottom: Int }

// Says that a fraction is one that floats divide with no rounding, and that it's at most the limit.
spec fn Fraction.is_at_most(self, limit: F64) -> Bool {
  0 <= @top <= 1 << 53
    and 1 <= @bottom <= 1 << 16
    and Int(@bottom).is_power_of_two()
    and F64(@top) / F64(@bottom) <= limit
}

spec fn Face.is_within(self, limit: F64, x: Int, y: Int, height: Int) -> Bool {
  @double_area() > 0 and any distance: Fraction {
    distance.top * @double_area() == @gap(x, y, height) * distance.bottom
      and distance.is_at_most(limit)
  }
}

spec fn cells_of(tile: Tile) -> Int { tile.heights.size.isqrt() - 1 }

spec fn sample_at(tile: Tile, x: Int, y: Int) -> Int? {
  cells = cells_of(tile)
  (column, row) = (x - tile.column * cells, y - tile.row * cells)
  at = row * (cells + 1) + column
  if 0 <= column <= cells and 0 <= row <= cells and 0 <= at < tile.heights.size {
    Int(tile.heights[at])
  } else {
    none
  }
}

spec fn has_probe(tile: Tile, probe: Point) -> Bool {
  side = 4 * cells_of(tile)
  0 <= probe.x - tile.column * side <= side and 0 <= probe.y - tile.row * side <= side
}
