// Checks a mesh against the samples, with no idea of how it was made.

import ../terrain_mesh { Focus, Mesh, Tile }
import ./plain { Corners, Spot, cells_of, cross, error_of, looseness, samples_of }

pub fn corners_of(mesh: Mesh) -> List<Corners> {
  mesh.triangles.map(triangle => {
    spots = triangle.map(i => (mesh.vertices[i].x, mesh.vertices[i].y))
    [spots[0], spots[1], spots[2]]
  })
}

pub fn spots_of(mesh: Mesh) -> Set<Spot> {
  Set.of(mesh.vertices.map(vertex => (vertex.x, vertex.y)))
}

pub fn counts_by_tile(mesh: Mesh) -> List<Int> {
  List.filled_by(mesh.tile_count(), tile => mesh.triangles_of(tile).size)
}

pub fn check_rules(tiles: [Tile], mesh: Mesh) {
  samples = samples_of(tiles)
  triangles = corners_of(mesh)
  vertices = spots_of(mesh)

  // Each vertex is a different sample, and is used.
  expect vertices.size == mesh.vertices.size
  expect mesh.vertices.all(vertex => samples.get((vertex.x, vertex.y)) == Int(vertex.height))
  expect Set.of(triangles.flat_map(corners => copy corners[..])) == vertices

  for corners in triangles {
    // The second leg is the first one, turned counterclockwise.
    [a, b, c] = corners
    expect a != b and (c.0 - a.0, c.1 - a.1) == (a.1 - b.1, b.0 - a.0)
    for (start, end) in [(a, b), (b, c), (c, a)] { check_no_vertex_between(start, end, vertices) }
  }

  check_cover(tiles, triangles)

  // The reported error is never too low, and never more than twice the truth.
  worst = triangles.map(corners => error_of(corners, samples)).max() else 0.0
  expect worst <= mesh.error and mesh.error <= 2.0 * worst
}

// What a bound that uses looseness may be multiplied by, for rounding.
pub fn leeway(loose: F64) -> F64 {
  if loose == 1.0 { 1.0 } else { 1.000000001 }
}

pub fn check_focused_rules(tiles: [Tile], focuses: [Focus], mesh: Mesh) {
  check_rules(tiles, mesh)
  for (x, y), height in samples_of(tiles) {
    found = mesh.height_at(F64(x), F64(y)) else panic("a sample is off the mesh")
    loose = looseness(focuses, (x, y))

    // A looseness can overflow, and 0 times infinity isn't a number.
    limit = if mesh.near_error == 0.0 { 0.0 } else { mesh.near_error * loose * leeway(loose) }
    expect (found - F64(height)).abs() <= limit
  }
}

fn check_no_vertex_between(start: Spot, end: Spot, vertices: Set<Spot>) {
  (dx, dy) = (end.0 - start.0, end.1 - start.1)
  steps = dx.gcd(dy)
  for i in 1..steps {
    expect not vertices.has((start.0 + dx / steps * i, start.1 + dy / steps * i))
  }
}

// The diagonals cut each cell into four parts, and a triangle covers all of a part or none of it.
// This returns a point inside each part, in quarters of a cell.
fn probes_in(x: Int, y: Int) -> List<Spot> {
  [(2, 1), (3, 2), (2, 3), (1, 2)].map(((i, j)) => (4 * x + i, 4 * y + j))
}

fn check_cover(tiles: [Tile], triangles: [Corners]) {
  var uncovered = Set<Spot>()
  for tile in tiles {
    cells = cells_of(tile)
    for i in 0..cells * cells {
      uncovered.extend(probes_in(tile.column * cells + i % cells, tile.row * cells + i / cells))
    }
  }

  for corners in triangles {
    spots = corners.map(((x, y)) => (4 * x, 4 * y))
    (a, b, c) = (spots[0], spots[1], spots[2])
    for y in min(a.1, min(b.1, c.1)) / 4..max(a.1, max(b.1, c.1)) / 4 {
      for x in min(a.0, min(b.0, c.0)) / 4..max(a.0, max(b.0, c.0)) / 4 {
        for probe in probes_in(x, y) {
          if cross(a, b, probe) > 0 and cross(b, c, probe) > 0 and cross(c, a, probe) > 0 {
            expect uncovered.has(probe)
            _ = uncovered.swap_remove(probe)
          }
        }
      }
    }
  }

  expect uncovered.is_empty()
}
