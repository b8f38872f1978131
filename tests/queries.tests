import random
import sim
import tasks

import ../terrain_mesh { Mesh, Slope, Terrain, Tile, Vertex }
import ./lands { Land, bump, pin_at }
import ./plain { cells_of, cross, samples_of }
import ./spending { least_budget }

fn pyramid() -> Mesh { Terrain([bump(0, 8)]).mesh_within(0.0) }

test "a pyramid has a slope on each face" {
  mesh = pyramid()
  expect mesh.height_at(1.0, 1.0) == 8.0 and mesh.height_at(0.25, 1.125) == 2.0
  expect mesh.slope_at(0.25, 1.125) == Slope { x: 8.0, y: 0.0 }
  expect mesh.slope_at(1.125, 1.5) == Slope { x: 0.0, y: -8.0 }
  expect Slope { x: -3.0, y: 4.0 }.steepness() == 5.0
}

test "a query is about the mesh, and not the samples" {
  mesh = Terrain([bump(0, 8)]).mesh_within(8.0)
  expect mesh.height_at(1.0, 1.0) == 0.0 and mesh.slope_at(0.5, 1.0) == Slope { x: 0.0, y: 0.0 }
}

test "the border is on the mesh, and nothing beyond it is" {
  mesh = pyramid()
  expect mesh.height_at(each(-0.0, 2.0), each(0.0, 0.5, 2.0)) == 0.0

  for off in [-1.0e-300, 2.0 + 1.0e-15, 9.0e18, -1.0e300, F64.infinity(), F64.nan()] {
    expect mesh.height_at(off, 1.0) is none and mesh.slope_at(1.0, off) is none
  }

  expect Terrain([]).mesh_within(0.0).height_at(0.0, 0.0) is none
}

test "a point has its own triangle's slope, however close it is to the next one" {
  // A ridge of this pyramid runs from the origin to its top, in any of the four directions.
  (dx, dy) = (each(1, -1), each(1, -1))
  tile = Tile.sampled(i32(min(dx, 0)), i32(min(dy, 0)), 5, (x, y) => {
    i32(-max((x - 2 * dx).abs(), (y - 2 * dy).abs()))
  })

  mesh = Terrain([tile]).mesh_within(0.0)
  near = each(1.0e-300, 0.1, 0.5.nextafter(0.0), 0.5, 0.7, 1.0, 1.9)
  far = near.nextafter(2.0)
  expect mesh.slope_at(F64(dx) * near, F64(dy) * far) == Slope { x: F64(dx), y: 0.0 }
  expect mesh.slope_at(F64(dx) * far, F64(dy) * near) == Slope { x: 0.0, y: F64(dy) }
}

test "a shore isn't below sea level, and a ridge isn't above its top" {
  shore = Terrain([Tile { heights: [0, 0, 416, 0] }]).mesh_within(0.0)
  expect shore.height_at(0.1, 0.1) == 0.0

  ridge = Terrain([Tile { heights: [484, 0, 0, 484] }]).mesh_within(0.0)
  expect ridge.height_at(0.2, 0.2) == 484.0
}

test "queries are exact on the farthest tile" {
  west = 8 * Int(i32.max_value())
  tile = Tile.sampled(i32.max_value(), i32.min_value(), 9, (x, _) => i32(3 * (x - west)))
  mesh = Terrain([tile]).mesh_within(0.0)
  expect mesh.height_at(F64(west) + 7.5, 8.0 * F64(i32.min_value())) == 22.5
}

fn corner_to_corner() -> List<Tile> {
  [Tile.sampled(0, 0, 3, (_, _) => 5), Tile.sampled(1, 1, 3, (_, _) => 5)]
}

test "tiles that touch only at a corner share its vertex, and have no ground beside it" {
  tiles = corner_to_corner()
  mesh = each(Terrain(tiles), Terrain.with_pins(tiles, [pin_at(2, 2)])).mesh_within(0.0)
  expect mesh.triangles.size == 4 and mesh.vertices.size == 7
  expect mesh.height_at(2.0, 2.0) == 5.0
  expect mesh.height_at(3.0, 1.0) is none and mesh.slope_at(3.0, 1.0) is none
}

test "asking for the triangles of a tile that isn't in the list panics" {
  mesh = Terrain(corner_to_corner()).mesh_within(0.0)
  expect mesh.tile_count() == 2 and mesh.triangles_of(1).size == 2

  sim.allow_panics(1)
  expect tasks.isolated(() => mesh.triangles_of(2).size) fails tasks.StopReport {
    reason: :panic,
    ..,
  }
}

fn some_mesh(tiles: List<Tile>, extra: u16) -> Mesh {
  terrain = Terrain(tiles)
  terrain.mesh_of_at_most(least_budget(terrain) + extra % 1500)
}

test "the height at every sample is within the reported error" (land: Land, extra: u16) {
  tiles = land.tiles()
  mesh = some_mesh(tiles, extra)
  for (x, y), height in samples_of(tiles) {
    expect mesh.height_at(F64(x), F64(y)) is some(found)
      and (found - F64(height)).abs() <= mesh.error
  }
}

// Searches all the triangles for those that have a point, which is given in quarters of a cell, and
// returns the height and the slope of each.
fn plain_answers(mesh: Mesh, x: Int, y: Int) -> List<(F64, Slope)> {
  var answers = List<(F64, Slope)>()
  for triangle in mesh.triangles {
    vertices = triangle.map(i => mesh.vertices[i])
    if plain_height(vertices, x, y) is (height, true) {
      slope = Slope {
        x: plain_height(vertices, x + 4, y).0 - height,
        y: plain_height(vertices, x, y + 4).0 - height,
      }

      answers.push((height, slope))
    }
  }

  answers
}

// Returns the height of the triangle's plane, and whether the point is in the triangle.
fn plain_height(vertices: [Vertex], x: Int, y: Int) -> (F64, Bool) {
  spots = vertices.map(vertex => (4 * vertex.x, 4 * vertex.y))
  (a, b, c) = (spots[0], spots[1], spots[2])
  weights = [cross(b, c, (x, y)), cross(c, a, (x, y)), cross(a, b, (x, y))]
  var total = 0
  for i, weight in weights { total += weight * vertices[i].height }
  (F64(total) / F64(cross(a, b, c)), weights.all(weight => weight >= 0))
}

test "a query agrees with a search of all the triangles" (land: Land, extra: u16) {
  mesh = some_mesh(land.tiles(), extra)
  var rng = random.new(extra)
  for _ in 0..60 {
    (x, y) = (rng.between(-66, 66), rng.between(-66, 66))
    answers = plain_answers(mesh, x, y)
    height = mesh.height_at(F64(x) / 4.0, F64(y) / 4.0)
    slope = mesh.slope_at(F64(x) / 4.0, F64(y) / 4.0)
    if answers.is_empty() {
      expect height is none and slope is none
    } else {
      expect answers.all(answer => height == answer.0) and answers.any(answer => slope == answer.1)
    }
  }
}

// A float holds any point of a Land exactly, if it's given in this many parts of a cell.
const parts = 1 << 48

// Returns a triangle's height at such a point, rounded just once, or none if the point is off it.
fn fine_height(corners: [Vertex], x: Int, y: Int) -> F64? {
  var total = i128(0), weights = 0
  for i, corner in corners {
    (a, b) = (corners[(i + 1) % 3], corners[(i + 2) % 3])
    weight = (b.x - a.x) * (y - parts * a.y) - (b.y - a.y) * (x - parts * a.x)
    if weight < 0 { return none }
    total += i128(weight) * corner.height
    weights += weight
  }

  F64(total) / F64(weights)
}

test "a height is barely rounded, and never past its triangle's corners" (land: Land, extra: u16) {
  mesh = some_mesh(land.tiles(), extra)
  triangles = mesh.triangles.map(triangle => triangle.map(i => mesh.vertices[i]))
  var rng = random.new(extra)
  for _ in 0..min(60, triangles.size) {
    // Half of these points are on a hypotenuse, where there's the least room to round.
    chosen = triangles[rng.below(triangles.size)]
    (a, b, c) = (chosen[0], chosen[1], chosen[2])
    to_b = rng.below(parts)
    to_c = if rng.chance(0.5) { parts - to_b } else { rng.below(parts - to_b) }
    x = parts * a.x + to_b * (b.x - a.x) + to_c * (c.x - a.x)
    y = parts * a.y + to_b * (b.y - a.y) + to_c * (c.y - a.y)

    found = mesh.height_at(F64(x) / F64(parts), F64(y) / F64(parts)) else panic("it's on the mesh")
    expect triangles.any(corners => {
      exact = fine_height(corners, x, y) else return false
      heights = corners.map(corner => F64(corner.height)).sorted()
      (low, high) = (heights[0], heights[2])
      low <= found <= high and (found - exact).abs() <= 1.0e-15 * max(-low, high)
    })
  }
}

test "each tile's triangles can be taken by themselves" (land: Land, extra: u16) {
  tiles = land.tiles()
  mesh = some_mesh(tiles, extra)
  expect mesh.tile_count() == tiles.size

  var all = List<[u32; 3]>()
  for index, tile in tiles {
    cells = cells_of(tile)
    for triangle in mesh.triangles_of(index) {
      all.push(triangle)
      for corner in triangle {
        vertex = mesh.vertices[corner]
        expect 0 <= vertex.x - tile.column * cells <= cells
          and 0 <= vertex.y - tile.row * cells <= cells
      }
    }
  }

  expect all == mesh.triangles
}
