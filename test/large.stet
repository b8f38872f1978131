// Checks the rules on 4 million samples, as one tile and as tiles of three widths, with and without
// focuses and pins.

import terrain_mesh { Focus, Mesh, Pin, Terrain, Tile }

import ./check { check }

const side = 2048

// Rolling ground with a cliff, a flat plain and a few lone spikes.
fn ground(x: Int, y: Int) -> i32 {
  if (x * 7919 + y * 104_729) % 1_000_003 == 0 { return 5000 }
  if x + y > 3200 { return 0 }
  cliff = if 3 * x > 2 * y + 2000 { 400.0 } else { 0.0 }
  hills =
    900.0 * (F64(x) / 170.0).sin() * (F64(y) / 230.0).cos() + 30.0 * (F64(x + 2 * y) / 19.0).sin()
  i32((cliff + hills).to_int() else panic("the ground is low"))
}

// Each quarter of the terrain has tiles of one width.
fn mixed_tiles() -> List<Tile> {
  var tiles = List<Tile>()
  for quarter, across in [1, 8, 64, 1] {
    for i in 0..across * across {
      column = quarter % 2 * across + i % across
      row = quarter / 2 * across + i / across
      tiles.push(Tile.sampled(i32(column), i32(row), u16(side / 2 / across + 1), ground))
    }
  }

  tiles
}

// Returns how far a sample may be from the mesh, going by the near error.
fn near_limit(mesh: Mesh, focuses: [Focus], x: F64, y: F64) -> F64 {
  looseness = focuses.map(focus => (x - focus.x).hypot(y - focus.y) / focus.radius).min() else 1.0
  mesh.near_error * if looseness <= 1.0 { 1.0 } else { looseness * 1.000000001 }
}

fn check_mesh(mesh: Mesh, heights: [i32], focuses: [Focus] = []) {
  // There's no crack if each edge is either on the outside or matched by one going the other way.
  var unmatched = Set<(u32, u32)>(), double_area = 0
  for triangle in mesh.triangles {
    [i, j, k] = triangle
    for (start, end) in [(i, j), (j, k), (k, i)] {
      if not unmatched.swap_remove((end, start)) { unmatched.add((start, end)) }
    }

    (a, b, c) = (mesh.vertices[i], mesh.vertices[j], mesh.vertices[k])
    double_area += (b.x - a.x) * (c.y - a.y) - (b.y - a.y) * (c.x - a.x)
  }

  check(double_area == 2 * side * side, "the triangles cover the tiles")
  for (start, end) in unmatched {
    (a, b) = (mesh.vertices[start], mesh.vertices[end])
    check((a.x == b.x and a.x % side == 0) or (a.y == b.y and a.y % side == 0), "no cracks")
  }

  var worst = 0.0
  for i, height in heights {
    (x, y) = (F64(i % (side + 1)), F64(i / (side + 1)))
    found = mesh.height_at(x, y) else panic("a sample is missed")
    distance = (found - F64(height)).abs()
    check(distance <= near_limit(mesh, focuses, x, y), "every sample is within the near error")
    worst = max(worst, distance)
  }

  check(worst <= mesh.error, "every sample is within the error")
  check(mesh.error <= 2.0 * worst, "the error is at most twice the true one")
}

fn check_meshes_with_many_pins(heights: [i32], focuses: [Focus]) {
  // Some are scattered, and the rest run along a border between tiles of different widths.
  pins = List.filled_by(2000, i => Pin { x: i * 7919 % (side + 1), y: i * i % (side + 1) })
    + List.filled_by(200, i => Pin { x: side / 2, y: 10 * i + 3 })

  terrain = Terrain.with_pins(mixed_tiles(), pins)
  coarsest = terrain.mesh_within(F64.infinity())
  budget = coarsest.triangles.size + 1000
  focused = terrain.focused_mesh_of_at_most(focuses, budget)
  for mesh in [
    coarsest,
    focused,
    terrain.mesh_of_at_most(budget),
    terrain.focused_mesh_within(focuses, 2.5),
  ] {
    for pin in pins {
      height = heights[pin.y * (side + 1) + pin.x]
      check(mesh.height_at(F64(pin.x), F64(pin.y)) == F64(height), "a pin keeps its height")
    }
  }

  check_mesh(focused, heights, focuses)
}

fn main() {
  whole = Tile.sampled(0, 0, side + 1, ground)
  terrain = Terrain(mixed_tiles())

  mesh = terrain.mesh_within(2.5)
  check(mesh.error <= 2.5, "the error is within the tolerance")
  check_mesh(mesh, whole.heights)

  budgeted = terrain.mesh_of_at_most(300_000)
  check(299_999 <= budgeted.triangles.size <= 300_000, "the budget is used")
  check_mesh(budgeted, whole.heights)

  // One is where all four quarters meet, one is among the narrowest tiles, and one is off the
  // tiles.
  focuses = [
    Focus { x: 1024.5, y: 1023.0, radius: 40.0 },
    Focus { x: 300.25, y: 1500.0, radius: 0.5 },
    Focus { x: 2300.0, y: -100.0, radius: 90.0 },
  ]

  focused = terrain.focused_mesh_within(focuses, 2.5)
  check(focused.near_error <= 2.5, "the near error is within the tolerance")
  check(2 * focused.triangles.size < mesh.triangles.size, "distant ground is coarser")
  check_mesh(focused, whole.heights, focuses)

  focused_budget = terrain.focused_mesh_of_at_most(focuses, 300_000)
  check(299_999 <= focused_budget.triangles.size <= 300_000, "the budget is used near the focuses")
  check_mesh(focused_budget, whole.heights, focuses)

  check_mesh(Terrain([whole]).mesh_within(25.0), whole.heights)
  check_meshes_with_many_pins(whole.heights, focuses)
}
