import ../terrain_mesh { BadPin, BudgetTooSmall, Terrain, Tile, TileError }
import ./lands { bump, focus_at, pin_at, spiked_tiles }
import ./rules { check_rules, counts_by_tile }

test "a pinned bump is kept at any tolerance, however often it's pinned" {
  terrain = Terrain.with_pins([bump(0, 8)], List.filled(each(1, 2), pin_at(1, 1)))
  mesh = terrain.mesh_within(each(100.0, F64.infinity()))
  expect mesh.triangles.size == 4 and mesh.error == 0.0 and mesh.height_at(1.0, 1.0) == 8.0
}

test "no pins, or pins at a tile's corners, add nothing" {
  mesh = Terrain.with_pins([bump(0, 8)], each([], [pin_at(0, 0), pin_at(2, 2)])).mesh_within(100.0)
  expect mesh.triangles.size == 2 and mesh.error == 8.0
}

test "a budget pays for the pins first, and has to cover them" {
  terrain = Terrain.with_pins([bump(0, 8), bump(50, 80)], [pin_at(1, 1)])
  tight = terrain.mesh_of_at_most(6)
  expect counts_by_tile(tight) == [4, 2] and tight.error == 80.0

  ample = terrain.mesh_of_at_most(8)
  expect counts_by_tile(ample) == [4, 4] and ample.error == 0.0
  expect terrain.mesh_of_at_most(5) fails BudgetTooSmall { budget: 5, minimum: 6 }
}

test "a pin on a border splits both tiles" {
  tiles = [0, 1].map(column => {
    Tile.sampled(i32(column), 0, 5, (x, y) => if (x, y) == (4, 1) { 6 } else { 0 })
  })

  mesh = Terrain.with_pins(tiles, [pin_at(4, 1)]).mesh_within(F64.infinity())
  expect counts_by_tile(mesh) == [9, 9] and mesh.error == 0.0 and mesh.height_at(4.0, 1.0) == 6.0
  check_rules(tiles, mesh)
}

test "a pinned spike is kept, even far from the focus" {
  tiles = spiked_tiles()
  terrain = Terrain.with_pins(tiles, [pin_at(249, 7)])
  loose = terrain.mesh_within(10.0)
  expect loose.triangles.size == 69 and loose.error == 10.0
  expect loose.height_at(15.0, 7.0) == 0.0 and loose.height_at(249.0, 7.0) == 10.0

  focuses = [focus_at(15.0, 7.0, 4.0)]
  focused = terrain.focused_mesh_within(focuses, 1.0)
  expect focused.triangles.size == 107 and focused.error == 0.0 and focused.near_error == 0.0
  expect Terrain(tiles).focused_mesh_within(focuses, 1.0).triangles.size == 70
}

test "a pin in a bowl takes only the splits that lead to it" {
  tile = Tile.sampled(-1, 0, 129, (x, y) => i32(x * x + y * y))
  (tolerance, count, error) = each((F64.infinity(), 116, 1024.0), (100.0, 310, 64.0))
  mesh = Terrain.with_pins([tile], [pin_at(-37, 90)]).mesh_within(tolerance)
  expect mesh.triangles.size == count and mesh.error == error
  expect mesh.height_at(-37.0, 90.0) == 9469.0
}

test "the first pin that's on no tile is refused, after the tiles are checked" {
  pins = [pin_at(1, 1), pin_at(3, 1), pin_at(-1, 0)]
  expect Terrain.with_pins([bump(0, 8), bump(50, 80)], pins) fails BadPin { position: 1 }
  expect Terrain.with_pins([], [pin_at(0, 0)]) fails BadPin { position: 0 }
  expect Terrain.with_pins([bump(0, 8), bump(0, 8)], [pin_at(9, 9)]) fails TileError.overlap(0, 1)
  expect "{BadPin { position: 1 }}" == "pin 1 is on no tile"
}

test "a lone flat tile gives two triangles, even with every sample pinned" {
  tilt = each(0, 3)
  tile = Tile.sampled(-1, 0, 17, (x, y) => i32(700 + tilt * (x - 2 * y)))
  pins = List.filled_by(17 * 17, i => pin_at(i % 17 - 16, i / 17))
  terrain = Terrain.with_pins([tile], pins)
  for mesh in [
    terrain.mesh_within(0.0),
    terrain.mesh_within(F64.infinity()),
    terrain.mesh_of_at_most(2),
    terrain.focused_mesh_within([focus_at(-3.0, 4.0, 1.0)], 1.0),
  ] {
    expect mesh.triangles.size == 2 and mesh.error == 0.0
    for i, pin in pins {
      expect mesh.height_at(F64(pin.x), F64(pin.y)) == F64(tile.heights[i])
    }
  }
}

fn wide_bump() -> Tile {
  Tile.sampled(0, 0, 5, (x, y) => if (x, y) == (2, 2) { 8 } else { 0 })
}

test "a pin that the coarsest mesh passes through is still kept when its triangle is split" {
  // The center is 8 high, so the triangles that meet there pass 4 above the pin.
  tile = wide_bump()
  terrain = Terrain.with_pins([tile], [pin_at(1, 1)])
  expect Terrain([tile]).mesh_within(8.0).height_at(1.0, 1.0) == 0.0
  expect Terrain([tile]).mesh_within(7.0).height_at(1.0, 1.0) == 4.0
  expect terrain.mesh_within(each(7.0, 8.0)).height_at(1.0, 1.0) == 0.0
}

test "a pin that the coarsest mesh passes through can still raise the least budget" {
  terrain = Terrain.with_pins([wide_bump()], [pin_at(1, 1)])
  for budget in [2, 7] {
    expect terrain.mesh_of_at_most(budget) fails BudgetTooSmall { budget, minimum: 8 }
  }

  mesh = terrain.mesh_of_at_most(8)
  expect mesh.triangles.size == 8 and mesh.error == 4.0
  expect mesh.height_at(1.0, 1.0) == 0.0 and mesh.height_at(3.0, 3.0) == 4.0
}
