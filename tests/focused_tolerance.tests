import ../terrain_mesh { BadTolerance, Focus, FocusError, Mesh, Terrain, Tile }
import ./lands { Land, bump, focus_at, made_up_focuses, pin_at, spiked_tiles, tolerances }
import ./plain { looseness, middle_of, plain_needs, splits_behind }
import ./rules { check_focused_rules, corners_of, counts_by_tile, leeway }

test "a bump within a radius is left out only if the tolerance is at least its height" {
  terrain = Terrain([bump(0, 8)])
  (tolerance, count, error) = each((7.0, 4, 0.0), (8.0, 2, 8.0))
  mesh = terrain.focused_mesh_within([focus_at(1.0, 1.0, 1.0)], tolerance)
  expect mesh.triangles.size == count and mesh.error == error and mesh.near_error == error
}

test "a distant bump is left out at a tighter tolerance, but never at 0" {
  terrain = Terrain([bump(0, 8)])
  coarse = terrain.focused_mesh_within([focus_at(101.0, 1.0, 10.0)], 1.0)
  expect coarse.triangles.size == 2 and coarse.error == 8.0 and 0.8 <= coarse.near_error <= 0.85
  expect coarse.height_at(1.0, 1.0) == 0.0

  fine = terrain.focused_mesh_within([focus_at(101.0, 1.0, 10.0)], 0.5)
  expect fine.triangles.size == 4 and fine.height_at(1.0, 1.0) == 8.0

  remote = [focus_at(1.0e300, 1.0, 1.0e-300)]
  expect terrain.focused_mesh_within(remote, 0.0).triangles.size == 4
  expect terrain.focused_mesh_within(remote, 5.0e-324).triangles.size == 2
}

test "a second focus keeps the detail near it too" {
  terrain = Terrain([bump(0, 8), bump(50, 80)])
  (first, second) = (focus_at(1.0, 1.0, 2.0), focus_at(101.0, 1.0, 2.0))
  one = terrain.focused_mesh_within([first], 2.0)
  expect counts_by_tile(one) == [4, 2] and one.error == 80.0 and 1.6 <= one.near_error <= 1.7

  both = terrain.focused_mesh_within(each([first, second], [second, first]), 2.0)
  expect counts_by_tile(both) == [4, 4] and both.error == 0.0 and both.near_error == 0.0
}

test "a spike near the focus is kept, with the splits that it forces, and a distant one isn't" {
  terrain = Terrain(spiked_tiles())
  expect terrain.mesh_within(1.0).triangles.size == 107

  mesh = terrain.focused_mesh_within([focus_at(15.0, 7.0, 4.0)], 1.0)
  expect mesh.triangles.size == 70 and counts_by_tile(mesh) == [24, 18] + List.filled(14, 2)
  expect mesh.error == 10.0
  expect mesh.height_at(15.0, 7.0) == 10.0 and mesh.height_at(249.0, 7.0) == 0.0
}

test "a bowl gets coarser away from a focus on a border, with no cracks" {
  set_time_limit(120s)
  tiles = List.filled_by(4, i => {
    Tile.sampled(i32(i % 2), i32(i / 2), 129, (x, y) => i32(x * x + y * y))
  })

  terrain = Terrain(tiles)
  expect terrain.mesh_within(1.0).triangles.size == 65_536

  focuses = [focus_at(128.5, 100.0, 4.0)]
  mesh = terrain.focused_mesh_within(focuses, 1.0)
  expect 5076 <= mesh.triangles.size <= 6618 and mesh.near_error == 1.0
  check_focused_rules(tiles, focuses, mesh)
}

test "the first bad focus is refused, before the tolerance is looked at" {
  terrain = Terrain(each([], [bump(0, 8)]))
  good = focus_at(0.0, 0.0, 1.0)
  tolerance = each(1.0, -1.0)
  expect terrain.focused_mesh_within([], tolerance) fails FocusError.no_focuses

  mixed = [good, focus_at(0.0, 0.0, 0.0), focus_at(F64.nan(), 0.0, 1.0)]
  expect terrain.focused_mesh_within(mixed, tolerance) fails FocusError.bad_focus(1)
  for bad in [
    focus_at(F64.infinity(), 0.0, 1.0),
    focus_at(0.0, -F64.infinity(), 1.0),
    focus_at(0.0, F64.nan(), 1.0),
    focus_at(0.0, 0.0, -1.0),
    focus_at(0.0, 0.0, F64.nan()),
  ] {
    expect terrain.focused_mesh_within([bad], tolerance) fails FocusError.bad_focus(0)
  }

  expect terrain.focused_mesh_within([good], each(-1.0, F64.nan())) fails BadTolerance { .. }
}

test "a lone flat tile gives two triangles, wherever the focuses are" (seed: u32) {
  terrain = Terrain([Tile.sampled(0, 0, 17, (x, y) => i32(3 * x - y))])
  mesh = terrain.focused_mesh_within(made_up_focuses(seed), each(0.0, 1.0))
  expect mesh.triangles.size == 2 and mesh.error == 0.0 and mesh.near_error == 0.0
}

test "every focused mesh keeps the rules" (land: Land, seed: u32, choice: u8) {
  (tiles, focuses) = (land.tiles(), made_up_focuses(seed))
  tolerance = tolerances[choice % tolerances.size]
  mesh = Terrain(tiles).focused_mesh_within(focuses, tolerance)
  expect mesh.near_error <= tolerance
  check_focused_rules(tiles, focuses, mesh)
}

test "a triangle is split only if it's out of tolerance for the least looseness near it" (
  land: Land,
  seed: u32,
) {
  (tiles, focuses) = (land.tiles(), made_up_focuses(seed))
  (terrain, needs) = (Terrain(tiles), plain_needs(tiles))
  for tolerance in [0.25, 2.75, 9000.0, 3.0e8] {
    mesh = terrain.focused_mesh_within(focuses, tolerance)
    for corners in splits_behind(tiles, Set.of(corners_of(mesh))) {
      [_, start, end] = corners
      middle = middle_of(corners) else panic("it was split")
      loose = looseness(focuses, middle, 2.0 * F64(end.0 - start.0).hypot(F64(end.1 - start.1)))
      expect needs.get(middle) is some(need) and need * leeway(loose) > tolerance * loose
    }
  }
}

test "a focused mesh changes just when the tolerance drops below its near error, and then it grows" (
  land: Land,
  seed: u32,
) {
  (terrain, focuses) = (Terrain(land.tiles()), made_up_focuses(seed))
  var mesh = terrain.focused_mesh_within(focuses, F64.infinity())
  for _ in 0..12 {
    expect terrain.focused_mesh_within(focuses, mesh.near_error).triangles == mesh.triangles
    if mesh.near_error == 0.0 { break }
    tighter = terrain.focused_mesh_within(focuses, mesh.near_error.nextafter(0.0))
    expect tighter.triangles.size > mesh.triangles.size and tighter.near_error < mesh.near_error
    mesh = tighter
  }
}

test "any focus gives the exact mesh at 0, and the coarsest at infinity" (
  land: Land,
  focus: Focus,
) {
  terrain = Terrain(land.tiles())
  for tolerance in [0.0, F64.infinity()] {
    mesh = terrain.focused_mesh_within([focus], tolerance) catch FocusError(_) { return }
    ordinary = terrain.mesh_within(tolerance)
    expect mesh.triangles == ordinary.triangles and mesh.error == ordinary.error
  }
}

fn refines(fine: Mesh, coarse: Mesh) -> Bool {
  fine.triangles.size >= coarse.triangles.size
    and Set.of(fine.vertices).has_all(Set.of(coarse.vertices))
}

test "more focuses or wider radiuses keep every vertex, and their order changes nothing" (
  land: Land,
  seed: u32,
  other: u32,
  choice: u8,
) {
  (terrain, focuses) = (Terrain(land.tiles()), made_up_focuses(seed))
  tolerance = tolerances[choice % tolerances.size]
  mesh = terrain.focused_mesh_within(focuses, tolerance)
  expect corners_of(terrain.focused_mesh_within(focuses.reversed(), tolerance)) == corners_of(mesh)
  expect refines(terrain.focused_mesh_within(made_up_focuses(other) + focuses, tolerance), mesh)

  wider = focuses.map(focus => Focus { ..focus, radius: 1.25 * focus.radius })
  expect refines(terrain.focused_mesh_within(wider, tolerance), mesh)
}

test "a radius that holds all the tiles gives the ordinary mesh" (
  land: Land,
  seed: u32,
  choice: u8,
) {
  // Each of these just reaches the farthest corner that a Land can have.
  holder = each(focus_at(14.0, 24.0, 50.0), focus_at(3.0e15 - 16.0, 4.0e15 - 16.0, 5.0e15))
  terrain = Terrain(land.tiles())
  tolerance = tolerances[choice % tolerances.size]
  mesh = terrain.focused_mesh_within(made_up_focuses(seed) + [holder], tolerance)
  ordinary = terrain.mesh_within(tolerance)
  expect corners_of(mesh) == corners_of(ordinary)
  expect mesh.error == ordinary.error and mesh.near_error == ordinary.error
}

test "each of hundreds of focuses keeps its own bump, and a wide one far away keeps them all" {
  tiles = List.filled_by(1000, i => bump(i32(50 * i), 8))
  focuses = List.filled_by(500, i => focus_at(F64(200 * i + 1), 1.0, 1.0))
  terrain = Terrain(tiles)
  mesh = terrain.focused_mesh_within(focuses, 2.0)
  expect counts_by_tile(mesh) == List.filled_by(1000, i => if i % 2 == 0 { 4 } else { 2 })
  expect mesh.error == 8.0 and 0.08 <= mesh.near_error <= 0.085

  pinned = Terrain.with_pins(tiles, [pin_at(101, 1)]).focused_mesh_within(focuses, 2.0)
  expect pinned.triangles.size == 3002 and pinned.triangles_of(1).size == 4

  exact = terrain.focused_mesh_within(focuses + [focus_at(-1.0e6, 1.0, 5.0e5)], 2.0)
  expect counts_by_tile(exact) == List.filled(1000, 4)
  expect exact.error == 0.0 and exact.near_error == 0.0
}

test "the first bad focus among thousands is named by its position in the list" {
  var towns = List.filled_by(10_000, i => {
    focus_at(F64(20 + 41 * (i / 100)), F64(20 + 41 * (i % 100)), 16.0)
  })

  towns[7000] = focus_at(0.0, 0.0, 0.0)
  towns[9000] = focus_at(F64.nan(), 0.0, 1.0)
  terrain = Terrain([bump(0, 8)])
  expect terrain.focused_mesh_within(towns, 2.0) fails FocusError.bad_focus(7000)
  expect terrain.focused_mesh_of_at_most(towns, 4) fails FocusError.bad_focus(7000)
}
