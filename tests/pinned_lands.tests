import ../terrain_mesh { BadPin, BudgetTooSmall, Mesh, Pin, Terrain, Tile }
import ./lands { Land, made_up_focuses, made_up_pins, pin_at, tolerances }
import ./plain { middle_of, plain_mesh, plain_needs, plain_vertices_for_budget, samples_of }
import ./rules { check_focused_rules, check_rules, corners_of, spots_of }
import ./spending { least_budget }

fn check_heights_at_pins(tiles: [Tile], pins: [Pin], mesh: Mesh) {
  samples = samples_of(tiles)
  for pin in pins {
    height = samples.get((pin.x, pin.y)) else panic("a pin is on a tile")
    expect mesh.height_at(F64(pin.x), F64(pin.y)) == F64(height)
  }
}

test "a mesh by tolerance keeps its pins and the other rules" (land: Land, seed: u32, choice: u8) {
  (tiles, focuses) = (land.tiles(), made_up_focuses(seed))
  pins = made_up_pins(tiles, seed)
  (terrain, tolerance) = (Terrain.with_pins(tiles, pins), tolerances[choice % tolerances.size])
  (mesh, focused) =
    (terrain.mesh_within(tolerance), terrain.focused_mesh_within(focuses, tolerance))
  expect mesh.error <= tolerance and focused.near_error <= tolerance
  check_rules(tiles, mesh)
  check_focused_rules(tiles, focuses, focused)
  check_heights_at_pins(tiles, pins, mesh)
  check_heights_at_pins(tiles, pins, focused)
}

test "a budget keeps its pins, and is spent as the plain version spends it" (
  land: Land,
  seed: u32,
  extra: u8,
) {
  (tiles, focuses) = (land.tiles(), made_up_focuses(seed))
  pins = made_up_pins(tiles, seed)
  terrain = Terrain.with_pins(tiles, pins)
  minimum = least_budget(terrain)
  expect terrain.mesh_of_at_most(minimum - 1) fails BudgetTooSmall { budget: minimum - 1, minimum }
  expect terrain.focused_mesh_of_at_most(focuses, -1) fails BudgetTooSmall { budget: -1, minimum }

  for budget in [minimum, minimum + extra] {
    for mesh in [
      terrain.mesh_of_at_most(budget),
      terrain.focused_mesh_of_at_most(focuses, budget),
    ] {
      expect mesh.triangles.size <= budget
      expect mesh.triangles.size >= budget - 1 or mesh.error == 0.0
      check_heights_at_pins(tiles, pins, mesh)
    }
  }

  expect spots_of(terrain.mesh_of_at_most(minimum + extra))
    == plain_vertices_for_budget(tiles, minimum + extra, pins)
}

test "a pinned mesh is the plain version's, and its error is that of the splits that it leaves out" (
  land: Land,
  seed: u32,
) {
  tiles = land.tiles()
  pins = made_up_pins(tiles, seed)
  terrain = Terrain.with_pins(tiles, pins)
  (needs, unpinned) = (plain_needs(tiles, pins), plain_needs(tiles))
  for tolerance in tolerances {
    expected = plain_mesh(tiles, needs, min(tolerance, F64.max_value()))
    mesh = terrain.mesh_within(tolerance)
    expect mesh.triangles.size == expected.size and Set.of(corners_of(mesh)) == Set.of(expected)

    left_out = expected.filter_map(corners => unpinned.get(try middle_of(corners)))
    expect mesh.error == (left_out.max() else 0.0)
  }
}

test "pins keep every split, and add no more than would make them vertices" (
  land: Land,
  seed: u32,
) {
  (tiles, focuses) = (land.tiles(), made_up_focuses(seed))
  pins = made_up_pins(tiles, seed)
  (bare, pinned) = (Terrain(tiles), Terrain.with_pins(tiles, pins))
  needs = plain_needs(tiles, vertices: pins)
  for tolerance in tolerances {
    for (before, after) in [
      (bare.mesh_within(tolerance), pinned.mesh_within(tolerance)),
      (
        bare.focused_mesh_within(focuses, tolerance),
        pinned.focused_mesh_within(focuses, tolerance),
      ),
    ] {
      expect spots_of(after).has_all(spots_of(before))
      for spot in spots_of(after).difference(spots_of(before)) {
        expect tolerance > 0.0 and needs.get(spot) == F64.infinity()
      }
    }
  }
}

test "the order of the pins, repeats and an empty list change nothing" (land: Land, seed: u32) {
  tiles = land.tiles()
  pins = made_up_pins(tiles, seed)
  for (one, other) in [
    (Terrain.with_pins(tiles, pins), Terrain.with_pins(tiles, pins.reversed() + pins)),
    (Terrain(tiles), Terrain.with_pins(tiles, [])),
  ] {
    for tolerance in tolerances {
      (a, b) = (one.mesh_within(tolerance), other.mesh_within(tolerance))
      expect a.vertices == b.vertices and a.triangles == b.triangles and a.error == b.error
    }
  }
}

test "a list is refused for its first pin that isn't a sample" (
  land: Land,
  nearby: List<(i8, i8)>,
  anywhere: Pin,
) {
  tiles = land.tiles()
  samples = samples_of(tiles)
  pins = nearby.map(((x, y)) => pin_at(x % 18, y % 18)) + [anywhere]
  if pins.find_where(pin => not samples.has((pin.x, pin.y))) is some(position) {
    expect Terrain.with_pins(tiles, pins) fails BadPin { position }
  } else {
    expect Terrain.with_pins(tiles, pins) succeeds
  }
}
