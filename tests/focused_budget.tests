import ../terrain_mesh { BudgetTooSmall, FocusError, Terrain, Tile }
import ./lands { Land, bump, checkered_tiles, focus_at, made_up_focuses }
import ./rules { check_focused_rules, corners_of, counts_by_tile }
import ./spending { check_spending, least_budget, rising_budgets, some_budget }

test "a budget is spent on a low bump near the focus, before a high one far away" {
  terrain = Terrain([bump(0, 8), bump(50, 80)])
  focuses = [focus_at(1.0, 1.0, 2.0)]
  mesh = terrain.focused_mesh_of_at_most(focuses, each(6, 7))
  expect counts_by_tile(mesh) == [4, 2] and mesh.error == 80.0
  expect mesh.near_error == terrain.focused_mesh_within(focuses, 2.0).near_error
  expect terrain.focused_mesh_of_at_most(focuses, 3) fails BudgetTooSmall { budget: 3, minimum: 4 }

  everywhere = terrain.focused_mesh_of_at_most([focus_at(1.0, 1.0, F64.infinity())], 6)
  expect counts_by_tile(everywhere) == [2, 4]
  expect everywhere.error == 8.0 and everywhere.near_error == 8.0
}

test "focuses are refused before the budget is looked at" {
  terrain = Terrain([bump(0, 8)])
  budget = each(-1, 100)
  expect terrain.focused_mesh_of_at_most([], budget) fails FocusError.no_focuses

  mixed = [focus_at(0.0, 0.0, 1.0), focus_at(0.0, 0.0, 0.0), focus_at(F64.nan(), 0.0, 1.0)]
  expect terrain.focused_mesh_of_at_most(mixed, budget) fails FocusError.bad_focus(1)
}

test "no tiles give an empty mesh, even with enough focuses to be grouped" {
  (terrain, focuses) = (Terrain([]), List.filled_by(40, i => focus_at(F64(i), 0.0, 1.0)))
  for mesh in [
    terrain.focused_mesh_within(focuses, 0.0),
    terrain.focused_mesh_of_at_most(focuses, 0),
  ] {
    expect mesh.triangles.is_empty() and mesh.vertices.is_empty()
    expect mesh.error == 0.0 and mesh.near_error == 0.0
  }

  expect terrain.focused_mesh_of_at_most(focuses, -1) fails BudgetTooSmall {
    budget: -1,
    minimum: 0,
  }
}

test "focuses don't change the least budget" (land: Land, seed: u32) {
  (terrain, focuses) = (Terrain(land.tiles()), made_up_focuses(seed))
  minimum = least_budget(terrain)
  expect terrain.focused_mesh_of_at_most(focuses, minimum).triangles.size == minimum
  for budget in [minimum - 1, Int.min_value()] {
    expect terrain.focused_mesh_of_at_most(focuses, budget) fails BudgetTooSmall { budget, minimum }
  }
}

test "every budget is used with no cracks, even if the focus is too far off to tell tiles apart" {
  tiles = checkered_tiles()
  terrain = Terrain(tiles)
  far = each(1.0e15, 1.0e16, 3.0e17, 1.0e29, 1.0e300)
  focuses = [focus_at(far, -0.7 * far, each(1.0e-300, 3.0))]
  for budget in 4..=64 {
    mesh = terrain.focused_mesh_of_at_most(focuses, budget)
    expect budget - 1 <= mesh.triangles.size <= budget
    check_focused_rules(tiles, focuses, mesh)
  }
}

test "a focused budget's mesh keeps the rules, and no tolerance does better" (
  land: Land,
  seed: u32,
  extra: u16,
) {
  (tiles, focuses) = (land.tiles(), made_up_focuses(seed))
  terrain = Terrain(tiles)
  budget = some_budget(terrain, extra)
  mesh = terrain.focused_mesh_of_at_most(focuses, budget)
  check_focused_rules(tiles, focuses, mesh)
  expect terrain.focused_mesh_within(focuses, mesh.near_error).triangles.size <= mesh.triangles.size
  expect corners_of(terrain.focused_mesh_of_at_most(focuses.reversed(), budget)) == corners_of(mesh)
  check_spending(
    terrain,
    budget,
    mesh,
    tolerance => terrain.focused_mesh_within(focuses, tolerance),
  )
}

test "with the same focuses, a larger budget never reports more of either error" (
  land: Land,
  seed: u32,
) {
  (terrain, focuses) = (Terrain(land.tiles()), made_up_focuses(seed))
  var previous = terrain.focused_mesh_within(focuses, F64.infinity())
  for budget in rising_budgets(terrain) {
    mesh = terrain.focused_mesh_of_at_most(focuses, budget)
    expect mesh.error <= previous.error and mesh.near_error <= previous.near_error
    previous = mesh
  }
}

test "a radius that holds all the tiles gives the ordinary mesh for a budget" (
  land: Land,
  seed: u32,
  extra: u8,
) {
  terrain = Terrain(land.tiles())
  budget = least_budget(terrain) + extra
  mesh =
    terrain.focused_mesh_of_at_most(made_up_focuses(seed) + [focus_at(14.0, 24.0, 50.0)], budget)
  ordinary = terrain.mesh_of_at_most(budget)
  expect corners_of(mesh) == corners_of(ordinary)
  expect mesh.error == ordinary.error and mesh.near_error == ordinary.error
}
