import ../terrain_mesh { BudgetTooSmall, Terrain, Tile }
import ./lands { Land, bump, checkered_tiles }
import ./plain { Spot, plain_vertices_for_budget }
import ./rules { check_rules, corners_of, spots_of }
import ./spending { check_spending, least_budget, rising_budgets, some_budget }

test "a budget has to cover the coarsest mesh" (land: Land) {
  terrain = Terrain(land.tiles())
  minimum = least_budget(terrain)
  expect terrain.mesh_of_at_most(minimum).triangles.size == minimum
  for budget in [minimum - 1, -1, Int.min_value()] {
    expect terrain.mesh_of_at_most(budget) fails BudgetTooSmall { budget, minimum }
  }
}

test "a refusal says how many triangles are needed" {
  refusal = BudgetTooSmall { budget: 3, minimum: 4 }
  expect "{refusal}" == "these tiles need at least 4 triangles, and the budget is 3"
}

test "a budget isn't spent on flat ground" {
  terrain = Terrain([Tile.sampled(0, 0, 33, (_, _) => 7)])
  expect terrain.mesh_of_at_most(each(2, 3, 1000, Int.max_value())).triangles.size == 2
  expect Terrain([]).mesh_of_at_most(each(0, 10)).triangles.is_empty()
}

test "every budget is used, even where all the needs are the same" {
  tiles = checkered_tiles()
  terrain = Terrain(tiles)
  for budget in 4..=64 {
    mesh = terrain.mesh_of_at_most(budget)
    expect budget - 1 <= mesh.triangles.size <= budget
    check_rules(tiles, mesh)
  }
}

test "a larger budget can be farther from a sample, though it reports no more error" {
  profile: [i32; 5] = [0, -8, 8, 0, 0]
  (budget, count, height) = each((2, 2, 0.0), (3, 2, 0.0), (4, 4, 4.0))
  mesh = Terrain([Tile.sampled(0, 0, 5, (x, _) => profile[x])]).mesh_of_at_most(budget)
  expect mesh.triangles.size == count and mesh.height_at(1.0, 2.0) == height and mesh.error == 12.0
}

// Lists the vertices that a budget adds to those of a smaller one.
fn bought(terrain: Terrain, had: Int, budget: Int) -> List<Spot> {
  before = spots_of(terrain.mesh_of_at_most(had))
  spots_of(terrain.mesh_of_at_most(budget)).difference(before).keys()
}

test "of equal needs, the larger triangle is split first, then the lowest y, then the lowest x" {
  // Each tile has the same bump in its center, which takes two more triangles.
  places: List<(i32, i32)> = [(2, 0), (-2, 2), (0, 0), (4, -2)]
  var tiles = places.map(((column, row)) => Tile { ..bump(column, 8), row })
  tiles.push(Tile.sampled(5, 5, 5, (x, y) => i32(8 - 4 * max((x - 22).abs(), (y - 22).abs()))))

  terrain = Terrain(tiles)
  expect [12, 14, 16, 18, 20].flat_map(budget => bought(terrain, budget - 2, budget))
    == [(22, 22), (9, -3), (1, 1), (5, 1), (-3, 5)]
}

test "a budget's vertices are the plain version's" (land: Land, extra: u16) {
  tiles = land.tiles()
  terrain = Terrain(tiles)
  budget = some_budget(terrain, extra)
  expect spots_of(terrain.mesh_of_at_most(budget)) == plain_vertices_for_budget(tiles, budget)
}

test "a budget's mesh keeps the rules, and no tolerance does better" (land: Land, extra: u16) {
  tiles = land.tiles()
  terrain = Terrain(tiles)
  budget = some_budget(terrain, extra)
  mesh = terrain.mesh_of_at_most(budget)
  check_rules(tiles, mesh)
  expect mesh.near_error == mesh.error
  check_spending(terrain, budget, mesh, tolerance => terrain.mesh_within(tolerance))
}

test "a larger budget keeps every vertex, and never reports more error" (land: Land) {
  terrain = Terrain(land.tiles())
  var previous = terrain.mesh_within(F64.infinity())
  for budget in rising_budgets(terrain) {
    mesh = terrain.mesh_of_at_most(budget)
    expect mesh.error <= previous.error and Set.of(mesh.vertices).has_all(Set.of(previous.vertices))
    previous = mesh
  }
}

test "the order of the tiles doesn't change the mesh" (land: Land, extra: u8) {
  tiles = land.tiles()
  budget = least_budget(Terrain(tiles)) + extra
  forward = Terrain(tiles).mesh_of_at_most(budget)
  backward = Terrain(tiles.reversed()).mesh_of_at_most(budget)
  expect Set.of(corners_of(forward)) == Set.of(corners_of(backward))
}
