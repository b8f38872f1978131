// Chooses budgets for the tests, and checks how they're spent, with focuses or without.

import ../terrain_mesh { Mesh, Terrain }

pub fn least_budget(terrain: Terrain) -> Int { terrain.mesh_within(F64.infinity()).triangles.size }

fn exact_budget(terrain: Terrain) -> Int { terrain.mesh_within(0.0).triangles.size }

// Returns a budget from the least that's accepted to a little more than the exact mesh needs.
pub fn some_budget(terrain: Terrain, extra: u16) -> Int {
  least = least_budget(terrain)
  least + extra % (exact_budget(terrain) - least + 3)
}

// These rise from just over the least budget, by small steps and then by large ones.
pub fn rising_budgets(terrain: Terrain) -> List<Int> {
  least = least_budget(terrain)
  [1, 2, 3, 4, 10, 11, 50, 200, 700, 2000].map(extra => least + extra)
}

// Checks that the mesh is exact if the budget allows that. Otherwise it has to use the budget, and
// any tolerance that's below its near error has to need more.
pub fn check_spending(terrain: Terrain, budget: Int, mesh: Mesh, mesh_within: fn(F64) -> Mesh) {
  most = exact_budget(terrain)
  if budget >= most {
    expect mesh.triangles.size == most and mesh.error == 0.0 and mesh.near_error == 0.0
  } else {
    expect budget - 1 <= mesh.triangles.size <= budget
    expect mesh_within(mesh.near_error.nextafter(0.0)).triangles.size > budget
  }
}
