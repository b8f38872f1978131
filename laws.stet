// The promises that compare two calls, or are about a special kind of terrain. Nothing here is ever
// run, and callers can cite each one in their own proofs.

part of terrain_mesh

pub proof fn no_pins_change_nothing(all_tiles: List<Tile>) {
  claim if Terrain(all_tiles) returns bare and Terrain.with_pins(all_tiles, []) returns pinned {
    identical(pinned, bare)
  }
}

pub proof fn loosening_never_adds_a_triangle(terrain: Terrain, tight: F64, loose: F64) {
  require 0.0 <= tight <= loose
  claim if terrain.mesh_within(tight) returns fine and terrain.mesh_within(loose) returns coarse {
    coarse.triangles.size <= fine.triangles.size
  }

  leaves.an_earlier_cutoff_leaves_fewer(
    terrain.patches,
    View.ordinary(),
    cutoff_for(loose),
    cutoff_for(tight),
  )
}

pub proof fn loosening_never_adds_a_focused_triangle(
  terrain: Terrain,
  focuses: [Focus],
  tight: F64,
  loose: F64,
) {
  require are_valid_focuses(focuses), 0.0 <= tight <= loose
  claim if terrain.focused_mesh_within(focuses, tight) returns fine
      and terrain.focused_mesh_within(focuses, loose) returns coarse {
    coarse.triangles.size <= fine.triangles.size
  }

  leaves.an_earlier_cutoff_leaves_fewer(
    terrain.patches,
    view_of(focuses),
    cutoff_for(loose),
    cutoff_for(tight),
  )
}

pub proof fn a_lone_flat_tile_gives_two_triangles(terrain: Terrain, tolerance: F64) {
  require terrain.tiles.size == 1,
    is_flat(terrain.layout.squares[0], terrain.tiles[0].heights),
    tolerance >= 0.0
  claim if terrain.mesh_within(tolerance) returns extracted {
    extracted.triangles.size == 2 and extracted.error == 0.0
  }

  leaves.corners_alone_give_two(terrain.patches, View.ordinary(), cutoff_for(tolerance))
}

pub proof fn a_lone_flat_tile_ignores_focuses(terrain: Terrain, focuses: [Focus], tolerance: F64) {
  require terrain.tiles.size == 1, is_flat(terrain.layout.squares[0], terrain.tiles[0].heights)
  require are_valid_focuses(focuses), tolerance >= 0.0
  claim if terrain.focused_mesh_within(focuses, tolerance) returns extracted {
    extracted.triangles.size == 2 and extracted.error == 0.0 and extracted.near_error == 0.0
  }

  leaves.corners_alone_give_two(terrain.patches, view_of(focuses), cutoff_for(tolerance))
}

pub proof fn the_extreme_tolerances_ignore_focuses(
  terrain: Terrain,
  focuses: [Focus],
  tolerance: F64,
) {
  require are_valid_focuses(focuses), tolerance == 0.0 or tolerance == F64.infinity()
  claim if terrain.focused_mesh_within(focuses, tolerance) returns focused
      and terrain.mesh_within(tolerance) returns ordinary {
    focused.triangles.size == ordinary.triangles.size and (tolerance > 0.0 or focused.error == 0.0)
  }

  leaves.focuses_change_no_extreme(terrain.patches, view_of(focuses), tolerance)
}

pub proof fn more_or_wider_focuses_never_remove_a_triangle(
  terrain: Terrain,
  before: [Focus],
  after: [Focus],
  tolerance: F64,
) {
  require are_valid_focuses(before), are_valid_focuses(after), are_outdone_by(before, after)
  claim if terrain.focused_mesh_within(before, tolerance) returns coarse
      and terrain.focused_mesh_within(after, tolerance) returns fine {
    coarse.triangles.size <= fine.triangles.size
  }

  leaves.a_narrower_view_leaves_fewer(
    terrain.patches,
    view_of(before),
    view_of(after),
    cutoff_for(tolerance),
  )
}

pub proof fn a_larger_budget_never_reports_more_error(terrain: Terrain, small: Int, large: Int) {
  require small <= large
  claim if terrain.mesh_of_at_most(small) returns coarse
      and terrain.mesh_of_at_most(large) returns fine {
    fine.error <= coarse.error
  }
}

pub proof fn a_larger_focused_budget_never_reports_more_error(
  terrain: Terrain,
  focuses: [Focus],
  small: Int,
  large: Int,
) {
  require small <= large
  claim if terrain.focused_mesh_of_at_most(focuses, small) returns coarse
      and terrain.focused_mesh_of_at_most(focuses, large) returns fine {
    fine.error <= coarse.error and fine.near_error <= coarse.near_error
  }
}

pub proof fn no_tolerance_beats_a_budget(terrain: Terrain, tolerance: F64, budget: Int) {
  claim if terrain.mesh_within(tolerance) returns within
      and terrain.mesh_of_at_most(budget) returns budgeted {
    within.triangles.size > budget or budgeted.error <= within.error
  }
}

pub proof fn no_tolerance_beats_a_focused_budget(
  terrain: Terrain,
  focuses: [Focus],
  tolerance: F64,
  budget: Int,
) {
  claim if terrain.focused_mesh_within(focuses, tolerance) returns within
      and terrain.focused_mesh_of_at_most(focuses, budget) returns budgeted {
    within.triangles.size > budget or budgeted.near_error <= within.near_error
  }
}
