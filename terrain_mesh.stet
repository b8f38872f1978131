// Approximates tiles of heights with nested right triangles: big ones on flat ground, small ones on
// rough ground, and no cracks within or between tiles.
//
// Each call claims what one use of it gives, and laws.stet says how two of them compare.

pub module

// `must not panic` would also apply to the closures that callers give to Tile.sampled.
must only panic explicitly

part laws

import ./core/budget { cutoff_within, is_least_error, the_latest_cutoff_is_best }
import ./core/flat { is_flat }
import ./core/focus { View, are_outdone_by, are_valid_focuses, is_refusal_of, view_of }
import ./core/layout { Layout, max_samples }
import ./core/leaves
import ./core/mesh { errors_of }
import ./core/needs { are_made_from, are_measured, measure }
import ./core/patch { Patch }
import ./core/pins { are_pinned, check_pins }
import ./core/promises { is_a_sample, keeps_its_promises, the_promises_are_kept }
import ./core/rank { Rank, cutoff_for }
import ./core/tiles { are_valid_tiles }
import ./core/vertices

pub type Tile = tiles.Tile
pub type TileError = tiles.TileError
pub type Pin = pins.Pin
pub type BadPin = pins.BadPin
pub type Focus = focus.Focus
pub type FocusError = focus.FocusError
pub type Mesh = mesh.Mesh
pub type Vertex = vertices.Vertex
pub type Slope = mesh.Slope

// A tolerance was negative, or not a number.
pub data BadTolerance { tolerance: F64 }

BadTolerance is Shown {
  fn text(self) -> Text { "a tolerance has to be 0 or more, and not {@tolerance}" }
}

// The coarsest mesh has `minimum` triangles: two for each tile, and more where tiles of different
// widths meet or pins need them.
pub data BudgetTooSmall { budget: Int, minimum: Size }

BudgetTooSmall is Shown {
  fn text(self) -> Text {
    "these tiles need at least {@minimum} triangles, and the budget is {@budget}"
  }
}

// Tiles that have been measured together, from which any number of meshes can be extracted.
pub type Terrain {
  patches: List<Patch>,
  layout: Layout,
  tiles: ProofOnly<List<Tile>>,
  pins: ProofOnly<List<Pin>>,
}
  claim tiles.fit_together(@tiles, @layout.squares)
  claim @tiles.sum(tile => tile.heights.size) <= max_samples
  claim are_made_from(@patches, @tiles, @layout.squares) and are_measured(@patches)
  claim are_pinned(@patches, @pins)
  claim if @tiles.size == 1 and is_flat(@layout.squares[0], @tiles[0].heights) {
    @patches[0].needs_only_corners()
  }

// Measures the tiles. They may be in any order, differ in width and leave gaps, but they can't
// overlap, and where they touch, their heights have to agree.
pub fn Terrain.new(take all_tiles: List<Tile>) -> Terrain fails TileError {
  claim succeeds == are_valid_tiles(old all_tiles, 1 << 31)
  claim if succeeds { result.tiles == old all_tiles and result.pins.is_empty() }
  claim never panics
  claim terminates

  layout = tiles.arrange(all_tiles, max_samples)
  Terrain {
    tiles: proof_only(all_tiles),
    pins: proof_only([]),
    patches: measure(all_tiles, layout, []),
    layout,
  }
}

// Measures the tiles in the same way, and pins some of their samples. In every mesh of this
// terrain, the height at a pin is exactly that sample's. The tiles are checked before the pins.
pub fn Terrain.with_pins(take all_tiles: List<Tile>, all_pins: [Pin]) -> Terrain
    fails TileError | BadPin {
  spec tiles_are_valid = are_valid_tiles(old all_tiles, 1 << 31)
  claim succeeds == (tiles_are_valid and every pin in all_pins { is_a_sample(pin, old all_tiles) })
  claim if succeeds { result.tiles == old all_tiles and result.pins == all_pins }
  claim if fails TileError(_) { not tiles_are_valid }
  claim if fails BadPin(refusal) {
    tiles_are_valid
      and refusal.position < all_pins.size
      and not is_a_sample(all_pins[refusal.position], old all_tiles)
      and every i in 0..refusal.position { is_a_sample(all_pins[i], old all_tiles) }
  }

  claim never panics
  claim terminates

  layout = tiles.arrange(all_tiles, max_samples)
  proof promises.the_squares_have_the_samples(all_tiles, layout.squares, all_pins)
  check_pins(all_pins, layout)
  Terrain {
    tiles: proof_only(all_tiles),
    pins: proof_only(all_pins),
    patches: measure(all_tiles, layout, all_pins),
    layout,
  }
}

// Extracts a mesh whose error is at most the tolerance, which is in the same unit as the heights.
pub fn Terrain.mesh_within(self, tolerance: F64) -> Mesh fails BadTolerance {
  claim succeeds == (tolerance >= 0.0)
  claim if succeeds {
    result.error <= tolerance and result.near_error == result.error
  }

  claim if succeeds {
    @matches_cutoff(result, View.ordinary(), cutoff_for(tolerance))
  }

  claim if succeeds { keeps_its_promises(result, @tiles, @pins, []) }
  claim never panics except ["deep recursion"]
  claim terminates

  @extract_within(View.ordinary(), tolerance)
}

// Extracts a mesh that's fine near the focuses and coarser away from them. Each sample is within
// the tolerance times its looseness, which is its distance from a focus over that focus's radius,
// for the focus that makes that least, but never less than 1.
pub fn Terrain.focused_mesh_within(self, focuses: [Focus], tolerance: F64) -> Mesh
    fails FocusError | BadTolerance {
  claim succeeds == (are_valid_focuses(focuses) and tolerance >= 0.0)
  claim if fails FocusError(refusal) { is_refusal_of(focuses, refusal) }
  claim if fails BadTolerance(_) { are_valid_focuses(focuses) }
  claim if succeeds { result.near_error <= tolerance }
  claim if succeeds {
    @matches_cutoff(result, view_of(focuses), cutoff_for(tolerance))
  }

  claim if succeeds { keeps_its_promises(result, @tiles, @pins, focuses) }
  claim never panics except ["deep recursion"]
  claim terminates

  @extract_within(View(focuses), tolerance)
}

// Extracts a mesh of at most `budget` triangles, whose reported error is as low as that allows. It
// leaves at most one of them unused, unless it's exact with fewer.
pub fn Terrain.mesh_of_at_most(self, budget: Int) -> Mesh fails BudgetTooSmall {
  claim succeeds == (budget >= @least_budget())
  claim if fails BudgetTooSmall(refusal) {
    refusal.budget == budget and refusal.minimum == @least_budget()
  }

  claim if succeeds {
    result.triangles.size <= budget and result.near_error == result.error
  }

  claim if succeeds {
    is_least_error(@patches, View.ordinary(), budget, errors_of(result))
  }

  claim if succeeds { keeps_its_promises(result, @tiles, @pins, []) }
  claim never panics except ["deep recursion"]
  claim terminates

  @extract_at_most(View.ordinary(), budget)
}

// Extracts a mesh of at most `budget` triangles, whose near error is as low as that allows with
// these focuses. It leaves at most one of them unused, unless it's exact with fewer.
pub fn Terrain.focused_mesh_of_at_most(self, focuses: [Focus], budget: Int) -> Mesh
    fails FocusError | BudgetTooSmall {
  claim succeeds == (are_valid_focuses(focuses) and budget >= @least_budget())
  claim if fails FocusError(refusal) { is_refusal_of(focuses, refusal) }
  claim if fails BudgetTooSmall(refusal) {
    are_valid_focuses(focuses) and refusal.budget == budget and refusal.minimum == @least_budget()
  }

  claim if succeeds { result.triangles.size <= budget }
  claim if succeeds {
    is_least_error(@patches, view_of(focuses), budget, errors_of(result))
  }

  claim if succeeds { keeps_its_promises(result, @tiles, @pins, focuses) }
  claim never panics except ["deep recursion"]
  claim terminates

  proof if are_valid_focuses(focuses) {
    leaves.focuses_change_no_extreme(@patches, view_of(focuses), F64.infinity())
  }

  @extract_at_most(View(focuses), budget)
}

// The number of triangles at an infinite tolerance, without focuses.
spec fn Terrain.least_budget(self) -> Int {
  leaves.triangle_count(@patches, View.ordinary(), cutoff_for(F64.infinity()))
}

// Says that the mesh has the size and the errors that this cutoff leaves, which the laws compare.
spec fn Terrain.matches_cutoff(self, extracted: Mesh, view: View, cutoff: Rank) -> Bool {
  extracted.triangles.size == leaves.triangle_count(@patches, view, cutoff)
    and errors_of(extracted) == leaves.errors_in_all(@patches, view, cutoff)
}

fn Terrain.extract_within(self, view: View, tolerance: F64) -> Mesh fails BadTolerance {
  if tolerance.is_nan() or tolerance < 0.0 { fail BadTolerance { tolerance } }
  @extract(view, cutoff_for(tolerance))
}

fn Terrain.extract_at_most(self, view: View, budget: Int) -> Mesh fails BudgetTooSmall {
  cutoff = cutoff_within(@patches, view, budget) else {
    coarsest = @extract(view, cutoff_for(F64.infinity()))
    fail BudgetTooSmall { budget, minimum: coarsest.triangles.size }
  }

  proof the_latest_cutoff_is_best(@patches, view, cutoff, budget)
  @extract(view, cutoff)
}

fn Terrain.extract(self, view: View, cutoff: Rank) -> Mesh {
  proved require 0.0 <= cutoff.need <= F64.max_value()
  claim keeps_its_promises(result, @tiles, @pins, view.focuses)
  claim @matches_cutoff(result, view, cutoff) and result.near_error <= cutoff.need

  prove @patches.sum(patch => patch.heights.size) == @tiles.sum(tile => tile.heights.size)
  extracted = mesh.extract(@patches, @layout, view, cutoff)
  proof the_promises_are_kept(extracted, @tiles, @pins, @patches, view, cutoff)
  extracted
}
