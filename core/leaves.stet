// The triangles that a cutoff leaves. This is only for proofs, and is never run.

import ./patch { Patch }
import ./rank { Rank, is_cut }
import ./triangle { Triangle, halves_of }

// The pieces that a triangle ends up in, in the order of the mesh.
pub spec fn leaves(patch: Patch, triangle: Triangle, cutoff: Rank) -> [Triangle] {
  decreases triangle.splits_left()
  claim result.size >= 1

  if not is_cut(patch, triangle, cutoff) { return [triangle] }
  (earlier, later) = triangle.halves_along_curve()
  leaves(patch, earlier, cutoff) + leaves(patch, later, cutoff)
}

pub spec fn leaves_of_tile(patch: Patch, cutoff: Rank) -> [Triangle] {
  leaves(patch, halves_of(patch.square)[0], cutoff)
    + leaves(patch, halves_of(patch.square)[1], cutoff)
}

pub spec fn triangle_count(patches: [Patch], cutoff: Rank) -> Int {
  patches.sum(patch => leaves_of_tile(patch, cutoff).size)
}

pub proof fn every_tile_has_two(patches: [Patch], cutoff: Rank) {
  claim triangle_count(patches, cutoff) >= 2 * patches.size
}

pub proof fn an_earlier_cutoff_leaves_fewer(patches: [Patch], early: Rank, late: Rank) {
  require early.is_no_later_than(late)
  claim triangle_count(patches, early) <= triangle_count(patches, late)

  prove every patch in patches {
    leaves_of_tile(patch, early).size <= leaves_of_tile(patch, late).size
  } by {
    fewer_leaves(patch, halves_of(patch.square)[0], early, late)
    fewer_leaves(patch, halves_of(patch.square)[1], early, late)
  }
}

proof fn fewer_leaves(patch: Patch, triangle: Triangle, early: Rank, late: Rank) {
  require early.is_no_later_than(late)
  decreases triangle.splits_left()
  claim leaves(patch, triangle, early).size <= leaves(patch, triangle, late).size

  if is_cut(patch, triangle, early) {
    fewer_leaves(patch, triangle.first_half(), early, late)
    fewer_leaves(patch, triangle.second_half(), early, late)
  }
}
