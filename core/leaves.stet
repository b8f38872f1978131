// The triangles that a cutoff leaves. This is only for proofs, and is never run.

import ./deviation { fits_within, is_at_most, scaled_gap }
import ./layout { Point }
import ./patch { Patch }
import ./rank { Rank, cutoff_for, halves_wait_for_their_parent, is_cut, is_due, rank_in }
import ./triangle { Triangle, a_split_loses_no_sample, halves_of }

// The pieces that a triangle ends up in, in the order of the mesh.
pub spec fn leaves(patch: Patch, triangle: Triangle, cutoff: Rank) -> [Triangle] {
  decreases triangle.splits_left()
  claim result.size >= 1

  if not is_cut(patch, triangle, cutoff) { return [triangle] }
  (earlier, later) = triangle.halves_along_curve()
  leaves(patch, earlier, cutoff) + leaves(patch, later, cutoff)
}

pub spec fn leaves_of_tile(patch: Patch, cutoff: Rank) -> [Triangle] {
  leaves(patch, halves_of(patch.square)[0], cutoff)
    + leaves(patch, halves_of(patch.square)[1], cutoff)
}

pub spec fn all_leaves(patches: [Patch], cutoff: Rank) -> [Triangle] {
  claim result.size == triangle_count(patches, cutoff)

  last = patches.last() else return []
  all_leaves(patches[..patches.size - 1], cutoff) + leaves_of_tile(last, cutoff)
}

pub spec fn triangle_count(patches: [Patch], cutoff: Rank) -> Int {
  patches.sum(patch => leaves_of_tile(patch, cutoff).size)
}

// The greatest need of a split that's left undone in a triangle.
pub spec fn error_in(patch: Patch, triangle: Triangle, cutoff: Rank) -> F64 {
  decreases triangle.splits_left()
  claim result >= 0.0

  if not triangle.is_split_in(patch.square) { return 0.0 }
  if not is_cut(patch, triangle, cutoff) { return rank_in(patch, triangle).need }
  max(
    error_in(patch, triangle.first_half(), cutoff),
    error_in(patch, triangle.second_half(), cutoff),
  )
}

pub spec fn error_in_tile(patch: Patch, cutoff: Rank) -> F64 {
  max(
    error_in(patch, halves_of(patch.square)[0], cutoff),
    error_in(patch, halves_of(patch.square)[1], cutoff),
  )
}

pub spec fn error_in_all(patches: [Patch], cutoff: Rank) -> F64 {
  claim result >= 0.0 and every patch in patches { error_in_tile(patch, cutoff) <= result }

  last = patches.last() else return 0.0
  max(error_in_all(patches[..patches.size - 1], cutoff), error_in_tile(last, cutoff))
}

pub proof fn a_later_cutoff_leaves_less_error(patches: [Patch], early: Rank, late: Rank) {
  require early.is_no_later_than(late), every patch in patches { patch.is_measured() }
  claim error_in_all(patches, late) <= error_in_all(patches, early)

  if patches.last() is some(last) {
    a_later_cutoff_leaves_less_error(patches[..patches.size - 1], early, late)
    less_error(last, halves_of(last.square)[0], early, late)
    less_error(last, halves_of(last.square)[1], early, late)  // Either half may have the error.
  }
}

proof fn less_error(patch: Patch, triangle: Triangle, early: Rank, late: Rank) {
  require early.is_no_later_than(late), patch.is_measured()
  decreases triangle.splits_left()
  claim error_in(patch, triangle, late) <= error_in(patch, triangle, early)

  if is_cut(patch, triangle, late) {
    halves_wait_for_their_parent(patch, triangle, early)
    less_error(patch, triangle.first_half(), early, late)
    less_error(patch, triangle.second_half(), early, late)
  }
}

pub proof fn corners_alone_give_two(patches: [Patch], cutoff: Rank) {
  require patches.size == 1,
    patches[0].needs_only_corners(),
    cutoff.is_no_later_than(cutoff_for(0.0))
  claim triangle_count(patches, cutoff) == 2 and error_in_all(patches, cutoff) == 0.0

  square = patches[0].square
  prove every root in halves_of(square) {
    not root.can_split() or rank_in(patches[0], root).need == 0.0
  } by {
    if root.can_split() { triangle.a_middle_is_no_corner(root, square) }
  }
}

pub proof fn an_earlier_cutoff_leaves_fewer(patches: [Patch], early: Rank, late: Rank) {
  require early.is_no_later_than(late)
  claim triangle_count(patches, early) <= triangle_count(patches, late)

  prove every patch in patches {
    leaves_of_tile(patch, early).size <= leaves_of_tile(patch, late).size
  } by {
    fewer_leaves(patch, halves_of(patch.square)[0], early, late)
    fewer_leaves(patch, halves_of(patch.square)[1], early, late)  // Both halves count.
  }
}

proof fn fewer_leaves(patch: Patch, triangle: Triangle, early: Rank, late: Rank) {
  require early.is_no_later_than(late)
  decreases triangle.splits_left()
  claim leaves(patch, triangle, early).size <= leaves(patch, triangle, late).size

  if is_cut(patch, triangle, early) {
    fewer_leaves(patch, triangle.first_half(), early, late)
    fewer_leaves(patch, triangle.second_half(), early, late)
  }
}

// Says that a triangle of the tile is left whole, and that its split's need is at most the error.
pub spec fn is_leaf(triangle: Triangle, patch: Patch, cutoff: Rank, error: F64) -> Bool {
  triangle.is_part_of(patch.square)
    and not is_cut(patch, triangle, cutoff)
    and error_in(patch, triangle, cutoff) <= error
}

pub proof fn all_are_leaves(patches: [Patch], cutoff: Rank) {
  claim every leaf in all_leaves(patches, cutoff) {
    any patch in patches { is_leaf(leaf, patch, cutoff, error_in_all(patches, cutoff)) }
  }

  if patches.last() is some(last) {
    all_are_leaves(patches[..patches.size - 1], cutoff)
    pieces_are_leaves(last, halves_of(last.square)[0], cutoff, error_in_all(patches, cutoff))
    pieces_are_leaves(last, halves_of(last.square)[1], cutoff, error_in_all(patches, cutoff))
  }
}

proof fn pieces_are_leaves(patch: Patch, triangle: Triangle, cutoff: Rank, error: F64) {
  require triangle.is_part_of(patch.square), error_in(patch, triangle, cutoff) <= error
  decreases triangle.splits_left()
  claim every leaf in leaves(patch, triangle, cutoff) { is_leaf(leaf, patch, cutoff, error) }

  if is_cut(patch, triangle, cutoff) {
    triangle.splits_within(patch.square)
    pieces_are_leaves(patch, triangle.first_half(), cutoff, error)
    pieces_are_leaves(patch, triangle.second_half(), cutoff, error)
  }
}

pub proof fn some_leaf_covers(patches: [Patch], cutoff: Rank, tile: Int, point: Point) {
  require 0 <= tile < patches.size, patches[tile].square.holds(point.x, point.y)
  claim any leaf in all_leaves(patches, cutoff) { leaf.covers(point.x, point.y) }

  patch = patches[tile]
  if tile < patches.size - 1 {
    some_leaf_covers(patches[..patches.size - 1], cutoff, tile, point)
  } else {
    some_piece_covers(patch, halves_of(patch.square)[0], cutoff, point)
    some_piece_covers(patch, halves_of(patch.square)[1], cutoff, point)
  }
}

proof fn some_piece_covers(patch: Patch, triangle: Triangle, cutoff: Rank, point: Point) {
  decreases triangle.splits_left()
  claim if triangle.covers(point.x, point.y) {
    any leaf in leaves(patch, triangle, cutoff) { leaf.covers(point.x, point.y) }
  }

  if is_cut(patch, triangle, cutoff) {
    a_split_loses_no_sample(triangle, point.x, point.y)
    some_piece_covers(patch, triangle.first_half(), cutoff, point)
    some_piece_covers(patch, triangle.second_half(), cutoff, point)
  }
}

pub proof fn a_leaf_fits(patch: Patch, leaf: Triangle, cutoff: Rank, error: F64, point: Point) {
  require patch.is_measured(), is_leaf(leaf, patch, cutoff, error), leaf.covers(point.x, point.y)

  spec gap = scaled_gap(patch.square, patch.heights, leaf, point.x, point.y)
  claim is_at_most(gap, leaf.scale(), error)

  if leaf.can_split() {
    prove fits_within(patch.square, patch.heights, leaf, rank_in(patch, leaf).need)
  } else {
    leaf.covers_only_its_corners(patch.square, point)
    prove gap == 0
  }
}

// This is why there are no cracks. Any other sample under the triangle is the middle of a split
// that waits for the triangle's own.
pub proof fn nothing_is_due_in_a_leaf(
  patch: Patch,
  triangle: Triangle,
  cutoff: Rank,
  point: Point,
) {
  require patch.is_measured(),
    triangle.is_part_of(patch.square),
    not is_cut(patch, triangle, cutoff)
  require is_due(patch.need(point.x, point.y), point, cutoff)
  decreases triangle.splits_left()
  claim if triangle.covers(point.x, point.y) { triangle.has_corner(point) }

  if triangle.can_split() {
    halves_wait_for_their_parent(patch, triangle, cutoff)
    a_split_loses_no_sample(triangle, point.x, point.y)
    triangle.a_split_adds_one_corner(point)
    prove point != triangle.middle()  // If the middle were due, the triangle would be cut.
    nothing_is_due_in_a_leaf(patch, triangle.first_half(), cutoff, point)
    nothing_is_due_in_a_leaf(patch, triangle.second_half(), cutoff, point)
  }
}
