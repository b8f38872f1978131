// The triangles that a cutoff leaves. This is only for proofs, and is never run.

import ./deviation { fits_within, is_at_most, scaled_gap }
import ./errors { Errors, no_errors, worst_of }
import ./focus { View, are_outdone_by }
import ./layout { Point }
import ./patch { Patch }
import ./rank {
  Rank, cutoff_for, halves_wait_for_their_parent, is_cut, is_due, need_of, rank_in, zone_of,
}
import ./triangle { Triangle, a_split_loses_no_sample, halves_of }

// The pieces that a triangle ends up in, in the order of the mesh.
pub spec fn leaves(patch: Patch, triangle: Triangle, view: View, cutoff: Rank) -> [Triangle] {
  decreases triangle.splits_left()
  claim result.size >= 1

  if not is_cut(patch, triangle, view, cutoff) { return [triangle] }
  (earlier, later) = triangle.halves_along_curve()
  leaves(patch, earlier, view, cutoff) + leaves(patch, later, view, cutoff)
}

pub spec fn leaves_of_tile(patch: Patch, view: View, cutoff: Rank) -> [Triangle] {
  leaves(patch, halves_of(patch.square)[0], view, cutoff)
    + leaves(patch, halves_of(patch.square)[1], view, cutoff)
}

pub spec fn all_leaves(patches: [Patch], view: View, cutoff: Rank) -> [Triangle] {
  claim result.size == triangle_count(patches, view, cutoff)

  last = patches.last() else return []
  all_leaves(patches[..patches.size - 1], view, cutoff) + leaves_of_tile(last, view, cutoff)
}

pub spec fn triangle_count(patches: [Patch], view: View, cutoff: Rank) -> Int {
  patches.sum(patch => leaves_of_tile(patch, view, cutoff).size)
}

// The greatest need of a split that's left undone in a triangle, and the greatest eased need.
pub spec fn errors_in(patch: Patch, triangle: Triangle, view: View, cutoff: Rank) -> Errors {
  decreases triangle.splits_left()
  claim no_errors().is_at_most(result) and (result.near_error == 0.0) == (result.error == 0.0)
  claim if view.focuses.is_empty() { result.near_error == result.error }

  if not triangle.is_split_in(patch.square) { return no_errors() }
  if not is_cut(patch, triangle, view, cutoff) {
    return Errors {
      error: need_of(patch, triangle),
      near_error: rank_in(patch, triangle, view).need,
    }
  }

  worst_of(
    errors_in(patch, triangle.first_half(), view, cutoff),
    errors_in(patch, triangle.second_half(), view, cutoff),
  )
}

pub spec fn errors_in_tile(patch: Patch, view: View, cutoff: Rank) -> Errors {
  worst_of(
    errors_in(patch, halves_of(patch.square)[0], view, cutoff),
    errors_in(patch, halves_of(patch.square)[1], view, cutoff),
  )
}

pub spec fn errors_in_all(patches: [Patch], view: View, cutoff: Rank) -> Errors {
  claim no_errors().is_at_most(result)
    and every patch in patches { errors_in_tile(patch, view, cutoff).is_at_most(result) }
  claim (result.near_error == 0.0) == (result.error == 0.0)
  claim if view.focuses.is_empty() { result.near_error == result.error }

  last = patches.last() else return no_errors()
  worst_of(
    errors_in_all(patches[..patches.size - 1], view, cutoff),
    errors_in_tile(last, view, cutoff),
  )
}

pub proof fn a_later_cutoff_leaves_less_error(
  patches: [Patch],
  view: View,
  early: Rank,
  late: Rank,
) {
  require early.is_no_later_than(late), every patch in patches { patch.is_measured() }
  claim errors_in_all(patches, view, late).is_at_most(errors_in_all(patches, view, early))

  if patches.last() is some(last) {
    a_later_cutoff_leaves_less_error(patches[..patches.size - 1], view, early, late)
    prove every root in halves_of(last.square) {
      errors_in(last, root, view, late).is_at_most(errors_in(last, root, view, early))
    } by {
      less_error(last, root, view, early, late)
    }
  }
}

proof fn less_error(patch: Patch, triangle: Triangle, view: View, early: Rank, late: Rank) {
  require early.is_no_later_than(late), patch.is_measured()
  decreases triangle.splits_left()
  claim errors_in(patch, triangle, view, late).is_at_most(errors_in(patch, triangle, view, early))

  if is_cut(patch, triangle, view, late) {
    halves_wait_for_their_parent(patch, triangle, view, early)
    less_error(patch, triangle.first_half(), view, early, late)
    less_error(patch, triangle.second_half(), view, early, late)
  }
}

pub proof fn corners_alone_give_two(patches: [Patch], view: View, cutoff: Rank) {
  require patches.size == 1,
    patches[0].needs_only_corners(),
    cutoff.is_no_later_than(cutoff_for(0.0))
  claim triangle_count(patches, view, cutoff) == 2
    and errors_in_all(patches, view, cutoff) == no_errors()

  square = patches[0].square
  prove every root in halves_of(square) {
    not root.can_split() or need_of(patches[0], root) == 0.0
  } by {
    if root.can_split() { triangle.a_middle_is_no_corner(root, square) }
  }
}

pub proof fn an_earlier_cutoff_leaves_fewer(patches: [Patch], view: View, early: Rank, late: Rank) {
  require early.is_no_later_than(late)
  claim triangle_count(patches, view, early) <= triangle_count(patches, view, late)

  fewer_cuts_leave_fewer(patches, view, early, view, late)
}

pub proof fn a_narrower_view_leaves_fewer(
  patches: [Patch],
  narrow: View,
  wide: View,
  cutoff: Rank,
) {
  require not narrow.focuses.is_empty(), are_outdone_by(narrow.focuses, wide.focuses)
  claim triangle_count(patches, narrow, cutoff) <= triangle_count(patches, wide, cutoff)

  prove every patch in patches {
    every split: Triangle {
      if is_cut(patch, split, narrow, cutoff) { is_cut(patch, split, wide, cutoff) }
    }
  } by {
    narrow.a_wider_view_eases_less(wide, need_of(patch, split), zone_of(split))
  }

  fewer_cuts_leave_fewer(patches, narrow, cutoff, wide, cutoff)
}

// The exact mesh and the coarsest one have as many triangles with focuses as without.
pub proof fn focuses_change_no_extreme(patches: [Patch], view: View, tolerance: F64) {
  require tolerance == 0.0 or tolerance == F64.infinity()

  spec cutoff = cutoff_for(tolerance)
  claim triangle_count(patches, view, cutoff) == triangle_count(patches, View.ordinary(), cutoff)

  fewer_cuts_leave_fewer(patches, view, cutoff, View.ordinary(), cutoff)
  fewer_cuts_leave_fewer(patches, View.ordinary(), cutoff, view, cutoff)
}

// Says that the second view and cutoff make every cut that the first do.
spec fn cuts_no_more(patch: Patch, view: View, cutoff: Rank, finer: View, later: Rank) -> Bool {
  every split: Triangle {
    if is_cut(patch, split, view, cutoff) { is_cut(patch, split, finer, later) }
  }
}

proof fn fewer_cuts_leave_fewer(
  patches: [Patch],
  view: View,
  cutoff: Rank,
  finer: View,
  later: Rank,
) {
  require every patch in patches { cuts_no_more(patch, view, cutoff, finer, later) }
  claim triangle_count(patches, view, cutoff) <= triangle_count(patches, finer, later)

  prove every patch in patches {
    leaves_of_tile(patch, view, cutoff).size <= leaves_of_tile(patch, finer, later).size
  } by {
    prove every root in halves_of(patch.square) {
      leaves(patch, root, view, cutoff).size <= leaves(patch, root, finer, later).size
    } by {
      fewer_leaves(patch, root, view, cutoff, finer, later)
    }
  }
}

proof fn fewer_leaves(
  patch: Patch,
  triangle: Triangle,
  view: View,
  cutoff: Rank,
  finer: View,
  later: Rank,
) {
  require cuts_no_more(patch, view, cutoff, finer, later)
  decreases triangle.splits_left()
  claim leaves(patch, triangle, view, cutoff).size <= leaves(patch, triangle, finer, later).size

  if is_cut(patch, triangle, view, cutoff) {
    fewer_leaves(patch, triangle.first_half(), view, cutoff, finer, later)
    fewer_leaves(patch, triangle.second_half(), view, cutoff, finer, later)
  }
}

// Says that a triangle of the tile is left whole, and that the errors allow for its split.
pub spec fn is_leaf(
  triangle: Triangle,
  patch: Patch,
  view: View,
  cutoff: Rank,
  errors: Errors,
) -> Bool {
  triangle.is_part_of(patch.square)
    and not is_cut(patch, triangle, view, cutoff)
    and errors_in(patch, triangle, view, cutoff).is_at_most(errors)
}

pub proof fn all_are_leaves(patches: [Patch], view: View, cutoff: Rank) {
  claim every leaf in all_leaves(patches, view, cutoff) {
    any patch in patches {
      is_leaf(leaf, patch, view, cutoff, errors_in_all(patches, view, cutoff))
    }
  }

  if patches.last() is some(last) {
    all_are_leaves(patches[..patches.size - 1], view, cutoff)
    pieces_are_leaves(
      last,
      halves_of(last.square)[0],
      view,
      cutoff,
      errors_in_all(patches, view, cutoff),
    )
    pieces_are_leaves(
      last,
      halves_of(last.square)[1],
      view,
      cutoff,
      errors_in_all(patches, view, cutoff),
    )
  }
}

proof fn pieces_are_leaves(
  patch: Patch,
  triangle: Triangle,
  view: View,
  cutoff: Rank,
  errors: Errors,
) {
  require triangle.is_part_of(patch.square),
    errors_in(patch, triangle, view, cutoff).is_at_most(errors)
  decreases triangle.splits_left()
  claim every leaf in leaves(patch, triangle, view, cutoff) {
    is_leaf(leaf, patch, view, cutoff, errors)
  }

  if is_cut(patch, triangle, view, cutoff) {
    triangle.splits_within(patch.square)
    pieces_are_leaves(patch, triangle.first_half(), view, cutoff, errors)
    pieces_are_leaves(patch, triangle.second_half(), view, cutoff, errors)
  }
}

pub proof fn some_leaf_covers(patches: [Patch], view: View, cutoff: Rank, tile: Int, point: Point) {
  require 0 <= tile < patches.size, patches[tile].square.holds(point.x, point.y)
  claim any leaf in all_leaves(patches, view, cutoff) { leaf.covers(point.x, point.y) }

  patch = patches[tile]
  if tile < patches.size - 1 {
    some_leaf_covers(patches[..patches.size - 1], view, cutoff, tile, point)
  } else {
    some_piece_covers(patch, halves_of(patch.square)[0], view, cutoff, point)
    some_piece_covers(patch, halves_of(patch.square)[1], view, cutoff, point)
  }
}

proof fn some_piece_covers(
  patch: Patch,
  triangle: Triangle,
  view: View,
  cutoff: Rank,
  point: Point,
) {
  decreases triangle.splits_left()
  claim if triangle.covers(point.x, point.y) {
    any leaf in leaves(patch, triangle, view, cutoff) { leaf.covers(point.x, point.y) }
  }

  if is_cut(patch, triangle, view, cutoff) {
    a_split_loses_no_sample(triangle, point.x, point.y)
    some_piece_covers(patch, triangle.first_half(), view, cutoff, point)
    some_piece_covers(patch, triangle.second_half(), view, cutoff, point)
  }
}

pub proof fn a_leaf_fits(
  patch: Patch,
  leaf: Triangle,
  view: View,
  cutoff: Rank,
  errors: Errors,
  point: Point,
) {
  require patch.is_measured(),
    is_leaf(leaf, patch, view, cutoff, errors),
    leaf.covers(point.x, point.y)

  spec gap = scaled_gap(patch.square, patch.heights, leaf, point.x, point.y)
  claim is_at_most(gap, leaf.scale(), errors.error)

  if leaf.can_split() {
    // The errors allow for the split that was left undone.
    prove fits_within(patch.square, patch.heights, leaf, need_of(patch, leaf))
  } else {
    leaf.covers_only_its_corners(patch.square, point)
    prove gap == 0
  }
}

// This is why there are no cracks. Any other sample under the triangle is the middle of a split
// that waits for the triangle's own.
pub proof fn nothing_is_due_in_a_leaf(
  patch: Patch,
  triangle: Triangle,
  view: View,
  cutoff: Rank,
  point: Point,
) {
  require patch.is_measured(),
    triangle.is_part_of(patch.square),
    not is_cut(patch, triangle, view, cutoff)
  require is_due(patch.need(point.x, point.y), point, view, cutoff)
  decreases triangle.splits_left()
  claim if triangle.covers(point.x, point.y) { triangle.has_corner(point) }

  if triangle.can_split() {
    halves_wait_for_their_parent(patch, triangle, view, cutoff)
    a_split_loses_no_sample(triangle, point.x, point.y)
    triangle.a_split_adds_one_corner(point)
    prove point != triangle.middle()  // If the middle were due, the triangle would be cut.
    nothing_is_due_in_a_leaf(patch, triangle.first_half(), view, cutoff, point)
    nothing_is_due_in_a_leaf(patch, triangle.second_half(), view, cutoff, point)
  }
}
