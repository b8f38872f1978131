// Why each sample is within the near error times its looseness.

part of promises

proof fn a_leaf_fits_its_looseness(
  patch: Patch,
  leaf: Triangle,
  view: View,
  cutoff: Rank,
  errors: Errors,
  focus: Focus,
  point: Point,
) {
  require patch.is_measured(),
    is_leaf(leaf, patch, view, cutoff, errors),
    leaf.covers(point.x, point.y)
  require focus.is_moderate(), any listed in view.focuses { identical(listed, focus) }

  spec gap = scaled_gap(patch.square, patch.heights, leaf, point.x, point.y)
  claim is_at_most(gap, leaf.scale(), errors.near_error * focus.looseness_at(point.x, point.y))

  own = errors_in(patch, leaf, view, cutoff)
  a_leaf_fits(patch, leaf, view, cutoff, own, point)
  the_range_of_an_error(gap, leaf.scale())
  error = F64(gap) / F64(leaf.scale())
  if leaf.can_split() {
    view.easing_keeps_to_the_looseness(
      focus,
      need_of(patch, leaf),
      zone_of(leaf),
      error,
      point.x,
      point.y,
      errors.near_error,
    )
  } else {
    spot = Zone { west: point.x, east: point.x, south: point.y, north: point.y }
    view.easing_keeps_to_the_looseness(focus, 0.0, spot, error, point.x, point.y, errors.near_error)
  }
}

proof fn the_range_of_an_error(gap: Int, scale: Int) {
  require 0 <= gap <= 1 << 53, 1 <= scale <= 1 << 16
  claim F64(gap) / F64(scale) == 0.0 or 1.0e-5 <= F64(gap) / F64(scale) <= 1.0e16
}
