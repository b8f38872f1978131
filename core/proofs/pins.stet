// Why every mesh passes through its pins.

part of promises

// If the triangle missed the pin, its need would be infinite, and no cutoff would leave it whole.
proof fn a_leaf_has_no_gap(
  face: Face,
  shape: Triangle,
  patch: Patch,
  view: View,
  cutoff: Rank,
  errors: Errors,
  pin: Point,
) {
  require face.is_leaf(shape, patch, view, cutoff, errors), shape.covers(pin.x, pin.y)
  require is_pinned(patch, pin), cutoff.need <= F64.max_value()
  claim face.gap(pin.x, pin.y, patch.height(pin.x, pin.y)) == 0

  if not shape.can_split() { shape.covers_only_its_corners(patch.square, pin) }
  prove scaled_gap(patch.square, patch.heights, shape, pin.x, pin.y) == 0
  prove weighed_gap(face, shape, pin.x, pin.y, patch.height(pin.x, pin.y)) == 0
  a_gap_in_weights(face, shape, pin.x, pin.y, patch.height(pin.x, pin.y))
}

pub proof fn the_squares_have_the_samples(tiles: [Tile], squares: [Square], pins: [Pin]) {
  require fit_together(tiles, squares)
  claim every pin in pins { is_a_sample(pin, tiles) == is_on_any(squares, pin) }
}
