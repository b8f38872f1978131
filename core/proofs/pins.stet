// Why every mesh passes through its pins.

part of promises

proof fn the_pins_are_kept(
  mesh: Mesh,
  tiles: [Tile],
  squares: [Square],
  patches: [Patch],
  view: View,
  cutoff: Rank,
  pins: [Pin],
) {
  require fit_together(tiles, squares),
    are_made_from(patches, tiles, squares),
    are_measured(patches)
  require is_extracted(mesh, patches, view, cutoff)
  require are_pinned(patches, pins), cutoff.need <= F64.max_value()
  claim keeps_its_pins(mesh, tiles, pins)

  every_face_is_a_leaf(mesh, patches, view, cutoff)
  prove every pin in pins {
    every i in 0..tiles.size {
      if sample_at(tiles[i], pin.x, pin.y) is some(height) {
        every face in faces_of(mesh) {
          if face.has(pin.x, pin.y) { face.gap(pin.x, pin.y, height) == 0 }
        }
      }
    }
  } by {
    the_samples_of_a_tile(tiles[i], squares[i], pin.x, pin.y)
    prove every face in faces_of(mesh) {
      if face.has(pin.x, pin.y) { face.gap(pin.x, pin.y, patches[i].height(pin.x, pin.y)) == 0 }
    } by {
      a_pin_is_on_its_face(face, patches, view, cutoff, errors_of(mesh), i, pin.point())
    }
  }
}

proof fn a_pin_is_on_its_face(
  face: Face,
  patches: [Patch],
  view: View,
  cutoff: Rank,
  errors: Errors,
  tile: Int,
  pin: Point,
) {
  require are_measured(patches),
    face.is_any_leaf(patches, view, cutoff, errors),
    face.has(pin.x, pin.y)
  require 0 <= tile < patches.size, patches[tile].square.holds(pin.x, pin.y)
  require every patch in patches {
    not patch.square.holds(pin.x, pin.y) or is_pinned(patch, pin)
  }

  require cutoff.need <= F64.max_value()

  spec height = patches[tile].height(pin.x, pin.y)
  claim face.gap(pin.x, pin.y, height) == 0

  prove every patch in patches {
    every shape: Triangle {
      if face.is_leaf(shape, patch, view, cutoff, errors) { face.gap(pin.x, pin.y, height) == 0 }
    }
  } by {
    a_face_has_what_its_shape_covers(face, shape, patch.square, pin.x, pin.y)
    a_leaf_has_no_gap(face, shape, patch, view, cutoff, errors, pin)
  }
}

// If the triangle missed the pin, its need would be infinite, and no cutoff would leave it whole.
proof fn a_leaf_has_no_gap(
  face: Face,
  shape: Triangle,
  patch: Patch,
  view: View,
  cutoff: Rank,
  errors: Errors,
  pin: Point,
) {
  require face.is_leaf(shape, patch, view, cutoff, errors), shape.covers(pin.x, pin.y)
  require is_pinned(patch, pin), cutoff.need <= F64.max_value()
  claim face.gap(pin.x, pin.y, patch.height(pin.x, pin.y)) == 0

  if not shape.can_split() { shape.covers_only_its_corners(patch.square, pin) }
  prove scaled_gap(patch.square, patch.heights, shape, pin.x, pin.y) == 0
  prove weighed_gap(face, shape, pin.x, pin.y, patch.height(pin.x, pin.y)) == 0
  a_gap_in_weights(face, shape, pin.x, pin.y, patch.height(pin.x, pin.y))
}

pub proof fn the_squares_have_the_samples(tiles: [Tile], squares: [Square], pins: [Pin]) {
  require fit_together(tiles, squares)
  claim every pin in pins { is_a_sample(pin, tiles) == is_on_any(squares, pin) }
}
