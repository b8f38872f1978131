// Why each sample is within the near error times its looseness.

part of promises

proof fn the_near_error_is_kept(
  mesh: Mesh,
  tiles: [Tile],
  squares: [Square],
  patches: [Patch],
  view: View,
  cutoff: Rank,
) {
  require fit_together(tiles, squares),
    are_made_from(patches, tiles, squares),
    are_measured(patches)
  require is_extracted(mesh, patches, view, cutoff)
  claim is_within_its_near_error(mesh, tiles, view.focuses)

  every_face_is_a_leaf(mesh, patches, view, cutoff)
  prove every focus in view.focuses {
    every i in 0..tiles.size {
      every point: Point {
        if focus.is_moderate() and sample_at(tiles[i], point.x, point.y) is some(height) {
          every face in faces_of(mesh) {
            if face.has(point.x, point.y) {
              face.is_within(
                mesh.near_error * focus.looseness_at(point.x, point.y),
                point.x,
                point.y,
                height,
              )
            }
          }
        }
      }
    }
  } by {
    the_samples_of_a_tile(tiles[i], squares[i], point.x, point.y)
    prove every face in faces_of(mesh) {
      if face.has(point.x, point.y) {
        face.is_within(
          mesh.near_error * focus.looseness_at(point.x, point.y),
          point.x,
          point.y,
          patches[i].height(point.x, point.y),
        )
      }
    } by {
      a_sample_is_within_its_looseness(
        face,
        patches,
        view,
        cutoff,
        errors_of(mesh),
        focus,
        i,
        point,
      )
    }
  }
}

proof fn a_sample_is_within_its_looseness(
  face: Face,
  patches: [Patch],
  view: View,
  cutoff: Rank,
  errors: Errors,
  focus: Focus,
  tile: Int,
  point: Point,
) {
  require are_measured(patches),
    face.is_any_leaf(patches, view, cutoff, errors),
    face.has(point.x, point.y)
  require 0 <= tile < patches.size, patches[tile].square.holds(point.x, point.y)
  require focus.is_moderate(), any listed in view.focuses { identical(listed, focus) }

  spec height = patches[tile].height(point.x, point.y)
  spec limit = errors.near_error * focus.looseness_at(point.x, point.y)
  claim face.is_within(limit, point.x, point.y, height)

  prove every patch in patches {
    every shape: Triangle {
      if face.is_leaf(shape, patch, view, cutoff, errors) {
        face.is_within(limit, point.x, point.y, height)
      }
    }
  } by {
    a_face_has_what_its_shape_covers(face, shape, patch.square, point.x, point.y)
    a_leaf_fits_its_looseness(patch, shape, view, cutoff, errors, focus, point)
    a_gap_is_a_distance(face, shape, patch, view, cutoff, errors, limit, point.x, point.y)
  }
}

proof fn a_leaf_fits_its_looseness(
  patch: Patch,
  leaf: Triangle,
  view: View,
  cutoff: Rank,
  errors: Errors,
  focus: Focus,
  point: Point,
) {
  require patch.is_measured(),
    is_leaf(leaf, patch, view, cutoff, errors),
    leaf.covers(point.x, point.y)
  require focus.is_moderate(), any listed in view.focuses { identical(listed, focus) }

  spec gap = scaled_gap(patch.square, patch.heights, leaf, point.x, point.y)
  claim is_at_most(gap, leaf.scale(), errors.near_error * focus.looseness_at(point.x, point.y))

  own = errors_in(patch, leaf, view, cutoff)
  a_leaf_fits(patch, leaf, view, cutoff, own, point)
  the_range_of_an_error(gap, leaf.scale())
  error = F64(gap) / F64(leaf.scale())
  if leaf.can_split() {
    view.easing_keeps_to_the_looseness(
      focus,
      need_of(patch, leaf),
      zone_of(leaf),
      error,
      point.x,
      point.y,
      errors.near_error,
    )
  } else {
    spot = Zone { west: point.x, east: point.x, south: point.y, north: point.y }
    view.easing_keeps_to_the_looseness(focus, 0.0, spot, error, point.x, point.y, errors.near_error)
  }
}

proof fn the_range_of_an_error(gap: Int, scale: Int) {
  require 0 <= gap <= 1 << 53, 1 <= scale <= 1 << 16
  claim F64(gap) / F64(scale) == 0.0 or 1.0e-5 <= F64(gap) / F64(scale) <= 1.0e16
}
