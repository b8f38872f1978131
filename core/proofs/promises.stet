// Why an extracted mesh keeps its promises.

part of promises

pub proof fn the_promises_are_kept(
  mesh: Mesh,
  tiles: [Tile],
  pins: [Pin],
  patches: [Patch],
  view: View,
  cutoff: Rank,
) {
  spec squares = squares_of(mesh)

  require fit_together(tiles, squares), are_made_from(patches, tiles, squares)
  require are_measured(patches), are_pinned(patches, pins)
  require is_extracted(mesh, patches, view, cutoff), cutoff.need <= F64.max_value()

  claim keeps_its_promises(mesh, tiles, pins, view.focuses)

  every_face_is_faithful(mesh, pins, patches, view, cutoff)
  prove every i in 0..tiles.size {
    every point: Point {
      if sample_at(tiles[i], point.x, point.y) is some(height) {
        faces_of(mesh).any(face => face.has(point.x, point.y)) and every face in faces_of(mesh) {
          if face.has(point.x, point.y) {
            face.keeps_sample(point, height, pins, view.focuses, errors_of(mesh))
          }
        }
      }
    }
  } by {
    the_samples_of_a_tile(tiles[i], squares[i], point.x, point.y)
    a_sample_is_under_a_face(mesh, patches, view, cutoff, i, point)
  }

  // Each of these promises is a part of what makes a face faithful.
  prove has_no_cracks(mesh)
  prove is_within_its_error(mesh, tiles)
  prove is_within_its_near_error(mesh, tiles, view.focuses)
  prove keeps_its_pins(mesh, tiles, pins)
  the_tiles_are_covered(mesh, tiles, squares, patches, view, cutoff)
  the_squares_are_the_tiles(mesh, tiles, squares)
}

// What rules 1 and 7 ask of a face, at one sample that it has.
spec fn Face.keeps_sample(
  self,
  point: Point,
  height: Int,
  pins: [Pin],
  focuses: [Focus],
  errors: Errors,
) -> Bool {
  Point { x, y } = point
  @is_within(errors.error, x, y, height)
    and (every focus in focuses {
      if focus.is_moderate() {
        @is_within(errors.near_error * focus.looseness_at(x, y), x, y, height)
      }
    })
    and every pin in pins {
      if pin.point() == point { @gap(x, y, height) == 0 }
    }
}

// Says that the face has no crack, and keeps each sample that it has, whichever tile that's from.
spec fn Face.is_faithful(self, mesh: Mesh, pins: [Pin], patches: [Patch], view: View) -> Bool {
  (every vertex in mesh.vertices {
    if @has(vertex.x, vertex.y) { vertex == @a or vertex == @b or vertex == @c }
  })
    and every patch in patches {
      every point: Point {
        if patch.square.holds(point.x, point.y) and @has(point.x, point.y) {
          @keeps_sample(point, patch.height(point.x, point.y), pins, view.focuses, errors_of(mesh))
        }
      }
    }
}

// This takes the step from a face to its leaf once, for the cracks, both errors and the pins.
proof fn every_face_is_faithful(
  mesh: Mesh,
  pins: [Pin],
  patches: [Patch],
  view: View,
  cutoff: Rank,
) {
  require are_measured(patches), are_pinned(patches, pins)
  require is_extracted(mesh, patches, view, cutoff), cutoff.need <= F64.max_value()
  claim every face in faces_of(mesh) { face.is_faithful(mesh, pins, patches, view) } by {
    every_face_is_a_leaf(mesh, patches, view, cutoff)
    prove every patch in patches {
      every shape: Triangle {
        if face.is_leaf(shape, patch, view, cutoff, errors_of(mesh)) {
          face.is_faithful(mesh, pins, patches, view)
        }
      }
    } by {
      a_leaf_is_faithful(face, shape, patch, mesh, pins, patches, view, cutoff)
    }
  }
}

proof fn a_leaf_is_faithful(
  face: Face,
  shape: Triangle,
  patch: Patch,
  mesh: Mesh,
  pins: [Pin],
  patches: [Patch],
  view: View,
  cutoff: Rank,
) {
  require face.is_leaf(shape, patch, view, cutoff, errors_of(mesh)), cutoff.need <= F64.max_value()
  require patch.is_measured(),
    are_pinned([patch], pins),
    every other in patches { needs_and_heights_agree(other, patch) }
  require every vertex in mesh.vertices { is_vertex_of_any(patches, view, cutoff, vertex) }
  claim face.is_faithful(mesh, pins, patches, view)

  errors = errors_of(mesh)
  prove every vertex in mesh.vertices {
    if face.has(vertex.x, vertex.y) { vertex == face.a or vertex == face.b or vertex == face.c }
  } by {
    a_face_has_what_its_shape_covers(face, shape, patch.square, vertex.x, vertex.y)

    // Even another tile's vertex is due in this one, so there's no crack at a border either.
    neighbors_share_a_vertex(vertex, patch, patches, view, cutoff)
    nothing_is_due_in_a_leaf(patch, shape, view, cutoff, Point { x: vertex.x, y: vertex.y })
  }

  prove every point: Point {
    if face.has(point.x, point.y) {
      patch.square.holds(point.x, point.y)
        and face.keeps_sample(point, patch.height(point.x, point.y), pins, view.focuses, errors)
    }
  } by {
    a_face_has_what_its_shape_covers(face, shape, patch.square, point.x, point.y)
    a_leaf_keeps_a_sample(face, shape, patch, view, cutoff, errors, pins, point)
  }
}

proof fn a_leaf_keeps_a_sample(
  face: Face,
  shape: Triangle,
  patch: Patch,
  view: View,
  cutoff: Rank,
  errors: Errors,
  pins: [Pin],
  point: Point,
) {
  require face.is_leaf(shape, patch, view, cutoff, errors), shape.covers(point.x, point.y)
  require patch.is_measured(), are_pinned([patch], pins), cutoff.need <= F64.max_value()
  claim face.keeps_sample(point, patch.height(point.x, point.y), pins, view.focuses, errors)

  Point { x, y } = point
  a_leaf_fits(patch, shape, view, cutoff, errors, point)
  a_gap_is_a_distance(face, shape, patch, view, cutoff, errors, errors.error, x, y)

  prove every focus in view.focuses {
    if focus.is_moderate() {
      face.is_within(errors.near_error * focus.looseness_at(x, y), x, y, patch.height(x, y))
    }
  } by {
    a_leaf_fits_its_looseness(patch, shape, view, cutoff, errors, focus, point)
    limit = errors.near_error * focus.looseness_at(x, y)
    a_gap_is_a_distance(face, shape, patch, view, cutoff, errors, limit, x, y)
  }

  if is_pinned(patch, point) {
    a_leaf_has_no_gap(face, shape, patch, view, cutoff, errors, point)
  }
}

spec fn Face.has_shape(self, shape: Triangle) -> Bool {
  Triangle { apex, heading, size } = shape
  @a.x == apex.x
    and @a.y == apex.y
    and @b.x == apex.x + size * heading.x
    and @b.y == apex.y + size * heading.y
    and @c.x == apex.x - size * heading.y
    and @c.y == apex.y + size * heading.x
}

// Says that the face is a triangle of this tile that wasn't cut, with the tile's heights.
spec fn Face.is_leaf(
  self,
  shape: Triangle,
  patch: Patch,
  view: View,
  cutoff: Rank,
  errors: Errors,
) -> Bool {
  @has_shape(shape)
    and is_leaf(shape, patch, view, cutoff, errors)
    and @a.height == patch.height(@a.x, @a.y)
    and @b.height == patch.height(@b.x, @b.y)
    and @c.height == patch.height(@c.x, @c.y)
}

spec fn Face.is_any_leaf(self, patches: [Patch], view: View, cutoff: Rank, errors: Errors) -> Bool {
  any patch in patches {
    any shape: Triangle { @is_leaf(shape, patch, view, cutoff, errors) }
  }
}

proof fn every_face_is_a_leaf(mesh: Mesh, patches: [Patch], view: View, cutoff: Rank) {
  require are_measured(patches), is_extracted(mesh, patches, view, cutoff)
  claim every i in 0..mesh.triangles.size {
    faces_of(mesh)[i].is_any_leaf(patches, view, cutoff, errors_of(mesh))
  } by {
    all_are_leaves(patches, view, cutoff)
    a_face_is_a_leaf(
      mesh.vertices,
      mesh.triangles[i],
      all_leaves(patches, view, cutoff)[i],
      patches,
      view,
      cutoff,
      errors_of(mesh),
    )
  }
}

proof fn a_face_is_a_leaf(
  vertices: [Vertex],
  corners: [u32; 3],
  shape: Triangle,
  patches: [Patch],
  view: View,
  cutoff: Rank,
  errors: Errors,
) {
  require are_measured(patches), has_shape(vertices, corners, shape)
  require every vertex in vertices { is_vertex_of_any(patches, view, cutoff, vertex) }
  require any patch in patches { is_leaf(shape, patch, view, cutoff, errors) }
  claim face_of(vertices, corners).is_any_leaf(patches, view, cutoff, errors)

  face = face_of(vertices, corners)

  // A corner may have been added by another tile, but then the two agree on its height.
  prove every patch in patches {
    if is_leaf(shape, patch, view, cutoff, errors) {
      face.is_leaf(shape, patch, view, cutoff, errors)
    }
  } by {
    prove every corner in [face.a, face.b, face.c] {
      is_vertex_of(patch, view, cutoff, corner)
    } by {
      neighbors_share_a_vertex(corner, patch, patches, view, cutoff)
    }
  }
}

// This is where the borders come in. A vertex that one tile added is due in any other that has it.
proof fn neighbors_share_a_vertex(
  vertex: Vertex,
  patch: Patch,
  patches: [Patch],
  view: View,
  cutoff: Rank,
) {
  require is_vertex_of_any(patches, view, cutoff, vertex), patch.square.holds(vertex.x, vertex.y)
  require every other in patches { needs_and_heights_agree(other, patch) }
  claim is_vertex_of(patch, view, cutoff, vertex)
}

// A face's cross products are its shape's weights, times its size.
proof fn crosses_are_weights(face: Face, shape: Triangle, x: Int, y: Int) {
  require face.has_shape(shape)

  spec first = shape.first_weight(x, y)
  spec second = shape.second_weight(x, y)
  claim cross(face.c, face.a, x, y) == shape.size * first
    and cross(face.a, face.b, x, y) == shape.size * second
  claim cross(face.b, face.c, x, y) == shape.size * (shape.scale() - first - second)
  claim face.double_area() == shape.size * shape.scale()
}

proof fn a_face_has_what_its_shape_covers(
  face: Face,
  shape: Triangle,
  square: Square,
  x: Int,
  y: Int,
) {
  require face.has_shape(shape), shape.has_corners_in(square)
  claim face.has(x, y) == shape.covers(x, y)
  claim if shape.covers(x, y) { square.holds(x, y) }

  crosses_are_weights(face, shape, x, y)
}

proof fn the_samples_of_a_tile(tile: Tile, square: Square, x: Int, y: Int) {
  require lies_on(tile, square)
  claim cells_of(tile) == square.cells
  claim (sample_at(tile, x, y) is not none) == square.holds(x, y)
  claim if sample_at(tile, x, y) is some(height) { height == square.height_in(tile.heights, x, y) }
}

proof fn a_sample_is_under_a_face(
  mesh: Mesh,
  patches: [Patch],
  view: View,
  cutoff: Rank,
  tile: Int,
  point: Point,
) {
  require is_extracted(mesh, patches, view, cutoff),
    0 <= tile < patches.size,
    patches[tile].square.holds(point.x, point.y)
  claim faces_of(mesh).any(face => face.has(point.x, point.y))

  shapes = all_leaves(patches, view, cutoff)
  some_leaf_covers(patches, view, cutoff, tile, point)
  prove every i in 0..shapes.size {
    if shapes[i].covers(point.x, point.y) { faces_of(mesh)[i].has(point.x, point.y) }
  } by {
    crosses_are_weights(faces_of(mesh)[i], shapes[i], point.x, point.y)
  }
}

proof fn a_gap_is_a_distance(
  face: Face,
  shape: Triangle,
  patch: Patch,
  view: View,
  cutoff: Rank,
  errors: Errors,
  limit: F64,
  x: Int,
  y: Int,
) {
  spec gap = scaled_gap(patch.square, patch.heights, shape, x, y)

  require face.is_leaf(shape, patch, view, cutoff, errors), is_at_most(gap, shape.scale(), limit)

  claim face.is_within(limit, x, y, patch.height(x, y))

  a_gap_in_weights(face, shape, x, y, patch.height(x, y))
  crosses_are_weights(face, shape, x, y)
  unfold shape.is_nested()
  prove gap == weighed_gap(face, shape, x, y, patch.height(x, y))
  distance = Fraction { top: gap, bottom: shape.scale() }
  prove distance.is_at_most(limit)
  prove distance.top * face.double_area() == face.gap(x, y, patch.height(x, y)) * distance.bottom
}

spec fn weighed_gap(face: Face, shape: Triangle, x: Int, y: Int, height: Int) -> Int {
  plane = shape.scale() * face.a.height
    + shape.first_weight(x, y) * (face.b.height - face.a.height)
    + shape.second_weight(x, y) * (face.c.height - face.a.height)
  max(height * shape.scale() - plane, plane - height * shape.scale())
}

proof fn a_gap_in_weights(face: Face, shape: Triangle, x: Int, y: Int, height: Int) {
  require face.has_shape(shape)
  claim face.gap(x, y, height) == shape.size * weighed_gap(face, shape, x, y, height)

  crosses_are_weights(face, shape, x, y)
  (first, second) = (shape.first_weight(x, y), shape.second_weight(x, y))
  rest = shape.scale() - first - second

  signed =
    rest * face.a.height + first * face.b.height + second * face.c.height - shape.scale() * height
  scaling_a_distance(shape.size, signed, weighed_gap(face, shape, x, y, height))
}

proof fn scaling_a_distance(size: Int, signed: Int, distance: Int) {
  require size > 0, distance == max(signed, -signed)
  claim max(size * signed, -size * signed) == size * distance
}
