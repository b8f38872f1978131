// Why an extracted mesh covers its tiles exactly once.

part of promises

proof fn the_tiles_are_covered(
  mesh: Mesh,
  tiles: [Tile],
  squares: [Square],
  patches: [Patch],
  view: View,
  cutoff: Rank,
) {
  require fit_together(tiles, squares), are_made_from(patches, tiles, squares)
  require is_extracted(mesh, patches, view, cutoff)
  claim covers_just_the_tiles(mesh, tiles)

  prove every vertex in mesh.vertices {
    any tile in tiles {
      sample_at(tile, vertex.x, vertex.y) is some(height) and height == vertex.height
    }
  } by {
    prove every i in 0..tiles.size {
      if is_vertex_of(patches[i], view, cutoff, vertex) {
        sample_at(tiles[i], vertex.x, vertex.y) is some(height) and height == vertex.height
      }
    } by {
      the_samples_of_a_tile(tiles[i], squares[i], vertex.x, vertex.y)
    }
  }

  shapes = all_leaves(patches, view, cutoff)
  faces = faces_of(mesh)
  prove every i in 0..faces.size { faces[i].has_shape(shapes[i]) }

  prove every probe: Point {
    if is_probe(probe) {
      faces.count(face => face.has_probe(probe)) == Int(tiles.any(tile => has_probe(tile, probe)))
    }
  } by {
    faces_count_as_their_shapes(faces, shapes, probe)
    all_leaves_cover_once(patches, squares, view, cutoff, probe)
    prove every i in 0..tiles.size {
      has_probe(tiles[i], probe) == is_in_square(probe, squares[i])
    } by {
      the_samples_of_a_tile(tiles[i], squares[i], 0, 0)
    }
  }
}

spec fn is_in_square(probe: Point, square: Square) -> Bool {
  0 <= probe.x - 4 * square.x <= 4 * square.cells
    and 0 <= probe.y - 4 * square.y <= 4 * square.cells
}

proof fn a_face_has_its_shapes_probes(face: Face, shape: Triangle, probe: Point) {
  require face.has_shape(shape)
  claim face.has_probe(probe) == shape.has_probe(probe)

  (first, second) = shape.weights_of(probe)

  // A probe is inside an edge just when the opposite corner's weight isn't negative.
  prove cross_to_probe(face.c, face.a, probe) == shape.size * first
    and cross_to_probe(face.a, face.b, probe) == shape.size * second
    and cross_to_probe(face.b, face.c, probe) == shape.size * (4 * shape.scale() - first - second)
}

proof fn faces_count_as_their_shapes(faces: [Face], shapes: [Triangle], probe: Point) {
  require faces.size == shapes.size, every i in 0..faces.size { faces[i].has_shape(shapes[i]) }
  claim faces.count(face => face.has_probe(probe)) == shapes.count(shape => shape.has_probe(probe))

  if faces.size > 0 {
    last = faces.size - 1
    faces_count_as_their_shapes(faces[..last], shapes[..last], probe)
    a_face_has_its_shapes_probes(faces[last], shapes[last], probe)
  }
}

proof fn all_leaves_cover_once(
  patches: [Patch],
  squares: [Square],
  view: View,
  cutoff: Rank,
  probe: Point,
) {
  require is_probe(probe), are_apart(squares), patches.size == squares.size
  require every i in 0..patches.size { patches[i].square == squares[i] }
  claim all_leaves(patches, view, cutoff).count(shape => shape.has_probe(probe))
    == Int(squares.any(square => is_in_square(probe, square)))

  if patches.last() is some(patch) {
    last = patches.size - 1
    all_leaves_cover_once(patches[..last], squares[..last], view, cutoff, probe)
    leaves_cover_once(patch, halves_of(patch.square)[0], view, cutoff, probe)
    leaves_cover_once(patch, halves_of(patch.square)[1], view, cutoff, probe)
    roots_cover_once(patch.square, probe)
    prove every i in 0..last {
      not (is_in_square(probe, squares[i]) and is_in_square(probe, squares[last]))
    }
  }
}

proof fn roots_cover_once(square: Square, probe: Point) {
  require is_probe(probe), square.is_tile()
  claim Int(halves_of(square)[0].has_probe(probe)) + Int(halves_of(square)[1].has_probe(probe))
    == Int(is_in_square(probe, square))
}

proof fn leaves_cover_once(
  patch: Patch,
  triangle: Triangle,
  view: View,
  cutoff: Rank,
  probe: Point,
) {
  require is_probe(probe)
  decreases triangle.splits_left()
  claim leaves(patch, triangle, view, cutoff).count(shape => shape.has_probe(probe))
    == Int(triangle.has_probe(probe))

  if is_cut(patch, triangle, view, cutoff) {
    halves_cover_once(triangle, probe)
    leaves_cover_once(patch, triangle.first_half(), view, cutoff, probe)
    leaves_cover_once(patch, triangle.second_half(), view, cutoff, probe)
  }
}

proof fn halves_cover_once(triangle: Triangle, probe: Point) {
  require is_probe(probe), triangle.is_bounded(), triangle.can_split()
  claim Int(triangle.first_half().has_probe(probe)) + Int(triangle.second_half().has_probe(probe))
    == Int(triangle.has_probe(probe))
}
