// Why a query's answer is that of the mesh.

part of promises

pub proof fn a_shape_gives_the_facet(
  mesh: Mesh,
  index: Int,
  shape: Triangle,
  x: F64,
  y: F64,
  facet: Facet,
) {
  require 0 <= index < mesh.triangles.size, has_shape(mesh.vertices, mesh.triangles[index], shape)
  require any probe: Point { stands_for(probe, x, y) and shape.has_probe(probe) }
  require shape.is_nested()

  spec face = face_of(mesh.vertices, mesh.triangles[index])
  spec tilt = shape.tilt(face.a.height, face.b.height, face.c.height)

  require facet.slope.x == F64(tilt.per_column) / F64(tilt.scale)
  require facet.slope.y == F64(tilt.per_row) / F64(tilt.scale)
  require facet.apex == face.a, facet.lowest == face.lowest(), facet.highest == face.highest()

  claim is_facet_at(mesh, x, y, facet)

  prove every probe: Point { face.has_probe(probe) == shape.has_probe(probe) } by {
    a_face_has_its_shapes_probes(face, shape, probe)
  }

  a_scale_is_a_power_of_two(shape)
  prove leads(tilt, face.a, face.b) and leads(tilt, face.a, face.c)
  prove face.has_tilt(tilt, facet.slope)
}

proof fn a_scale_is_a_power_of_two(shape: Triangle) {
  require shape.is_nested()
  claim shape.scale().is_power_of_two()
}

// A clamp would let a NaN through, but no part of the sum is large enough to overflow.
pub proof fn a_plane_is_a_number(mesh: Mesh, x: F64, y: F64, facet: Facet) {
  require is_facet_at(mesh, x, y, facet), mesh.is_over(x, y)
  claim not plane_at(facet, x, y).is_nan()

  unfold is_facet_at(mesh, x, y, facet)
  a_rise_is_finite(x, facet.apex.x, facet.slope.x)
  a_rise_is_finite(y, facet.apex.y, facet.slope.y)
}

proof fn a_rise_is_finite(to: F64, from: Int, slope: F64) {
  require -1.0e15 <= to <= 1.0e15, -1.0e16 <= slope <= 1.0e16, -(1 << 63) <= from < 1 << 63
  claim -1.0e40 <= (to - F64(from)) * slope <= 1.0e40
}

proof fn the_squares_are_the_tiles(mesh: Mesh, tiles: [Tile], squares: [Square]) {
  require fit_together(tiles, squares), squares_of(mesh) == squares
  claim lies_over_the_tiles(mesh, tiles)

  prove every i in 0..tiles.size { cells_of(tiles[i]) == squares[i].cells } by {
    the_samples_of_a_tile(tiles[i], squares[i], 0, 0)
  }
}
