// Why a query's answer is that of the mesh.

part of promises

pub proof fn a_shape_gives_the_plane(
  mesh: Mesh,
  index: Int,
  shape: Triangle,
  x: F64,
  y: F64,
  slope: Slope,
) {
  require 0 <= index < mesh.triangles.size, has_shape(mesh.vertices, mesh.triangles[index], shape)
  require any probe: Point { stands_for(probe, x, y) and shape.has_probe(probe) }
  require shape.is_nested()

  spec face = face_of(mesh.vertices, mesh.triangles[index])
  spec tilt = shape.tilt(face.a.height, face.b.height, face.c.height)

  require slope.x == F64(tilt.per_column) / F64(tilt.scale)
  require slope.y == F64(tilt.per_row) / F64(tilt.scale)

  claim is_plane_at(mesh, x, y, face.a, slope)

  prove every probe: Point { face.has_probe(probe) == shape.has_probe(probe) } by {
    a_face_has_its_shapes_probes(face, shape, probe)
  }

  prove leads(tilt, face.a, face.b) and leads(tilt, face.a, face.c)
  prove face.has_tilt(tilt, slope)
}

pub proof fn the_squares_are_the_tiles(mesh: Mesh, tiles: [Tile], squares: [Square]) {
  require fit_together(tiles, squares), squares_of(mesh) == squares
  claim lies_over_the_tiles(mesh, tiles)

  prove every i in 0..tiles.size { cells_of(tiles[i]) == squares[i].cells } by {
    the_samples_of_a_tile(tiles[i], squares[i], 0, 0)
  }
}
