import ../terrain_mesh { BadTolerance, Terrain, Tile }
import ./lands { Land, bump, tolerances }
import ./plain { error_of, plain_mesh, plain_needs, samples_of }
import ./rules { check_rules, corners_of }

test "a lone flat tile gives two triangles, even if it's tilted" {
  tilt = each(0, 3)
  tile = Tile.sampled(-3, 2, each(2, 3, 5, 129), (x, y) => i32(700 + tilt * (x - 2 * y)))
  mesh = Terrain([tile]).mesh_within(each(0.0, 1.0, F64.infinity()))
  expect mesh.triangles.size == 2 and mesh.vertices.size == 4 and mesh.error == 0.0
}

test "no tiles give no triangles" {
  mesh = Terrain([]).mesh_within(0.0)
  expect mesh.triangles.is_empty() and mesh.vertices.is_empty() and mesh.error == 0.0
}

test "a bump is left out only if the tolerance is at least its height" {
  terrain = Terrain([bump(0, 8)])
  expect terrain.mesh_within(8.0).triangles.size == 2 and terrain.mesh_within(8.0).error == 8.0
  expect terrain.mesh_within(7.9).triangles.size == 4 and terrain.mesh_within(7.9).error == 0.0
}

test "errors that are small at each level don't add up unnoticed" {
  // No sample is more than 4 from the middle of the hypotenuse that it splits.
  profile: [i32; 9] = [0, 7, 6, 9, 4, 9, 6, 7, 0]
  tiles = [Tile.sampled(0, 0, 9, (x, _) => profile[x])]
  expect Terrain(tiles).mesh_within(100.0).error == 9.0
  check_rules(tiles, Terrain(tiles).mesh_within(4.0))
}

test "a triangle that's close enough is still split if a smaller one in it isn't" {
  // The corners are at 0, and the other samples are at 1 and -1 by turns.
  tile = Tile.sampled(0, 0, 33, (x, y) => {
    if x % 32 == 0 and y % 32 == 0 { 0 } else { i32(1 - 2 * ((x + y) % 2)) }
  })

  terrain = Terrain([tile])
  coarse = terrain.mesh_within(2.0)
  expect corners_of(coarse).map(corners => error_of(corners, samples_of([tile]))) == [1.0, 1.0]
  expect coarse.error == 2.0 and terrain.mesh_within(1.0).triangles.size == 2048
}

test "a tolerance has to be a number that isn't negative" {
  terrain = Terrain([Tile { heights: [0, 0, 0, 0] }])
  expect terrain.mesh_within(each(-0.001, -F64.infinity(), F64.nan())) fails BadTolerance { .. }
  expect terrain.mesh_within(-0.0) succeeds
  expect "{BadTolerance { tolerance: -1.0 }}" == "a tolerance has to be 0 or more, and not -1"
}

test "a wide flat tile meets a narrow one without a crack, at any tolerance" {
  tiles = [Tile.sampled(0, 0, 17, (_, _) => 5), Tile.sampled(16, 5, 2, (_, _) => 5)]
  check_rules(tiles, Terrain(tiles).mesh_within(each(0.0, F64.max_value(), F64.infinity())))
}

test "tiles can be as far out as their columns and rows go" {
  (column, row) = each((i32.max_value() - 1, i32.min_value()), (i32.min_value(), i32.max_value()))
  tiles = [column, column + 1].map(at => Tile.sampled(at, row, 9, (x, y) => i32((x ^ y) % 7)))
  check_rules(tiles, Terrain(tiles).mesh_within(3.0))
}

test "every mesh keeps the rules" (land: Land, choice: u8) {
  tiles = land.tiles()
  tolerance = tolerances[choice % tolerances.size]
  mesh = Terrain(tiles).mesh_within(tolerance)
  expect mesh.error <= tolerance and mesh.near_error == mesh.error
  check_rules(tiles, mesh)
}

test "every mesh is the plain version's" (land: Land) {
  tiles = land.tiles()
  terrain = Terrain(tiles)
  needs = plain_needs(tiles)
  for tolerance in tolerances {
    expected = plain_mesh(tiles, needs, min(tolerance, F64.max_value()))
    mesh = terrain.mesh_within(tolerance)
    expect mesh.triangles.size == expected.size and Set.of(corners_of(mesh)) == Set.of(expected)
  }
}

test "a mesh changes just when the tolerance drops below its error, and then it grows" (
  land: Land,
) {
  terrain = Terrain(land.tiles())
  var mesh = terrain.mesh_within(F64.infinity())
  for _ in 0..12 {
    expect terrain.mesh_within(mesh.error).triangles == mesh.triangles
    if mesh.error == 0.0 { break }
    tighter = terrain.mesh_within(mesh.error.nextafter(0.0))
    expect tighter.triangles.size > mesh.triangles.size and tighter.error < mesh.error
    mesh = tighter
  }
}
