// Checks wide tiles, where the numbers are largest and the splits go deepest. The widest that's
// allowed, 32769, takes 13 GB, so it's only tried if you give that width as the argument.

import terrain_mesh { Focus, Mesh, Pin, Terrain, Tile }

import ./check { check }

const low = i32.min_value()
const high = i32.max_value()

fn check_flat(width: u16, height: i32) {
  mesh = Terrain([Tile.sampled(0, 0, width, (_, _) => height)]).mesh_within(0.0)
  check(mesh.triangles.size == 2 and mesh.error == 0.0, "a flat tile gives two triangles")
  check(mesh.height_at(1.0, 2.0) == F64(height), "a flat tile keeps its height")
}

fn has_half_a_cell(mesh: Mesh) -> Bool {
  mesh.triangles.any(triangle => {
    (apex, first) = (mesh.vertices[triangle[0]], mesh.vertices[triangle[1]])
    (first.x - apex.x).abs() + (first.y - apex.y).abs() == 1
  })
}

// The tile is as far out as a tile can be, and as high, but for one sample that's as low as can be.
// That sample is the middle of one of the last splits.
fn check_pit(width: u16) {
  cells = Int(width) - 1
  (pit_x, pit_y) = (cells * high + cells / 2 + 1, cells * low + 6)
  tile =
    Tile.sampled(high, low, width, (x, y) => if x == pit_x and y == pit_y { low } else { high })
  terrain = Terrain([tile])

  coarse = terrain.mesh_within(F64.infinity())
  check(coarse.triangles.size == 2, "the coarsest mesh has two triangles")
  check(coarse.error == F64(Int(high) - low), "the error is the depth of the pit")

  at_pit = [Focus { x: F64(pit_x) + 0.25, y: F64(pit_y), radius: 0.25 }]
  remote = [Focus { x: F64.min_value(), y: F64.max_value(), radius: 5.0e-324 }]
  for mesh in [
    terrain.mesh_within(0.0),
    terrain.mesh_of_at_most(100_000),
    terrain.focused_mesh_within(at_pit, 1.0),
    terrain.focused_mesh_within(remote, 0.0),
    terrain.focused_mesh_of_at_most(remote, 100_000),
  ] {
    check(mesh.error == 0.0 and has_half_a_cell(mesh), "the pit is split all the way down")
    check(Set.of(mesh.vertices).size == mesh.vertices.size, "no two vertices are the same")
    for y in pit_y - 6..=pit_y + 6 {
      for x in pit_x - 6..=pit_x + 6 {
        height = if x == pit_x and y == pit_y { low } else { high }
        check(mesh.height_at(F64(x), F64(y)) == F64(height), "an exact mesh has every height")
      }
    }

    check(
      mesh.slope_at(F64(pit_x) + 0.25, F64(pit_y) + 0.125) is some(slope)
        and slope.x == F64(Int(high) - low),
      "the pit's wall is as steep as a slope can be",
    )
  }
}

// The tile is as far out as a tile can be, and is a steep plane but for one pit. One pin is in the
// pit. The others aren't vertices, so their heights have to be worked out with no rounding.
fn check_pinned_plane(width: u16) {
  cells = Int(width) - 1
  (west, south) = (cells * high, cells * low)
  pins = [(cells / 2 + 1, 6), (1, cells - 2), (cells - 3, cells - 1), (cells, cells / 3)].map(
    ((x, y)) => Pin { x: west + x, y: south + y }
  )

  rise = high / cells
  tile = Tile.sampled(high, low, width, (x, y) => {
    if x == pins[0].x and y == pins[0].y { low } else { i32(rise * (x - west - y + south)) }
  })

  heights = pins.map(pin => tile.heights[(pin.y - south) * width + pin.x - west])
  mesh = Terrain.with_pins([tile], pins).mesh_within(F64.infinity())
  for i, pin in pins {
    is_vertex = mesh.vertices.any(vertex => vertex.x == pin.x and vertex.y == pin.y)
    check(is_vertex == (i == 0), "only the pin in the pit has to be a vertex")
    check(mesh.height_at(F64(pin.x), F64(pin.y)) == F64(heights[i]), "a pin keeps its height")
  }
}

// A bowl needs every split. If each inner vertex finds its two triangles here, then it does in
// every mesh of a tile this wide, since those only leave pairs out. The column sets the first
// diagonal.
fn check_bowl(column: i32, width: u16) {
  tile = Tile.sampled(column, 0, width, (x, y) => i32(x * x + y * y))
  mesh = Terrain([tile]).mesh_within(0.0)
  check(mesh.triangles.size == 2 * (Int(width) - 1).pow(2), "a bowl is split all the way down")
  check(mesh.vertices.size == Int(width).pow(2), "each sample of a bowl is one vertex")
}

fn main() {
  for height in [low, 2_000_000_000, high] { check_flat(1025, height) }
  for level in 0..=10 {
    for column in [0, 1] { check_bowl(i32(column), u16((1 << level) + 1)) }
  }

  width = u16.of((Env.args().first() else "8193").to_int() else -1) else panic("expected a width")
  check_pit(width)
  check_pinned_plane(width)
}
