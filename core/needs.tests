import ../tests/lands { Land, bump }
import ../tests/plain { plain_needs }
import ./layout { max_samples }
import ./tiles { arrange }

fn measured(tiles: List<Tile>) -> List<Patch> { measure(tiles, arrange(tiles, max_samples), []) }

test "a bump's need is passed up to the center, and across the border" {
  corner = F64.infinity()
  expect measured([bump(0, 0), bump(1, 4)])[1].needs
    == [corner, 0.0, corner, 0.0, 4.0, 0.0, corner, 0.0, corner]

  flat = Tile.sampled(0, 0, 5, (_, _) => 0)
  bumpy = Tile.sampled(1, 0, 5, (x, y) => if (x, y) == (5, 1) { 4 } else { 0 })
  patch = measured([flat, bumpy])[0]
  expect patch.need_at(Point { x: 4, y: 2 }) == 4.0
  expect patch.need_at(Point { x: 2, y: 2 }) == 4.0
  expect patch.need_at(Point { x: 0, y: 2 }) == 0.0
}

fn check_needs(tiles: List<Tile>) {
  expected = plain_needs(tiles)
  for patch in measured(tiles) {
    Square { x, y, cells } = patch.square
    for i, need in patch.needs {
      expect expected.get((x + i % (cells + 1), y + i / (cells + 1))) == need
    }
  }
}

test "every need is the plain version's" (land: Land) { check_needs(land.tiles()) }

// The claims let a need be too high, and a Land's tiles are at most 17 wide.
test "needs are no higher than they have to be in wide tiles, or along their seams" {
  set_time_limit(120s)
  places: List<(i32, i32, u16)> = [
    (-1, 0, 129),
    (0, 0, 129),
    (0, -1, 65),
    (1, -1, 65),
    (-2, -1, 33),
    (128, 77, 2),
  ]
  check_needs(places.map(((column, row, width)) => {
    Tile.sampled(column, row, width, (x, y) => i32(x * x * y / 50 + (x * 37 + y * y) % 23))
  }))
}
