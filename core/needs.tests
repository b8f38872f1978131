import ../tests/lands { Land }
import ../tests/plain { plain_needs }
import ./layout { max_samples }
import ./tiles { arrange }

fn measured(tiles: List<Tile>) -> List<Patch> { measure(tiles, arrange(tiles, max_samples)) }

test "a bump's need is passed up to the center, and across the border" {
  left = Tile { heights: [0, 0, 0, 0, 0, 0, 0, 0, 0] }
  right = Tile { column: 1, heights: [0, 0, 0, 0, 4, 0, 0, 0, 0] }
  corner = F64.infinity()
  expect measured([left, right])[1].needs
    == [corner, 0.0, corner, 0.0, 4.0, 0.0, corner, 0.0, corner]

  flat = Tile.sampled(0, 0, 5, (_, _) => 0)
  bumpy = Tile.sampled(1, 0, 5, (x, y) => if (x, y) == (5, 1) { 4 } else { 0 })
  patch = measured([flat, bumpy])[0]
  expect patch.need_at(Point { x: 4, y: 2 }) == 4.0
  expect patch.need_at(Point { x: 2, y: 2 }) == 4.0
  expect patch.need_at(Point { x: 0, y: 2 }) == 0.0
}

test "every need is the plain version's" (land: Land) {
  tiles = land.tiles()
  expected = plain_needs(tiles)
  for patch in measured(tiles) {
    Square { x, y, cells } = patch.square
    for i, need in patch.needs {
      expect expected.get((x + i % (cells + 1), y + i / (cells + 1))) == need
    }
  }
}
