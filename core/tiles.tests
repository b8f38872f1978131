import ./layout { Point, max_samples }

fn ramp(column: i32, row: i32, width: u16) -> Tile {
  Tile.sampled(column, row, width, (x, y) => i32(x + 100 * y))
}

test "a sampled tile is in the terrain's coordinates" {
  expect ramp(-1, 2, 3).heights == [398, 399, 400, 498, 499, 500, 598, 599, 600]
}

data NoHeight { x: Int, y: Int }

fn height_with_holes(x: Int, y: Int) -> i32 {
  if (x, y) is (4, 0) | (2, 1) { fail NoHeight { x, y } }
  0
}

test "sampling fails with the caller's first error, going row by row" {
  expect Tile.sampled(1, 0, 3, height_with_holes) fails NoHeight { x: 4, y: 0 }
}

test "only a square that's one more than a power of two wide is a tile" {
  for samples in 0..=300 {
    tiles = [ramp(99, 99, 2), Tile { heights: List.filled(samples, i32(0)) }]
    if samples is 4 | 9 | 25 | 81 | 289 {
      expect arrange(tiles, max_samples) succeeds
    } else {
      expect arrange(tiles, max_samples) fails :bad_size(1, samples)
    }
  }
}

test cells_for {
  32769 * 32769 => 32768
  65537 * 65537 => none
}

test "tiles may have as many samples as the limit, and no more" {
  tiles = [ramp(0, 0, 3), ramp(1, 0, 3)]
  expect arrange(tiles, 18) succeeds
  expect arrange(tiles, 17) fails :too_many_samples(17)
}

test "tiles that overlap are refused" {
  expect arrange([ramp(1, 1, 3), ramp(0, 1, 3), ramp(1, 1, 3)], max_samples) fails :overlap(0, 2)
  expect arrange([ramp(-1, 0, 9), ramp(-2, 3, 3)], max_samples) fails :overlap(0, 1)
  expect arrange([ramp(-2, 3, 3), ramp(-1, 0, 9)], max_samples) fails :overlap(0, 1)
}

type Place {
  column: Int where -2 <= it <= 1,
  row: Int where -2 <= it <= 1,
  level: Int where 0 <= it <= 2,
}

fn Place.tile(self) -> Tile { ramp(i32(@column), i32(@row), u16((1 << @level) + 1)) }

// Lists the tile's samples in the order of its heights.
fn Place.points(self) -> List<Point> {
  cells = 1 << @level
  List.filled_by((cells + 1) * (cells + 1), i => {
    Point { x: @column * cells + i % (cells + 1), y: @row * cells + i / (cells + 1) }
  })
}

test "a changed height is noticed exactly where two tiles touch" (a: Place, b: Place) {
  shared = a.points().filter(point => b.points().has(point))
  if shared.any(p => p.x != shared[0].x) and shared.any(p => p.y != shared[0].y) {
    expect arrange([a.tile(), b.tile()], max_samples) fails :overlap(0, 1)
    return
  }

  for index, point in a.points() {
    var changed = a.tile()
    changed.heights[index] += 1
    if shared.has(point) {
      expect arrange([changed, b.tile()], max_samples) fails :borders_differ(0, 1, point.x, point.y)
    } else {
      expect arrange([changed, b.tile()], max_samples) succeeds
    }
  }
}

test "errors say which tiles are at fault" {
  expect "{TileError.bad_size(2, 16)}"
    == "tile 2 has 16 heights, which isn't a square that's 2^n + 1 wide"
  expect "{TileError.overlap(0, 3)}" == "tiles 0 and 3 overlap"
  expect "{TileError.borders_differ(0, 1, 4, -2)}"
    == "tiles 0 and 1 have different heights at (4, -2)"
  expect "{TileError.too_many_samples(17)}" == "the tiles have more than 17 heights in all"
}
