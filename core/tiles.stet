// The tiles that a caller supplies, and the checks that they have to pass.

import ./layout { Cells, Layout, Overlap, Seam, Square }

// A square of heights, row by row, that's one more than a power of two wide. A tile that's w wide
// starts at x = column * (w - 1) and y = row * (w - 1), so it shares its edges with its neighbors.
pub data Tile { column: i32 = 0, row: i32 = 0, heights: List<i32> }

// Each case names tiles by their positions in the caller's list.
pub type TileError =
  | bad_size(tile: Size, samples: Size)
  | overlap(first: Size, second: Size)
  | borders_differ(first: Size, second: Size, x: Int, y: Int)
  | too_many_samples(limit: Int)

TileError is Shown {
  fn text(self) -> Text {
    match self {
      :bad_size(tile, samples) => {
        "tile {tile} has {samples} heights, which isn't a square that's 2^n + 1 wide"
      }
      :overlap(first, second) => "tiles {first} and {second} overlap"
      :borders_differ(first, second, x, y) => {
        "tiles {first} and {second} have different heights at ({x}, {y})"
      }
      :too_many_samples(limit) => "the tiles have more than {limit} heights in all"
    }
  }
}

// Makes a tile by asking for the height at each of its samples. The x and y are those of the whole
// terrain, so tiles that are made from one function agree along their borders.
pub fn Tile.sampled<E>(
  column: i32,
  row: i32,
  width: u16,
  height_at: fn(Int, Int) -> i32 fails E,
) -> Tile fails E {
  left = Int(column) * (Int(width) - 1)
  top = Int(row) * (Int(width) - 1)
  var heights = List<i32>()
  heights.reserve(Int(width) * Int(width))
  for y in top..top + width {
    for x in left..left + width { heights.push(height_at(x, y)) }
  }

  Tile { column, row, heights }
}

// Lays the tiles out, if they fit together.
pub fn arrange(tiles: [Tile], max_samples: Int) -> Layout fails TileError {
  if tiles.sum(tile => tile.heights.size) > max_samples { fail :too_many_samples(max_samples) }

  var squares = List<Square>()
  for index, tile in tiles {
    cells = cells_for(tile.heights.size) else fail :bad_size(index, tile.heights.size)
    squares.push(Square { x: Int(tile.column) * cells, y: Int(tile.row) * cells, cells })
  }

  arranged = Layout(squares) catch Overlap(e) { fail :overlap(e.first, e.second) }
  for seam in arranged.seams() { check_seam(tiles, arranged, seam) }
  arranged
}

fn cells_for(samples: Size) -> Cells? {
  width = samples.isqrt()
  if width * width == samples and (width - 1).is_power_of_two() {
    Cells.of(width - 1)
  } else {
    none
  }
}

fn check_seam(tiles: [Tile], arranged: Layout, seam: Seam) fails TileError {
  for offset in 0..=seam.length() {
    point = seam.point(offset)
    first = tiles[seam.first].heights[arranged.squares[seam.first].index_of(point)]
    second = tiles[seam.second].heights[arranged.squares[seam.second].index_of(point)]
    if first != second {
      fail :borders_differ(seam.first, seam.second, point.x, point.y)
    }
  }
}
