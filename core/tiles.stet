// The tiles that a caller supplies, and the checks that they have to pass.

import ./grid { is_step }
import ./layout { Cells, Layout, Overlap, Point, Seam, Square, are_apart }

// A square of heights, row by row, that's one more than a power of two wide. A tile that's w wide
// starts at x = column * (w - 1) and y = row * (w - 1), so it shares its edges with its neighbors.
pub data Tile { column: i32 = 0, row: i32 = 0, heights: List<i32> }

// Each case names tiles by their positions in the caller's list.
pub type TileError =
  | bad_size(tile: Size, samples: Size)
  | overlap(first: Size, second: Size)
  | borders_differ(first: Size, second: Size, x: Int, y: Int)
  | too_many_samples(limit: Int)

TileError is Shown {
  fn text(self) -> Text {
    match self {
      :bad_size(tile, samples) => {
        "tile {tile} has {samples} heights, which isn't a square that's 2^n + 1 wide"
      }
      :overlap(first, second) => "tiles {first} and {second} overlap"
      :borders_differ(first, second, x, y) => {
        "tiles {first} and {second} have different heights at ({x}, {y})"
      }
      :too_many_samples(limit) => "the tiles have more than {limit} heights in all"
    }
  }
}

// Makes a tile by asking for the height at each of its samples. The x and y are those of the whole
// terrain, so tiles that are made from one function agree along their borders.
pub fn Tile.sampled<E>(
  column: i32,
  row: i32,
  width: u16,
  height_at: fn(Int, Int) -> i32 fails E,
) -> Tile fails E {
  west = Int(column) * (Int(width) - 1)
  south = Int(row) * (Int(width) - 1)
  var heights = List<i32>()
  heights.reserve(Int(width) * Int(width))
  for y in south..south + width {
    for x in west..west + width { heights.push(height_at(x, y)) }
  }

  Tile { column, row, heights }
}

pub spec fn lies_on(tile: Tile, square: Square) -> Bool {
  tile.heights.size == square.sample_count()
    and square.x == tile.column * square.cells
    and square.y == tile.row * square.cells
}

spec fn heights_agree(a: Square, in_a: [i32], b: Square, in_b: [i32]) -> Bool {
  every point: Point {
    if a.holds(point.x, point.y) and b.holds(point.x, point.y) {
      a.height_in(in_a, point.x, point.y) == b.height_in(in_b, point.x, point.y)
    }
  }
}

// Says that the tiles lie on these squares, don't overlap, and agree on every sample that they
// share.
pub spec fn fit_together(tiles: [Tile], squares: [Square]) -> Bool {
  tiles.size == squares.size
    and (every i in 0..tiles.size { lies_on(tiles[i], squares[i]) })
    and are_apart(squares)
    and every j in 0..tiles.size {
      every i in 0..j {
        heights_agree(squares[i], tiles[i].heights, squares[j], tiles[j].heights)
      }
    }
}

// Says that each tile is one more than a power of two wide, and that they fit together.
pub spec fn are_valid_tiles(tiles: [Tile], max_samples: Int) -> Bool {
  tiles.sum(tile => tile.heights.size) <= max_samples
    and fit_together(tiles, tiles.map(tile => square_of(tile)))
}

// Where a tile should lie. One of a bad size gets a square that it doesn't fill.
spec fn square_of(tile: Tile) -> Square {
  width = tile.heights.size.isqrt()
  cells = if is_step(width - 1) { width - 1 } else { 1 }
  Square { x: tile.column * cells, y: tile.row * cells, cells }
}

// Lays the tiles out, if they fit together.
pub fn arrange(tiles: [Tile], max_samples: Size) -> Layout fails TileError {
  claim succeeds == are_valid_tiles(tiles, max_samples)
  claim if succeeds { fit_together(tiles, result.squares) }
  claim if succeeds { tiles.sum(tile => tile.heights.size) <= max_samples }

  var samples = 0
  for index, tile in tiles {
    invariant 0 <= samples <= max_samples
      and samples == tiles[..index].sum(each => each.heights.size)

    samples += tile.heights.size
    if samples > max_samples { fail :too_many_samples(max_samples) }
  }

  var squares = List<Square>()
  for index, tile in tiles {
    invariant squares == tiles[..index].map(each => square_of(each))
    invariant every i in 0..index { lies_on(tiles[i], squares[i]) and squares[i].is_tile() }

    cells = cells_for(tile.heights.size) else fail :bad_size(index, tile.heights.size)
    squares.push(Square { x: Int(tile.column) * cells, y: Int(tile.row) * cells, cells })
  }

  arranged = Layout(squares) catch Overlap(e) { fail :overlap(e.first, e.second) }
  seams = arranged.seams()
  for at, seam in seams {
    invariant every done in seams[..at] {
      heights_agree(
        arranged.squares[done.first],
        tiles[done.first].heights,
        arranged.squares[done.second],
        tiles[done.second].heights,
      )
    }

    check_seam(tiles, arranged, seam)
  }

  arranged
}

fn cells_for(samples: Size) -> Cells? {
  claim if result is none {
    not is_step(samples.isqrt() - 1) or samples.isqrt() * samples.isqrt() != samples
  }

  claim if result is some(cells) { is_step(cells) and samples == (cells + 1) * (cells + 1) }

  width = samples.isqrt()
  if width * width == samples and (width - 1).is_power_of_two() {
    Cells.of(width - 1)
  } else {
    none
  }
}

fn check_seam(tiles: [Tile], arranged: Layout, seam: Seam) fails TileError {
  proved require tiles.size == arranged.squares.size and seam.is_in(arranged.squares)
  proved require every i in 0..tiles.size { lies_on(tiles[i], arranged.squares[i]) }
  spec a = arranged.squares[seam.first]
  spec b = arranged.squares[seam.second]
  spec in_a = tiles[seam.first].heights
  spec in_b = tiles[seam.second].heights
  claim succeeds == heights_agree(a, in_a, b, in_b)

  for offset in 0..seam.length() + 1 {
    invariant every point: Point {
      if a.holds(point.x, point.y)
          and b.holds(point.x, point.y)
          and seam.offset_of(point) < offset {
        a.height_in(in_a, point.x, point.y) == b.height_in(in_b, point.x, point.y)
      }
    }

    point = seam.point(offset)
    first = tiles[seam.first].heights[arranged.squares[seam.first].index_of(point)]
    second = tiles[seam.second].heights[arranged.squares[seam.second].index_of(point)]
    if first != second {
      fail :borders_differ(seam.first, seam.second, point.x, point.y)
    }
  }
}
