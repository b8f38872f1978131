// Where the tiles lie on the ground, and where they touch.

import ./grid { is_multiple, is_step }

// Triangles refer to their vertices by 32-bit indexes, and there are up to two for each sample.
pub const max_samples = 1 << 31

// The number of cells along a tile's side, which is one less than its width in samples. The limit
// is that of the widest tile that max_samples has room for.
pub type Cells = Int where 1 <= it <= 1 << 15

// x points east and y north, so a square's least x and y are its west and south. A step or a
// distance along each is called dx and dy.
pub data Point { x: Int, y: Int }

// The ground that a tile covers. Its x and y are multiples of its cells, a power of two, so of two
// squares that overlap, one always contains the other.
pub data Square { x: Int, y: Int, cells: Cells }

// The samples that two tiles share. They run along a row or a column, and include both ends.
pub data Seam { first: Size, second: Size, start: Point, end: Point }

pub data Overlap { first: Size, second: Size }

pub type Layout { pub readonly squares: List<Square>, tiles: Map<Square, Size>, sizes: List<Cells> }
  claim every square in @squares {
    square.is_tile() and @tiles.has(square) and @sizes.has(square.cells)
  }
  claim every square, tile in @tiles { tile < @squares.size and @squares[tile] == square }
  claim every cells in @sizes { is_step(cells) }
  claim every j in 0..@sizes.size {
    every i in 0..j { @sizes[i] >= @sizes[j] }
  }

pub spec fn Square.is_aligned(self) -> Bool {
  is_step(@cells) and is_multiple(@x, @cells) and is_multiple(@y, @cells)
}

// A tile's column and row have 32 bits, so it can only be this far out.
pub spec fn Square.is_tile(self) -> Bool {
  @is_aligned() and -(1 << 46) <= @x <= 1 << 46 and -(1 << 46) <= @y <= 1 << 46
}

// No sample is farther out than this, so sums of coordinates can't overflow.
const max_coordinate = 1 << 47

pub spec fn is_bounded(x: Int, y: Int) -> Bool {
  -max_coordinate <= x <= max_coordinate and -max_coordinate <= y <= max_coordinate
}

pub spec fn Square.holds(self, x: Int, y: Int) -> Bool {
  @x <= x <= @x + @cells and @y <= y <= @y + @cells
}

pub spec fn Square.has_point(self, x: F64, y: F64) -> Bool {
  is_bounded(@x, @y) and F64(@x) <= x <= F64(@x + @cells) and F64(@y) <= y <= F64(@y + @cells)
}

pub spec fn Square.contains(self, other: Square) -> Bool {
  @holds(other.x, other.y) and @holds(other.x + other.cells, other.y + other.cells)
}

// Squares that only touch don't overlap.
pub spec fn Square.overlaps(self, other: Square) -> Bool {
  @x < other.x + other.cells
    and other.x < @x + @cells
    and @y < other.y + other.cells
    and other.y < @y + @cells
}

pub spec fn Square.touches(self, other: Square) -> Bool {
  @x <= other.x + other.cells
    and other.x <= @x + @cells
    and @y <= other.y + other.cells
    and other.y <= @y + @cells
}

pub spec fn Seam.is_in(self, squares: [Square]) -> Bool {
  @first < @second < squares.size and @joins(squares[@first], squares[@second])
}

// Says that the seam has just the samples that are in both squares.
pub spec fn Seam.joins(self, a: Square, b: Square) -> Bool {
  a.touches(b)
    and not a.overlaps(b)
    and @start.x == max(a.x, b.x)
    and @end.x == min(a.x + a.cells, b.x + b.cells)
    and @start.y == max(a.y, b.y)
    and @end.y == min(a.y + a.cells, b.y + b.cells)
}

pub spec fn has_seam(seams: [Seam], first: Int, second: Int) -> Bool {
  any seam in seams { seam.first == first and seam.second == second }
}

// Says that these are the seams of all the squares that touch, and of no others.
pub spec fn are_seams_of(seams: [Seam], squares: [Square]) -> Bool {
  (every seam in seams { seam.is_in(squares) }) and every j in 0..squares.size {
    every i in 0..j { not squares[i].touches(squares[j]) or has_seam(seams, i, j) }
  }
}

pub spec fn are_apart(squares: [Square]) -> Bool {
  every i, a in squares {
    every j, b in squares { i == j or not a.overlaps(b) }
  }
}

// A point that's an odd multiple of a step along one axis is at least that far from both sides.
pub proof fn there_is_room(square: Square, x: Int, y: Int, reach: Int) {
  require square.is_aligned(), square.holds(x, y), is_step(reach), reach < square.cells
  require is_multiple(x, reach), is_multiple(y, reach)
  claim is_multiple(x, 2 * reach) or square.x + reach <= x <= square.x + square.cells - reach
  claim is_multiple(y, 2 * reach) or square.y + reach <= y <= square.y + square.cells - reach

  corners_are_on_grid(square, reach)
  corners_are_on_grid(square, 2 * reach)
}

pub proof fn corners_are_on_grid(square: Square, step: Int) {
  require square.is_aligned(), is_step(step), step <= square.cells
  claim is_multiple(square.x, step) and is_multiple(square.x + square.cells, step)
  claim is_multiple(square.y, step) and is_multiple(square.y + square.cells, step)

  grid.the_next_multiples(square.x, square.cells)
  grid.the_next_multiples(square.y, square.cells)
  grid.a_multiple_of_smaller_steps(square.x, square.cells, step)
}

proof fn squares_nest(small: Square, large: Square) {
  require small.is_aligned(), large.is_aligned(), small.cells <= large.cells
  claim if small.overlaps(large) { large.contains(small) }

  grid.stretches_nest(small.x, small.cells, large.x, large.cells)
  grid.stretches_nest(small.y, small.cells, large.y, large.cells)
}

pub fn Square.has(self, point: Point) -> Bool {
  proved require is_bounded(@x, @y)

  @x <= point.x <= @x + @cells and @y <= point.y <= @y + @cells
}

pub fn Square.is_on_border(self, point: Point) -> Bool {
  proved require is_bounded(@x, @y)

  point.x == @x or point.x == @x + @cells or point.y == @y or point.y == @y + @cells
}

// Returns where a point of the square is in a list that holds its samples row by row.
pub fn Square.index_of(self, point: Point) -> Int {
  proved require @holds(point.x, point.y)
  claim result == @place_of(point.x, point.y)

  (point.y - @y) * (@cells + 1) + (point.x - @x)
}

pub spec fn Square.sample_count(self) -> Int { (@cells + 1) * (@cells + 1) }

// The same as index_of, for proofs.
pub spec fn Square.place_of(self, x: Int, y: Int) -> Int {
  claim if @holds(x, y) { 0 <= result < @sample_count() }

  (y - @y) * (@cells + 1) + (x - @x)
}

pub spec fn Square.height_in(self, heights: [i32], x: Int, y: Int) -> Int {
  at = @place_of(x, y)
  if 0 <= at < heights.size { heights[at] } else { 0 }
}

// Returns the number of samples in the seam, less one.
pub fn Seam.length(self) -> Int {
  proved require is_bounded(@start.x, @start.y) and is_bounded(@end.x, @end.y)

  (@end.x - @start.x) + (@end.y - @start.y)
}

pub fn Seam.point(self, offset: Size) -> Point {
  proved require is_bounded(@start.x, @start.y)

  if @start.x == @end.x {
    Point { x: @start.x, y: @start.y + offset }
  } else {
    Point { x: @start.x + offset, y: @start.y }
  }
}

pub spec fn Seam.offset_of(self, point: Point) -> Int {
  (point.x - @start.x) + (point.y - @start.y)
}

// Says that the point is on the seam, and isn't one of its ends.
pub spec fn Seam.has_inside(self, point: Point) -> Bool {
  @start.x <= point.x <= @end.x
    and @start.y <= point.y <= @end.y
    and point != @start
    and point != @end
}

// A seam that's more than a point is a whole side of its narrower tile, so the splits with one
// reach are evenly spaced along it.
pub proof fn the_grid_along_a_seam(seam: Seam, a: Square, b: Square, point: Point, reach: Int) {
  require a.is_aligned(), b.is_aligned(), seam.joins(a, b), seam.has_inside(point), is_step(reach)
  claim (seam.offset_of(point) % (2 * reach) == reach) == grid.has_reach(point.x, point.y, reach)
  claim not grid.is_center(point.x, point.y, reach)
  claim if grid.is_on_grid(point.x, point.y, reach) { reach < min(a.cells, b.cells) }

  (narrow, wide) = if a.cells <= b.cells { (a, b) } else { (b, a) }
  grid.stretches_nest(narrow.x, narrow.cells, wide.x, wide.cells)
  grid.stretches_nest(narrow.y, narrow.cells, wide.y, wide.cells)
  corners_are_on_grid(narrow, narrow.cells)
  if seam.start.x == seam.end.x {
    grid.along_a_side(seam.start.y, seam.start.x, narrow.cells, seam.offset_of(point), reach)
  } else {
    grid.along_a_side(seam.start.x, seam.start.y, narrow.cells, seam.offset_of(point), reach)
  }
}

pub fn Layout.new(take squares: List<Square>) -> Layout fails Overlap {
  proved require every square in squares { square.is_tile() }
  claim succeeds == are_apart(squares)
  claim if succeeds { result.squares == squares }

  var tiles = Map<Square, Size>(), sizes = List<Cells>()
  for tile, square in squares {
    invariant every i in 0..tile { tiles.has(squares[i]) and sizes.has(squares[i].cells) }
    invariant every found, at in tiles { at < squares.size and squares[at] == found }
    invariant every cells in sizes { is_step(cells) }

    tiles[square] = tile
    sizes.push_unique(square.cells)
  }

  sizes.sort_by(cells => -cells)
  layout = Layout { squares, tiles, sizes }
  for tile, square in layout.squares {
    if layout.tile_over(square) is some(other) and other != tile {
      fail Overlap { first: min(tile, other), second: max(tile, other) }
    }
  }

  prove every i, a in layout.squares {
    every j, b in layout.squares { i == j or a.cells > b.cells or not a.overlaps(b) }
  } by {
    if a.cells <= b.cells { squares_nest(a, b) }
  }

  layout
}

spec fn Layout.is_widest_over(self, tile: Int, square: Square) -> Bool {
  0 <= tile < @squares.size
    and @squares[tile].contains(square)
    and (@tiles.get(@squares[tile]) is some(listed) and listed == tile)
    and every other in @squares {
      not other.contains(square) or other.cells <= @squares[tile].cells
    }
}

// Returns the widest tile that covers the whole square.
pub fn Layout.tile_over(self, square: Square) -> Size? {
  proved require square.is_aligned() and square.x >= -(3 << 61) and square.y >= -(3 << 61)
  claim if result is some(tile) { @is_widest_over(tile, square) }
  claim if result is none {
    every other in @squares { not other.contains(square) }
  }

  for at, cells in @sizes {
    invariant every other in @squares {
      not other.contains(square) or not @sizes[..at].has(other.cells)
    }

    if cells < square.cells { break }
    over = Square { x: square.x.round_down(cells), y: square.y.round_down(cells), cells }
    prove over.is_aligned()
    proof squares_nest(square, over)
    if @tiles.get(over) is some(tile) { return tile }
  }

  none
}

// Returns each tile that has a sample at the point, once. There are up to four, at a corner.
pub fn Layout.tiles_at(self, point: Point) -> List<Size> {
  proved require are_apart(@squares)
  claim every tile in result {
    tile < @squares.size and @squares[tile].holds(point.x, point.y)
  }

  claim every tile, square in @squares { not square.holds(point.x, point.y) or result.has(tile) }

  if not (-max_coordinate <= point.x <= max_coordinate
      and -max_coordinate <= point.y <= max_coordinate) {
    return []
  }

  var found = List<Size>()
  for at, (west, south) in cells_at_a_corner {
    invariant every tile, square in @squares {
      every k in 0..at {
        not square.has_cell(point, cells_at_a_corner[k]) or found.has(tile)
      }
    }

    if @tile_over(Square { x: point.x + west, y: point.y + south, cells: 1 }) is some(tile) {
      found.push_unique(tile)
    }
  }

  found
}

spec fn Square.has_cell(self, point: Point, offset: (Int, Int)) -> Bool {
  (x, y) = (point.x + offset.0, point.y + offset.1)
  @holds(x, y) and @holds(x + 1, y + 1)
}

const cells_at_a_corner: [(Int, Int); 4] = [(-1, -1), (0, -1), (-1, 0), (0, 0)]

// Returns a tile that has the point inside it or on its border, and the southwest corner of one of
// its cells that does.
pub fn Layout.cell_at(self, x: F64, y: F64) -> (Size, Point)? {
  claim if result is some((tile, cell)) {
    tile < @squares.size
      and @squares[tile].contains(Square { x: cell.x, y: cell.y, cells: 1 })
      and Square { x: cell.x, y: cell.y, cells: 1 }.has_point(x, y)
  }

  claim (result is not none) == @squares.any(square => square.has_point(x, y))

  (west, east) = try cells_along(x)
  (south, north) = try cells_along(y)
  for cell_y in reverse south..north + 1 {
    invariant every square in @squares {
      not square.has_point(x, y) or min(north, square.y + square.cells - 1) < cell_y
    }

    for cell_x in reverse west..east + 1 {
      invariant every square in @squares {
        not square.has_point(x, y)
          or min(north, square.y + square.cells - 1) < cell_y
          or min(east, square.x + square.cells - 1) < cell_x
      }

      if @tile_over(Square { x: cell_x, y: cell_y, cells: 1 }) is some(tile) {
        return (tile, Point { x: cell_x, y: cell_y })
      }
    }
  }

  none
}

// Returns the first and the last cell that have a coordinate. A grid line belongs to the cells on
// both sides.
fn cells_along(at: F64) -> (Int, Int)? {
  claim if result is none { not (-1.0e14 <= at <= 1.0e14) }
  claim if result is some((first, last)) {
    -(1 << 48) <= first <= last <= 1 << 48 and every line in -(1 << 49)..1 << 49 {
      (F64(line) <= at) == (line <= last) and (at <= F64(line)) == (first < line)
    }
  }

  nearest = try at.round().to_int(-max_coordinate, max_coordinate)
  prove F64(nearest - 1) < at < F64(nearest + 1)
  first = if at > F64(nearest) { nearest } else { nearest - 1 }
  last = if at < F64(nearest) { nearest - 1 } else { nearest }
  (first, last)
}

// Returns a seam for each pair of tiles that touch, even if only at a corner.
pub fn Layout.seams(self) -> List<Seam> {
  proved require are_apart(@squares)
  claim are_seams_of(result, @squares)

  var seams = List<Seam>()
  for tile, square in @squares {
    invariant every seam in seams { seam.is_in(@squares) }
    invariant every i in 0..tile {
      every j in 0..@squares.size { not @finds(i, j) or has_seam(seams, min(i, j), max(i, j)) }
    }

    neighbors = @neighbors_at_least_as_wide(tile)
    for at, other in neighbors {
      invariant every seam in seams { seam.is_in(@squares) }
      invariant every i in 0..tile {
        every j in 0..@squares.size { not @finds(i, j) or has_seam(seams, min(i, j), max(i, j)) }
      }

      invariant every k in 0..at {
        not @finds(tile, neighbors[k])
          or has_seam(seams, min(tile, neighbors[k]), max(tile, neighbors[k]))
      }

      // Tiles of the same width find each other, and one seam is enough.
      if @squares[other].cells > square.cells or other > tile {
        seams.push(@seam_between(min(tile, other), max(tile, other)))
      }
    }
  }

  prove every j in 0..@squares.size {
    every i in 0..j {
      not @squares[i].touches(@squares[j]) or @finds(i, j) or @finds(j, i)
    }
  }

  seams
}

// Of two tiles that touch, this says that it's the first one's job to add their seam.
spec fn Layout.finds(self, tile: Int, other: Int) -> Bool {
  0 <= tile < @squares.size
    and 0 <= other < @squares.size
    and @squares[tile].touches(@squares[other])
    and (@squares[other].cells > @squares[tile].cells
      or (@squares[other].cells == @squares[tile].cells and other > tile))
}

spec fn Layout.is_neighbor(self, tile: Int, other: Int) -> Bool {
  0 <= tile < @squares.size
    and 0 <= other < @squares.size
    and tile != other
    and @squares[tile].touches(@squares[other])
    and @squares[other].cells >= @squares[tile].cells
}

// Says that `other` has all of the square that's as wide as this one, and so many squares away.
spec fn Square.has_beside(self, other: Square, dx: Int, dy: Int) -> Bool {
  (x, y) = (@x + dx * @cells, @y + dy * @cells)
  other.holds(x, y) and other.holds(x + @cells, y + @cells)
}

fn Layout.neighbors_at_least_as_wide(self, tile: Size) -> List<Size> {
  proved require tile < @squares.size and are_apart(@squares)
  claim every other in result { @is_neighbor(tile, other) }
  claim every other in 0..@squares.size { not @is_neighbor(tile, other) or result.has(other) }

  square = @squares[tile]
  var neighbors = List<Size>()
  for at, (dx, dy) in around {
    invariant every other in neighbors { @is_neighbor(tile, other) }
    invariant every other in 0..@squares.size {
      every k in 0..at {
        not square.has_beside(@squares[other], around[k].0, around[k].1) or neighbors.has(other)
      }
    }

    x = square.x + dx * square.cells
    y = square.y + dy * square.cells
    proof {
      grid.the_next_multiples(square.x, square.cells)
      grid.the_next_multiples(square.y, square.cells)
    }

    if @tile_over(Square { x, y, cells: square.cells }) is some(other) {
      neighbors.push_unique(other)
    }
  }

  prove every other in 0..@squares.size {
    not @is_neighbor(tile, other) or neighbors.has(other)
  } by {
    if @is_neighbor(tile, other) { a_wider_neighbor_is_beside(square, @squares[other]) }
  }

  neighbors
}

const around: [(Int, Int); 8] = [
  (-1, -1),
  (0, -1),
  (1, -1),
  (-1, 0),
  (1, 0),
  (-1, 1),
  (0, 1),
  (1, 1),
]

proof fn a_wider_neighbor_is_beside(square: Square, other: Square) {
  require square.is_aligned(), other.is_aligned(), square.cells <= other.cells
  require square.touches(other), not square.overlaps(other)
  claim any k in 0..8 { square.has_beside(other, around[k].0, around[k].1) }
}

fn Layout.seam_between(self, first: Size, second: Size) -> Seam {
  proved require first < second < @squares.size

  a = @squares[first]
  b = @squares[second]
  start = Point { x: max(a.x, b.x), y: max(a.y, b.y) }
  end = Point { x: min(a.x + a.cells, b.x + b.cells), y: min(a.y + a.cells, b.y + b.cells) }
  Seam { first, second, start, end }
}
