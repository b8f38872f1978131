// Where the tiles lie on the ground, and where they touch.

// Triangles refer to their vertices by 32-bit indexes, and there are up to two for each sample.
pub const max_samples = 1 << 31

// The number of cells along a tile's side, which is one less than its width in samples. The limit
// is that of the widest tile that max_samples has room for.
pub type Cells = Int where 1 <= it <= 1 << 15

pub data Point { x: Int, y: Int }

// The ground that a tile covers. Its x and y are multiples of its cells, a power of two, so of two
// squares that overlap, one always contains the other.
pub data Square { x: Int, y: Int, cells: Cells }

// The samples that two tiles share. They run along a row or a column, and include both ends.
pub data Seam { first: Size, second: Size, start: Point, end: Point }

pub data Overlap { first: Size, second: Size }

pub type Layout { pub readonly squares: List<Square>, tiles: Map<Square, Size>, sizes: List<Cells> }

pub fn Square.has(self, point: Point) -> Bool {
  @x <= point.x <= @x + @cells and @y <= point.y <= @y + @cells
}

pub fn Square.is_on_border(self, point: Point) -> Bool {
  point.x == @x or point.x == @x + @cells or point.y == @y or point.y == @y + @cells
}

// Returns where a point of the square is in a list that holds its samples row by row.
pub fn Square.index_of(self, point: Point) -> Int { (point.y - @y) * (@cells + 1) + (point.x - @x) }

// Returns the number of samples in the seam, less one.
pub fn Seam.length(self) -> Int { (@end.x - @start.x) + (@end.y - @start.y) }

pub fn Seam.point(self, offset: Int) -> Point {
  if @start.x == @end.x {
    Point { x: @start.x, y: @start.y + offset }
  } else {
    Point { x: @start.x + offset, y: @start.y }
  }
}

pub fn Layout.new(take squares: List<Square>) -> Layout fails Overlap {
  var tiles = Map<Square, Size>(), sizes = List<Cells>()
  for tile, square in squares {
    tiles[square] = tile
    sizes.push_unique(square.cells)
  }

  sizes.sort_by(cells => -cells)
  layout = Layout { squares, tiles, sizes }
  for tile, square in layout.squares {
    if layout.tile_over(square) is some(other) and other != tile {
      fail Overlap { first: min(tile, other), second: max(tile, other) }
    }
  }

  layout
}

// Returns the widest tile that covers the whole square.
pub fn Layout.tile_over(self, square: Square) -> Size? {
  for cells in @sizes {
    if cells < square.cells { break }
    around = Square { x: square.x.round_down(cells), y: square.y.round_down(cells), cells }
    if @tiles.get(around) is some(tile) { return tile }
  }

  none
}

// Returns a tile that has the point inside it or on its border.
pub fn Layout.tile_at(self, x: F64, y: F64) -> Size? {
  // No tile is anywhere near this far out, and the limit leaves room for the sums below.
  far = 1 << 62
  (left, right) = (try x.floor().to_int(-far, far), try x.ceil().to_int(-far, far))
  (below, above) = (try y.floor().to_int(-far, far), try y.ceil().to_int(-far, far))

  // A point on a grid line belongs to the cells on both sides.
  for cell_y in reverse above - 1..below + 1 {
    for cell_x in reverse right - 1..left + 1 {
      if @tile_over(Square { x: cell_x, y: cell_y, cells: 1 }) is some(tile) { return tile }
    }
  }

  none
}

// Returns a seam for each pair of tiles that touch, even if only at a corner.
pub fn Layout.seams(self) -> List<Seam> {
  var seams = List<Seam>()
  for tile, square in @squares {
    for other in @neighbors_at_least_as_wide(square) {
      // Tiles of the same width find each other, and one seam is enough.
      if @squares[other].cells > square.cells or other > tile {
        seams.push(@seam_between(min(tile, other), max(tile, other)))
      }
    }
  }

  seams
}

fn Layout.neighbors_at_least_as_wide(self, square: Square) -> List<Size> {
  var neighbors = List<Size>()
  for down in -1..=1 {
    for across in -1..=1 {
      if across == 0 and down == 0 { continue }
      x = square.x + across * square.cells
      y = square.y + down * square.cells
      if @tile_over(Square { x, y, cells: square.cells }) is some(tile) {
        neighbors.push_unique(tile)
      }
    }
  }

  neighbors
}

fn Layout.seam_between(self, first: Size, second: Size) -> Seam {
  a = @squares[first]
  b = @squares[second]
  start = Point { x: max(a.x, b.x), y: max(a.y, b.y) }
  end = Point { x: min(a.x + a.cells, b.x + b.cells), y: min(a.y + a.cells, b.y + b.cells) }
  Seam { first, second, start, end }
}
