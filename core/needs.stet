// Works out how much each possible split is needed.
//
// A split adds a vertex in the middle of a hypotenuse, and cuts both of the triangles that share
// it. Its need is the worst deviation of those two, or of any split that has to wait for it. So the
// splits whose needs are over a tolerance include all that they wait for, and leave no cracks.

import ./deviation { deviation }
import ./layout { Cells, Layout, Point, Seam, Square, are_apart }
import ./tiles { Tile }
import ./triangle { split_at }

// A tile, with the need of the split at each of its samples. A sample that has to be a vertex of
// every mesh, because it's a corner of some tile, has an infinite need.
pub data Patch { square: Square, heights: List<i32>, needs: List<F64> }

pub fn Patch.need_at(self, point: Point) -> F64 { @needs[@square.index_of(point)] }

pub fn measure(take tiles: List<Tile>, layout: Layout) -> List<Patch> {
  proved require are_apart(layout.squares)

  var patches = List<Patch>()
  for index, tile in take tiles {
    patches.push(Patch { square: layout.squares[index], heights: take tile.heights, needs: [] })
  }

  patches.parallel_each((_, edit patch) => { patch.needs = own_needs(patch.square, patch.heights) })

  seams = layout.seams()
  for seam in seams { pin_ends(edit patches, seam) }

  // A need can cross a border, rise a level and cross another, so all the tiles finish each level
  // before any starts the next.
  widest = layout.squares.map(square => square.cells).max() else return patches
  var reach = 1
  while reach < widest {
    patches.parallel_each((_, edit patch) => patch.raise_sides(reach))
    for seam in seams { share(edit patches, seam, reach) }
    patches.parallel_each((_, edit patch) => patch.raise_centers(reach))
    reach *= 2
  }

  patches
}

// Returns each split's need within this tile, before any are passed up.
fn own_needs(square: Square, heights: [i32]) -> List<F64> {
  var needs = List.filled(heights.size, 0.0)
  needs.parallel_chunks(square.cells + 1, (start, edit row) => {
    y = square.y + start / (square.cells + 1)
    for column, edit need in row {
      need = own_need(square, heights, Point { x: square.x + column, y })
    }
  })

  needs
}

fn own_need(square: Square, heights: [i32], point: Point) -> F64 {
  reach = 1 << (point.x | point.y | square.cells).trailing_zeros()
  if reach == square.cells { return F64.infinity() }
  if reach == 1 { return finest_need(square, heights, point) }

  var worst = 0.0
  for triangle in split_at(point, reach) {
    if square.has(triangle.apex) { worst = max(worst, deviation(square, heights, triangle)) }
  }

  worst
}

// Three quarters of all splits have a reach of one. Besides their corners and their middle, their
// triangles cover only samples on their legs, whose own needs get passed up. So only the middle has
// to be compared with the ends of the hypotenuse.
fn finest_need(square: Square, heights: [i32], point: Point) -> F64 {
  width = square.cells + 1
  stride = if (point.y & 1) == 0 {
    1
  } else if (point.x & 1) == 0 {
    width
  } else if ((point.x ^ point.y) & 2) == 0 {
    width + 1
  } else {
    width - 1
  }

  at = square.index_of(point)
  F64((2 * Int(heights[at]) - heights[at - stride] - heights[at + stride]).abs()) / 2.0
}

// A seam ends at a corner of its narrower tile, which may be partway along the wider one's side.
fn pin_ends(edit patches: [Patch], seam: Seam) {
  for tile in [seam.first, seam.second] {
    for point in [seam.start, seam.end] { patches[tile].set_need(point, F64.infinity()) }
  }
}

// Gives both tiles the greater of their needs, for each split on the seam that has this reach.
fn share(edit patches: [Patch], seam: Seam, reach: Cells) {
  for offset in reach..seam.length() by 2 * reach {
    point = seam.point(offset)
    need = max(patches[seam.first].need_at(point), patches[seam.second].need_at(point))
    patches[seam.first].set_need(point, need)
    patches[seam.second].set_need(point, need)
  }
}

fn Patch.set_need(edit self, point: Point, need: F64) { @needs[@square.index_of(point)] = need }

// The center of a square that's `reach` wide waits for two splits, at the two of its corners that
// are in the middle of a side of a square twice as wide. This passes its need up to them.
fn Patch.raise_sides(edit self, reach: Cells) {
  cells = @square.cells
  if reach == 1 or reach >= cells { return }

  half = reach / 2
  for y in half..cells by reach {
    for x in half..cells by reach {
      need = @needs[y * (cells + 1) + x]
      lean = if ((x ^ y) & reach) == 0 { -half } else { half }
      for parent in [(y - half) * (cells + 1) + x - lean, (y + half) * (cells + 1) + x + lean] {
        @needs[parent] = max(@needs[parent], need)
      }
    }
  }
}

// The middles of a square's four sides wait for the split at its center. This passes their needs up
// to it, in each square that's 2 * reach wide.
fn Patch.raise_centers(edit self, reach: Cells) {
  cells = @square.cells
  rows = reach * (cells + 1)
  for y in reach..cells by 2 * reach {
    for x in reach..cells by 2 * reach {
      center = y * (cells + 1) + x
      for side in [center - rows, center - reach, center + reach, center + rows] {
        @needs[center] = max(@needs[center], @needs[side])
      }
    }
  }
}
