// Works out how much each possible split is needed.
//
// A split adds a vertex in the middle of a hypotenuse, and cuts both of the triangles that share
// it. Its need is the worst deviation of those two, or of any split that has to wait for it. So the
// splits whose needs are over a tolerance include all that they wait for, and leave no cracks.

import ./layout { Cells, Layout, Point, Seam, Square }
import ./own_needs { own_needs }
import ./tiles { Tile, fit_together }

// A tile, with the need of the split at each of its samples. A sample that has to be a vertex of
// every mesh, because it's a corner of some tile, has an infinite need.
pub data Patch { square: Square, heights: List<i32>, needs: List<F64> }

pub fn Patch.need_at(self, point: Point) -> F64 { @needs[@square.index_of(point)] }

pub fn measure(take tiles: List<Tile>, layout: Layout) -> List<Patch> {
  proved require fit_together(tiles, layout.squares)

  var patches = List<Patch>()
  for index, tile in take tiles {
    patches.push(Patch { square: layout.squares[index], heights: take tile.heights, needs: [] })
  }

  patches.parallel_each((_, edit patch) => { patch.needs = own_needs(patch.square, patch.heights) })

  seams = layout.seams()
  for seam in seams { pin_ends(edit patches, seam) }

  // A need can cross a border, rise a level and cross another, so all the tiles finish each level
  // before any starts the next.
  widest = layout.squares.map(square => square.cells).max() else return patches
  var reach = 1
  while reach < widest {
    patches.parallel_each((_, edit patch) => patch.raise_sides(reach))
    for seam in seams { share(edit patches, seam, reach) }
    patches.parallel_each((_, edit patch) => patch.raise_centers(reach))
    reach *= 2
  }

  patches
}

// A seam ends at a corner of its narrower tile, which may be partway along the wider one's side.
fn pin_ends(edit patches: [Patch], seam: Seam) {
  for tile in [seam.first, seam.second] {
    for point in [seam.start, seam.end] { patches[tile].set_need(point, F64.infinity()) }
  }
}

// Gives both tiles the greater of their needs, for each split on the seam that has this reach.
fn share(edit patches: [Patch], seam: Seam, reach: Cells) {
  for offset in reach..seam.length() by 2 * reach {
    point = seam.point(offset)
    need = max(patches[seam.first].need_at(point), patches[seam.second].need_at(point))
    patches[seam.first].set_need(point, need)
    patches[seam.second].set_need(point, need)
  }
}

fn Patch.set_need(edit self, point: Point, need: F64) { @needs[@square.index_of(point)] = need }

// The center of a square that's `reach` wide waits for two splits, at the two of its corners that
// are in the middle of a side of a square twice as wide. This passes its need up to them.
fn Patch.raise_sides(edit self, reach: Cells) {
  cells = @square.cells
  if reach == 1 or reach >= cells { return }

  half = reach / 2
  for y in half..cells by reach {
    for x in half..cells by reach {
      need = @needs[y * (cells + 1) + x]
      lean = if ((x ^ y) & reach) == 0 { -half } else { half }
      for parent in [(y - half) * (cells + 1) + x - lean, (y + half) * (cells + 1) + x + lean] {
        @needs[parent] = max(@needs[parent], need)
      }
    }
  }
}

// The middles of a square's four sides wait for the split at its center. This passes their needs up
// to it, in each square that's 2 * reach wide.
fn Patch.raise_centers(edit self, reach: Cells) {
  cells = @square.cells
  rows = reach * (cells + 1)
  for y in reach..cells by 2 * reach {
    for x in reach..cells by 2 * reach {
      center = y * (cells + 1) + x
      for side in [center - rows, center - reach, center + reach, center + rows] {
        @needs[center] = max(@needs[center], @needs[side])
      }
    }
  }
}
