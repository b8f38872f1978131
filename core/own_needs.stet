// Works out how much each split is needed by its own triangles, within one tile.

import ./deviation { deviation, fits_within, is_at_most, scaled_gap, the_gap_at_a_middle }
import ./flat { is_flat }
import ./grid { has_reach, is_on_grid, is_step }
import ./layout { Cells, Point, Square }
import ./triangle { Triangle, triangles_in_tile }

// Says that a need is enough for the triangles of this tile that are split at the point. The finest
// splits only have to account for their middles, and a corner is needed by every mesh.
pub spec fn is_enough(square: Square, heights: [i32], x: Int, y: Int, need: F64) -> Bool {
  opaque

  need >= 0.0
    and (not is_on_grid(x, y, square.cells) or need == F64.infinity())
    and every split: Triangle {
      if split.is_split_in(square) and split.middle().x == x and split.middle().y == y {
        if split.reach() == 1 {
          is_at_most(scaled_gap(square, heights, split, x, y), 2, need)
        } else {
          fits_within(square, heights, split, need)
        }
      }
    }
}

// Says that flat ground needs nothing but its tile's corners.
pub spec fn is_sparing(square: Square, heights: [i32], x: Int, y: Int, need: F64) -> Bool {
  not is_flat(square, heights) or is_on_grid(x, y, square.cells) or need == 0.0
}

// Returns each split's need within this tile, before any are passed up.
pub fn own_needs(square: Square, heights: [i32]) -> List<F64> {
  proved require square.is_tile() and heights.size == square.sample_count()
  spec width = square.cells + 1
  claim result.size == heights.size
  claim every i, need in result {
    is_enough(square, heights, square.x + i % width, square.y + i / width, need)
      and is_sparing(square, heights, square.x + i % width, square.y + i / width, need)
  }

  var needs = List.filled(heights.size, 0.0)
  needs.parallel_chunks(square.cells + 1, (start, edit row) => {
    y = square.y + start / (square.cells + 1)
    for column, edit need in row {
      need = own_need(square, heights, Point { x: square.x + column, y })
    }
  })

  needs
}

fn own_need(square: Square, heights: [i32], point: Point) -> F64 {
  proved require square.is_tile() and heights.size == square.sample_count()
  proved require square.holds(point.x, point.y)
  claim is_enough(square, heights, point.x, point.y, result)
  claim is_sparing(square, heights, point.x, point.y, result)

  reach = reach_of(point, square.cells)
  proof splits_at_a_point(square, point, reach)
  if reach == square.cells { return F64.infinity() }
  if reach == 1 { return finest_need(square, heights, point) }

  [first, second] = triangles_in_tile(square, point, reach)
  var worst = 0.0
  if first is some(split) { worst = deviation(square, heights, split) }
  if second is some(split) { worst = max(worst, deviation(square, heights, split)) }
  prove (if first is some(split) { fits_within(square, heights, split, worst) })
    and if second is some(split) { fits_within(square, heights, split, worst) }
  worst
}

pub proof fn splits_at_a_point(square: Square, point: Point, reach: Cells) {
  require square.is_tile(), square.holds(point.x, point.y)
  require is_step(reach), reach <= square.cells, is_on_grid(point.x, point.y, reach)
  require reach == square.cells or has_reach(point.x, point.y, reach)
  claim is_on_grid(point.x, point.y, square.cells) == (reach == square.cells)
  claim every split: Triangle {
    if split.is_split_in(square) and split.middle().x == point.x and split.middle().y == point.y {
      reach < square.cells and split.reach() == reach
    }
  } by {
    triangle.split_at_misses_none(split, square, reach)
  }

  if reach < square.cells {
    grid.off_coarser_grids(point.x, point.y, reach, square.cells)
  }
}

// Returns the step of the coarsest grid that the point is on, up to that of its tile's corners.
pub inline fn reach_of(point: Point, cells: Cells) -> Int {
  proved require is_step(cells)
  claim is_step(result) and result <= cells and is_on_grid(point.x, point.y, result)
  claim result == cells or has_reach(point.x, point.y, result)

  1 << (point.x | point.y | cells).trailing_zeros()
}

// Three quarters of all splits have a reach of one. Besides their corners and their middle, their
// triangles cover only samples on their legs, whose own needs get passed up. So only the middle has
// to be compared with the ends of the hypotenuse.
fn finest_need(square: Square, heights: [i32], point: Point) -> F64 {
  proved require square.is_tile() and heights.size == square.sample_count()
  proved require square.holds(point.x, point.y)
    and square.cells > 1
    and has_reach(point.x, point.y, 1)
  claim result >= 0.0
  claim if is_flat(square, heights) { result == 0.0 }
  claim every split: Triangle {
    if split.is_split_in(square) and split.middle() == point and split.reach() == 1 {
      is_at_most(scaled_gap(square, heights, split, point.x, point.y), 2, result)
    }
  }

  (dx, dy) = finest_hypotenuse(point)
  proof layout.there_is_room(square, point.x, point.y, 1)
  prove square.holds(point.x + dx, point.y + dy) and square.holds(point.x - dx, point.y - dy)

  at = square.index_of(point)
  stride = dy * (square.cells + 1) + dx
  gap = (2 * Int(heights[at]) - heights[at - stride] - heights[at + stride]).abs()
  prove heights[at] == square.height_in(heights, point.x, point.y)
  prove every split: Triangle {
    if split.is_split_in(square) and split.middle() == point and split.reach() == 1 {
      scaled_gap(square, heights, split, point.x, point.y) == gap
    }
  } by {
    a_finest_hypotenuse(split, square)
    the_gap_at_a_middle(square, heights, split)
  }

  F64(gap) / 2.0
}

// Returns the step from the middle of a finest split to one end of its hypotenuse.
fn finest_hypotenuse(point: Point) -> (Int, Int) {
  if (point.y & 1) == 0 {
    (1, 0)
  } else if (point.x & 1) == 0 {
    (0, 1)
  } else if ((point.x ^ point.y) & 2) == 0 {
    (1, 1)
  } else {
    (-1, 1)
  }
}

proof fn a_finest_hypotenuse(split: Triangle, square: Square) {
  require split.is_split_in(square), split.reach() == 1

  spec hypotenuse = split.heading.turned(3)
  spec found = finest_hypotenuse(split.middle())
  claim (found.0 == hypotenuse.x and found.1 == hypotenuse.y)
    or (found.0 == -hypotenuse.x and found.1 == -hypotenuse.y)
}

pub proof fn more_is_enough(square: Square, heights: [i32], x: Int, y: Int, need: F64, more: F64) {
  require is_enough(square, heights, x, y, need), need <= more
  claim is_enough(square, heights, x, y, more)
}
