// One tile with the needs of its splits, and how they're passed up within it.

import ./deviation { fits_within, is_at_most, scaled_gap }
import ./flat { is_flat }
import ./grid { is_center, is_multiple, is_on_grid, is_side, is_step }
import ./layout { Cells, Point, Square }
import ./own_needs { is_enough, is_sparing, more_is_enough, own_needs }
import ./triangle { Triangle }

// A tile, with the need of the split at each of its samples. A sample that has to be a vertex of
// every mesh, because it's a corner of some tile or a pin needs its split, has an infinite need.
pub type Patch {
  pub readonly square: Square,
  pub readonly heights: List<i32>,
  pub readonly needs: List<F64>,
}
  claim @square.is_tile() and @heights.size == @square.sample_count()
  claim every need in @needs { need >= 0.0 }

pub fn Patch.new(square: Square, take heights: List<i32>) -> Patch {
  proved require square.is_tile() and heights.size == square.sample_count()
  claim result.square == square and result.heights == heights

  Patch { square, heights, needs: [] }
}

pub spec fn Patch.has_needs(self) -> Bool { @needs.size == @heights.size }

pub spec fn Patch.height(self, x: Int, y: Int) -> Int { @square.height_in(@heights, x, y) }

pub spec fn Patch.need(self, x: Int, y: Int) -> F64 {
  opaque

  claim result >= 0.0

  at = @square.place_of(x, y)
  if 0 <= at < @needs.size { @needs[at] } else { 0.0 }
}

// Every mesh needs the tile's corners. A split's need is at least the distance from its triangle to
// any sample under it, and at most the need of the split that made the triangle.
pub spec fn Patch.is_measured(self) -> Bool {
  @has_own_corners() and every split: Triangle {
    if split.is_split_in(@square) {
      @passes_up(split)
        and fits_within(@square, @heights, split, @need(split.middle().x, split.middle().y))
    }
  }
}

pub spec fn Patch.is_same_tile(self, other: Patch) -> Bool {
  @square == other.square and @heights == other.heights and @needs.size == other.needs.size
}

pub spec fn Patch.has_own_needs(self) -> Bool {
  @has_needs() and every point: Point {
    if @square.holds(point.x, point.y) {
      is_enough(@square, @heights, point.x, point.y, @need(point.x, point.y))
    }
  }
}

pub spec fn Patch.has_own_corners(self) -> Bool {
  @has_needs() and every point: Point {
    if @square.holds(point.x, point.y) and is_on_grid(point.x, point.y, @square.cells) {
      @need(point.x, point.y) == F64.infinity()
    }
  }
}

pub spec fn Patch.needs_only_corners(self) -> Bool {
  every point: Point {
    if @square.holds(point.x, point.y) and not is_on_grid(point.x, point.y, @square.cells) {
      @need(point.x, point.y) == 0.0
    }
  }
}

pub spec fn Patch.has_raised_centers(self, before: Patch, reach: Int) -> Bool {
  @is_same_tile(before) and every point: Point {
    if @square.holds(point.x, point.y) {
      @need(point.x, point.y) >= before.need(point.x, point.y)
        and (is_center(point.x, point.y, reach)
          or @need(point.x, point.y) == before.need(point.x, point.y))
    }
  }
}

// Says that no need has fallen, and that only those on the grid of this step have risen.
pub spec fn Patch.is_raised_from(self, before: Patch, step: Int) -> Bool {
  @is_same_tile(before) and every point: Point {
    if @square.holds(point.x, point.y) {
      @need(point.x, point.y) >= before.need(point.x, point.y)
        and (is_on_grid(point.x, point.y, step)
          or @need(point.x, point.y) == before.need(point.x, point.y))
    }
  }
}

pub spec fn Patch.passes_up(self, split: Triangle) -> Bool {
  require split.is_split_in(@square)

  @need(split.middle().x, split.middle().y) <= @need(split.apex.x, split.apex.y)
}

// Says that the split of each triangle with fewer than so many splits left is needed no more than
// the one that made the triangle.
pub spec fn Patch.is_settled_below(self, splits_left: Int) -> Bool {
  every split: Triangle {
    if split.is_split_in(@square) and split.splits_left() < splits_left { @passes_up(split) }
  }
}

pub inline fn Patch.need_at(self, point: Point) -> F64 {
  proved require @has_needs() and @square.holds(point.x, point.y)
  claim identical(result, @need(point.x, point.y))

  @needs[@square.index_of(point)]
}

pub fn Patch.find_own_needs(edit self) {
  claim @square == old @square and @heights == old @heights and @has_own_needs()
  claim if is_flat(@square, @heights) { @needs_only_corners() }

  @needs = own_needs(@square, @heights)
  prove every point: Point {
    if @square.holds(point.x, point.y) {
      is_enough(@square, @heights, point.x, point.y, @need(point.x, point.y))
        and is_sparing(@square, @heights, point.x, point.y, @need(point.x, point.y))
    }
  } by {
    index_splits(point.y - @square.y, point.x - @square.x, @square.cells + 1)
    unfold @need(point.x, point.y)
  }
}

// Makes the need at a point at least this much.
pub inline fn Patch.raise(edit self, point: Point, need: F64) {
  proved require @has_needs() and @square.holds(point.x, point.y) and need >= 0.0
  claim @is_same_tile(old self)
  claim @need(point.x, point.y) == max((old self).need(point.x, point.y), need)
  claim every other: Point {
    if @square.holds(other.x, other.y) and other != point {
      @need(other.x, other.y) == (old self).need(other.x, other.y)
    }
  }

  at = @square.index_of(point)
  @needs[at] = max(@needs[at], need)
}

// Each pass below goes through a tile's squares of one width, row by row, and settles the triangles
// that have their apex or their middle at each one's center. This says that it has got to (x, y).
spec fn Patch.is_settled_up_to(self, splits_left: Int, width: Int, x: Int, y: Int) -> Bool {
  every split: Triangle {
    if split.is_split_in(@square)
        and split.splits_left() == splits_left
        and is_earlier(center_of(split), width, x, y) {
      @passes_up(split)
    }
  }
}

spec fn center_of(split: Triangle) -> Point {
  require split.can_split(), split.is_bounded()

  if split.heading.is_diagonal() { split.apex } else { split.middle() }
}

spec fn is_earlier(point: Point, width: Int, x: Int, y: Int) -> Bool {
  point.y < y or (point.y < y + width and point.x < x)
}

// The center of a square that's `reach` wide waits for two splits, at the two of its corners that
// are in the middle of a side of a square twice as wide. This passes its need up to them.
pub fn Patch.raise_sides(edit self, reach: Cells) {
  proved require @has_own_corners() and is_step(reach) and @is_settled_below(2 * reach)
  claim @is_raised_from(old self, reach) and @is_settled_below(2 * reach + 1)
  claim if (old self).needs_only_corners() { @needs_only_corners() }

  Square { x: west, y: south, cells } = @square
  if reach == 1 or reach >= cells {
    proof no_sides_to_raise(self, reach)
    return
  }

  proof layout.corners_are_on_grid(@square, reach)
  for y in south..south + cells by reach {
    invariant is_multiple(y, reach) and @is_raised_from(old self, reach)
    invariant @is_settled_up_to(2 * reach, reach, west, y)
    invariant if (old self).needs_only_corners() { @needs_only_corners() }

    proof grid.the_next_multiples(y, reach)
    for x in west..west + cells by reach {
      invariant is_multiple(x, reach) and @is_raised_from(old self, reach)
      invariant @is_settled_up_to(2 * reach, reach, x, y)
      invariant if (old self).needs_only_corners() { @needs_only_corners() }

      proof grid.the_next_multiples(x, reach)
      @raise_sides_from(x, y, reach)
    }
  }

  proof @raising_keeps_it_settled(old self, reach, 2 * reach)
}

inline fn Patch.raise_sides_from(edit self, x: Int, y: Int, reach: Cells) {
  proved require @has_needs() and is_step(reach) and reach > 1 and is_on_grid(x, y, reach)
  proved require @square.holds(x, y) and @square.holds(x + reach, y + reach)
  proved require @is_settled_up_to(2 * reach, reach, x, y)
  claim @is_raised_from(old self, reach) and @is_settled_up_to(2 * reach, reach, x + reach, y)
  claim if (old self).needs_only_corners() { @needs_only_corners() }

  need = @need_at(Point { x: x + reach / 2, y: y + reach / 2 })
  lean = if ((x ^ y) & reach) == 0 { reach } else { 0 }
  @raise(Point { x: x + lean, y }, need)
  @raise(Point { x: x + reach - lean, y: y + reach }, need)

  proof {
    grid.the_next_multiples(x, reach)
    grid.the_next_multiples(y, reach)
    grid.a_square_has_a_center(x, y, reach / 2)
    grid.off_coarser_grids(x + reach / 2, y + reach / 2, reach / 2, @square.cells)
  }

  prove every split: Triangle {
    if split.is_split_in(@square)
        and split.splits_left() == 2 * reach
        and is_earlier(center_of(split), reach, x + reach, y) {
      @passes_up(split)
    }
  } by {
    if not is_earlier(center_of(split), reach, x, y) {
      the_next_center(split, @square, reach, x, y)
      the_apex_over_a_center(split, @square, x, y)
    }
  }
}

// The middles of a square's four sides wait for the split at its center. This passes their needs up
// to it, in each square that's 2 * reach wide.
pub fn Patch.raise_centers(edit self, reach: Cells) {
  proved require @has_needs() and is_step(reach) and @is_settled_below(2 * reach + 1)
  claim @has_raised_centers(old self, reach) and @is_settled_below(4 * reach)
  claim if (old self).needs_only_corners() { @needs_only_corners() }

  Square { x: west, y: south, cells } = @square
  width = 2 * reach
  if width > cells { return }

  proof layout.corners_are_on_grid(@square, width)
  for y in south..south + cells by width {
    // Only centers are raised, so the sides that they read stay as they were.
    invariant is_multiple(y, width) and @has_raised_centers(old self, reach)
    invariant @is_settled_up_to(width + 1, width, west, y)
    invariant if (old self).needs_only_corners() { @needs_only_corners() }

    for x in west..west + cells by width {
      proof grid.the_next_multiples(x, width)
      @raise_center(x + reach, y + reach, reach)
    }
  }

  proof @raising_keeps_it_settled(old self, reach, width + 1)
  prove every split: Triangle {
    if split.is_split_in(@square) and split.splits_left() < 4 * reach { @passes_up(split) }
  }
}

inline fn Patch.raise_center(edit self, x: Int, y: Int, reach: Cells) {
  proved require @has_needs() and is_step(2 * reach) and is_on_grid(x - reach, y - reach, 2 * reach)
  proved require @square.holds(x - reach, y - reach) and @square.holds(x + reach, y + reach)
  proved require @is_settled_up_to(2 * reach + 1, 2 * reach, x - reach, y - reach)
  claim @has_raised_centers(old self, reach)
  claim @is_settled_up_to(2 * reach + 1, 2 * reach, x + reach, y - reach)
  claim if (old self).needs_only_corners() { @needs_only_corners() }

  in_row = max(@need_at(Point { x: x - reach, y }), @need_at(Point { x: x + reach, y }))
  in_column = max(@need_at(Point { x, y: y - reach }), @need_at(Point { x, y: y + reach }))
  @raise(Point { x, y }, max(in_row, in_column))

  proof grid.a_square_has_a_center(x - reach, y - reach, reach)
  prove every split: Triangle {
    if split.is_split_in(@square)
        and split.splits_left() == 2 * reach + 1
        and is_earlier(center_of(split), 2 * reach, x + reach, y - reach) {
      @passes_up(split)
    }
  } by {
    if not is_earlier(center_of(split), 2 * reach, x - reach, y - reach) {
      the_next_center(split, @square, 2 * reach, x - reach, y - reach)
    }
  }
}

proof fn a_finer_middle(split: Triangle, square: Square, step: Int) {
  require split.is_split_in(square), is_step(step), split.splits_left() <= 2 * step
  claim square.holds(split.middle().x, split.middle().y)
    and not is_on_grid(split.middle().x, split.middle().y, step)

  triangle.where_a_middle_is(split)
  grid.off_coarser_grids(split.middle().x, split.middle().y, split.reach(), step)
}

pub proof fn Patch.raising_keeps_it_settled(self, before: Patch, step: Int, splits_left: Int) {
  require @is_raised_from(before, step), is_step(step), splits_left <= 2 * step + 1
  require before.is_settled_below(splits_left)
  claim every split: Triangle {
    if split.is_split_in(@square) and split.splits_left() < splits_left { @passes_up(split) }
  } by {
    a_finer_middle(split, @square, step)
  }
}

proof fn the_next_center(split: Triangle, square: Square, width: Int, x: Int, y: Int) {
  require split.is_split_in(square), width == 2 * split.reach()
  require is_on_grid(x, y, width)
  require is_earlier(center_of(split), width, x + width, y),
    not is_earlier(center_of(split), width, x, y)
  claim center_of(split).x == x + split.reach() and center_of(split).y == y + split.reach()

  triangle.where_a_middle_is(split)
  grid.the_next_multiples(center_of(split).x, split.reach())
  grid.the_next_multiples(center_of(split).y, split.reach())
}

proof fn the_apex_over_a_center(split: Triangle, square: Square, x: Int, y: Int) {
  require split.is_split_in(square), not split.heading.is_diagonal(), is_on_grid(x, y, split.size)
  require split.middle().x == x + split.reach(), split.middle().y == y + split.reach()

  spec lean = if ((x ^ y) & split.size) == 0 { split.size } else { 0 }
  claim (split.apex.x == x + lean and split.apex.y == y)
    or (split.apex.x == x + split.size - lean and split.apex.y == y + split.size)

  unfold split.is_nested()
  grid.the_bits_of_a_step(x, y, split.size)
  grid.the_next_multiples(x, split.size)
  grid.the_next_multiples(y, split.size)
}

// A triangle that's as wide as its tile has its apex at a corner.
proof fn no_sides_to_raise(patch: Patch, reach: Int) {
  require patch.has_own_corners(),
    patch.is_settled_below(2 * reach),
    reach == 1 or reach >= patch.square.cells
  claim every split: Triangle {
    if split.is_split_in(patch.square) and split.splits_left() < 2 * reach + 1 {
      patch.passes_up(split)
    }
  }
}

proof fn no_centers_to_raise(patch: Patch, reach: Int) {
  require patch.is_settled_below(2 * reach + 1), is_step(reach), 2 * reach > patch.square.cells
  claim every split: Triangle {
    if split.is_split_in(patch.square) { split.splits_left() <= 2 * reach }
  }
}

pub proof fn Patch.raising_keeps_its_own_needs(self, before: Patch, step: Int) {
  require @is_raised_from(before, step), before.has_own_needs()
  claim every point: Point {
    if @square.holds(point.x, point.y) {
      is_enough(@square, @heights, point.x, point.y, @need(point.x, point.y))
    }
  } by {
    more_is_enough(
      @square,
      @heights,
      point.x,
      point.y,
      before.need(point.x, point.y),
      @need(point.x, point.y),
    )
  }
}

pub proof fn Patch.own_needs_anchor_the_corners(self) {
  require @has_own_needs()
  claim @has_own_corners()
}

pub proof fn Patch.is_measured_when_settled(self, reach: Int) {
  require @has_own_needs(), @is_settled_below(2 * reach), is_step(reach), @square.cells <= reach
  claim @is_measured()

  no_centers_to_raise(self, reach)
  prove every split: Triangle {
    if split.is_split_in(@square) {
      fits_within(@square, @heights, split, @need(split.middle().x, split.middle().y))
    }
  } by {
    if split.reach() == 1 {
      if split.size == 2 {
        split.splits_within(@square)
        @has_enough_for(split.first_half())
        @has_enough_for(split.second_half())
      }

      deviation.the_finest_splits_fit(
        @square,
        @heights,
        split,
        @need(split.middle().x, split.middle().y),
      )
    }
  }
}

proof fn Patch.has_enough_for(self, split: Triangle) {
  require @has_own_needs(), split.is_split_in(@square)

  spec middle = split.middle()
  spec need = @need(middle.x, middle.y)
  claim if split.reach() == 1 {
    is_at_most(scaled_gap(@square, @heights, split, middle.x, middle.y), 2, need)
  } else {
    fits_within(@square, @heights, split, need)
  }
}
