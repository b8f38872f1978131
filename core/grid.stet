// Facts about multiples of powers of two, which is what all the corners of tiles and triangles are.
// This is only for proofs, and is never run.

pub spec fn is_multiple(n: Int, step: Int) -> Bool {
  opaque

  step > 0 and n % step == 0
}

// The width of a tile or of a part of one, in cells.
pub spec fn is_step(step: Int) -> Bool {
  step is 1 | 2 | 4 | 8 | 16 | 32 | 64 | 128 | 256 | 512 | 1024 | 2048 | 4096 | 8192 | 16384 | 32768
}

pub spec fn is_on_grid(x: Int, y: Int, step: Int) -> Bool {
  is_multiple(x, step) and is_multiple(y, step)
}

// The center of a square that's 2 * reach wide.
pub spec fn is_center(x: Int, y: Int, reach: Int) -> Bool {
  is_on_grid(x, y, reach) and not is_multiple(x, 2 * reach) and not is_multiple(y, 2 * reach)
}

// The middle of a side of a square that's 2 * reach wide.
pub spec fn is_side(x: Int, y: Int, reach: Int) -> Bool {
  is_on_grid(x, y, reach) and is_multiple(x, 2 * reach) != is_multiple(y, 2 * reach)
}

// The point is on the grid of this step, and on no coarser one.
pub spec fn has_reach(x: Int, y: Int, reach: Int) -> Bool {
  is_step(reach) and is_on_grid(x, y, reach) and not is_on_grid(x, y, 2 * reach)
}

pub proof fn multiples_are_a_step_apart(a: Int, b: Int, step: Int) {
  about is_multiple(a, step), is_multiple(b, step)
  claim if is_multiple(a, step) and is_multiple(b, step) and a < b { a + step <= b }
}

pub proof fn the_next_multiples(n: Int, step: Int) {
  require is_multiple(n, step)
  claim is_multiple(n + step, step) and is_multiple(n - step, step)
  claim is_multiple(n + step, 2 * step) != is_multiple(n, 2 * step)
  claim is_multiple(n - step, 2 * step) != is_multiple(n, 2 * step)
}

pub proof fn a_multiple_of_smaller_steps(n: Int, large: Int, small: Int) {
  require is_step(large), is_step(small), small <= large, is_multiple(n, large)
  claim is_multiple(n, small)
}

// Of two stretches that start at multiples of their lengths, the shorter one is either within the
// longer or apart from it.
pub proof fn stretches_nest(a: Int, small: Int, b: Int, large: Int) {
  require is_step(large), is_step(small), small <= large
  require is_multiple(a, small), is_multiple(b, large)
  claim a + small <= b or (b <= a and a + small <= b + large) or b + large <= a

  a_multiple_of_smaller_steps(b, large, small)
  a_multiple_of_smaller_steps(b + large, large, small)
}

pub proof fn a_square_has_a_center(x: Int, y: Int, reach: Int) {
  require is_on_grid(x, y, 2 * reach)
  claim is_center(x + reach, y + reach, reach)
}

pub proof fn off_coarser_grids(x: Int, y: Int, reach: Int, step: Int) {
  require has_reach(x, y, reach), is_step(step), reach < step
  claim not is_on_grid(x, y, step)

  // Otherwise both x and y would be on the grid of twice the reach.
  if is_on_grid(x, y, step) {
    a_multiple_of_smaller_steps(x, step, 2 * reach)
    a_multiple_of_smaller_steps(y, step, 2 * reach)
  }
}

pub proof fn a_point_has_one_reach(x: Int, y: Int, a: Int, b: Int) {
  require has_reach(x, y, a), has_reach(x, y, b)
  claim a == b

  if a < b { off_coarser_grids(x, y, a, b) }
  if b < a { off_coarser_grids(x, y, b, a) }
}

pub proof fn along_a_side(start: Int, across: Int, cells: Int, offset: Int, reach: Int) {
  require is_step(cells), is_step(reach), is_on_grid(start, across, cells), 0 < offset < cells
  claim if reach < cells {
    is_multiple(across, reach) and is_multiple(across, 2 * reach)
  } else {
    not is_multiple(start + offset, reach)
  }

  claim (offset % (2 * reach) == reach)
    == (is_multiple(start + offset, reach) and not is_multiple(start + offset, 2 * reach))

  if reach < cells {
    a_multiple_of_smaller_steps(across, cells, 2 * reach)
    a_multiple_of_smaller_steps(start, cells, 2 * reach)
  }
}

// The code tells even multiples from odd ones by a bit.
pub proof fn the_bit_of_a_step(n: Int, step: Int) {
  require -(1 << 62) <= n <= 1 << 62, is_step(step), is_multiple(n, step)
  claim ((n & step) == 0) == is_multiple(n, 2 * step)
}

pub proof fn the_bits_of_a_step(x: Int, y: Int, step: Int) {
  require -(1 << 62) <= x <= 1 << 62,
    -(1 << 62) <= y <= 1 << 62,
    is_step(step),
    is_on_grid(x, y, step)
  claim (((x ^ y) & step) == 0) == (is_multiple(x, 2 * step) == is_multiple(y, 2 * step))
  claim ((x & y & step) != 0) == is_center(x, y, step)

  prove every n in [x, y] { ((n & step) == 0) == is_multiple(n, 2 * step) } by {
    the_bit_of_a_step(n, step)
  }

  prove (((x ^ y) & step) == 0) == (((x & step) == 0) == ((y & step) == 0))
  prove ((x & y & step) != 0) == ((x & step) != 0 and (y & step) != 0)
}
