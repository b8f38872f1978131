// Facts about multiples of powers of two, which is what all the corners of tiles and triangles are.
// This is only for proofs, and is never run.

pub spec fn is_multiple(n: Int, step: Int) -> Bool {
  opaque

  step > 0 and n % step == 0
}

// The width of a tile or of a part of one, in cells.
pub spec fn is_step(step: Int) -> Bool {
  step is 1 | 2 | 4 | 8 | 16 | 32 | 64 | 128 | 256 | 512 | 1024 | 2048 | 4096 | 8192 | 16384 | 32768
}

pub proof fn multiples_are_a_step_apart(a: Int, b: Int, step: Int) {
  about is_multiple(a, step), is_multiple(b, step)
  claim if is_multiple(a, step) and is_multiple(b, step) and a < b { a + step <= b }
}

pub proof fn the_next_multiples(n: Int, step: Int) {
  require is_multiple(n, step)
  claim is_multiple(n + step, step) and is_multiple(n - step, step)
  claim is_multiple(n + step, 2 * step) != is_multiple(n, 2 * step)
  claim is_multiple(n - step, 2 * step) != is_multiple(n, 2 * step)
}

pub proof fn a_multiple_of_smaller_steps(n: Int, large: Int, small: Int) {
  require is_step(large), is_step(small), small <= large, is_multiple(n, large)
  claim is_multiple(n, small)
}

// Of two stretches that start at multiples of their lengths, the shorter one is either within the
// longer or apart from it.
pub proof fn stretches_nest(a: Int, small: Int, b: Int, large: Int) {
  require is_step(large), is_step(small), small <= large
  require is_multiple(a, small), is_multiple(b, large)
  claim a + small <= b or (b <= a and a + small <= b + large) or b + large <= a

  the_next_multiples(b, large)
  a_multiple_of_smaller_steps(b, large, small)
  a_multiple_of_smaller_steps(b + large, large, small)
}
