// Makes every mesh pass exactly through the samples that the caller has pinned.
//
// A triangle that passes above or below a pin mustn't be left whole, so its split gets an infinite
// need, which is then passed up like any other. Making each pin a vertex would be simpler, but it
// would split ground that's already exact there, and a lone flat tile has to give two triangles.

import ./deviation { is_missed, misses }
import ./flat { is_flat }
import ./grid { is_multiple, is_on_grid, is_step }
import ./layout { Cells, Layout, Point, Square, are_apart }
import ./own_needs { reach_of, splits_at_a_point }
import ./patch { Patch }
import ./triangle { Triangle, triangles_in_tile }

// A sample whose height every mesh has to keep, in the coordinates of the whole terrain.
pub data Pin { x: Int, y: Int }

internal fn Pin.point(self) -> Point { Point { x: @x, y: @y } }

// The pin at this position in the caller's list is on no tile.
pub data BadPin { position: Size }

BadPin is Shown {
  fn text(self) -> Text { "pin {@position} is on no tile" }
}

pub spec fn is_on_any(squares: [Square], pin: Pin) -> Bool {
  any square in squares { square.holds(pin.x, pin.y) }
}

pub fn check_pins(pins: [Pin], layout: Layout) fails BadPin {
  proved require are_apart(layout.squares)
  claim succeeds == every pin in pins { is_on_any(layout.squares, pin) }
  claim if fails BadPin(refusal) {
    refusal.position < pins.size
      and not is_on_any(layout.squares, pins[refusal.position])
      and every i in 0..refusal.position { is_on_any(layout.squares, pins[i]) }
  }

  for position, pin in pins {
    if layout.tiles_at(pin.point()).is_empty() { fail BadPin { position } }
  }
}

// Says that if this triangle of the tile misses the pin, then every mesh splits it.
spec fn yields_to(pin: Point, patch: Patch, split: Triangle) -> Bool {
  not (split.is_split_in(patch.square) and is_missed(patch.square, patch.heights, split, pin))
    or patch.need(split.middle().x, split.middle().y) == F64.infinity()
}

pub spec fn is_pinned(patch: Patch, pin: Point) -> Bool {
  every split: Triangle { yields_to(pin, patch, split) }
}

pub spec fn are_pinned(patches: [Patch], pins: [Pin]) -> Bool {
  every pin in pins {
    every patch in patches {
      not patch.square.holds(pin.x, pin.y) or is_pinned(patch, pin.point())
    }
  }
}

// Says that no need has fallen, and that none has changed in a flat tile.
spec fn is_raised_unless_flat(patch: Patch, before: Patch) -> Bool {
  patch.is_raised_from(before, 1)
    and (not is_flat(before.square, before.heights) or identical(patch, before))
}

spec fn are_raised_unless_flat(patches: [Patch], before: [Patch]) -> Bool {
  patches.size == before.size
    and every i in 0..patches.size { is_raised_unless_flat(patches[i], before[i]) }
}

pub fn pin_all(edit patches: [Patch], layout: Layout, pins: [Pin]) {
  proved require are_apart(layout.squares) and patches.size == layout.squares.size
  proved require every i, patch in patches {
    patch.has_needs() and patch.square == layout.squares[i]
  }

  claim are_raised_unless_flat(patches, old patches) and are_pinned(patches, pins)

  for at, pin in pins {
    invariant are_raised_unless_flat(patches, old patches) and are_pinned(patches, pins[..at])

    spec before = patches
    tiles = layout.tiles_at(pin.point())
    for done, tile in tiles {
      invariant are_raised_unless_flat(patches, before)
      invariant every i in 0..done { is_pinned(patches[tiles[i]], pin.point()) }

      pin_in(edit patches[tile], pin.point())
    }

    proof raising_keeps_the_pins(before, patches, pins[..at])
  }
}

pub proof fn raising_keeps_the_pins(before: [Patch], after: [Patch], pins: [Pin]) {
  require are_pinned(before, pins), after.size == before.size
  require every i in 0..after.size { after[i].is_raised_from(before[i], 1) }
  claim are_pinned(after, pins)
}

fn pin_in(edit patch: Patch, pin: Point) {
  proved require patch.has_needs() and patch.square.holds(pin.x, pin.y)
  claim is_raised_unless_flat(patch, old patch) and is_pinned(patch, pin)

  cells = patch.square.cells
  var reach = 1
  while reach < cells {
    decreases cells - reach
    invariant is_step(reach) and is_raised_unless_flat(patch, old patch)
    invariant every split: Triangle {
      if split.can_split() and split.reach() < reach { yields_to(pin, patch, split) }
    }

    pin_level(edit patch, pin, reach)
    reach *= 2
  }

  prove every split: Triangle { yields_to(pin, patch, split) } by {
    if split.is_split_in(patch.square) { triangle.a_middle_is_no_corner(split, patch.square) }
  }
}

// A triangle is within its reach of its middle, so at most nine splits with one reach can matter.
fn pin_level(edit patch: Patch, pin: Point, reach: Cells) {
  proved require patch.has_needs() and patch.square.holds(pin.x, pin.y) and is_step(reach)
  proved require reach < patch.square.cells
  claim is_raised_unless_flat(patch, old patch)
  claim every split: Triangle {
    if split.can_split() and split.reach() == reach { yields_to(pin, patch, split) }
  }

  (west, south) = (pin.x.round_down(reach) - reach, pin.y.round_down(reach) - reach)
  for at in 0..9 {
    invariant is_raised_unless_flat(patch, old patch)
    invariant every k in 0..at { is_done(pin, patch, nearby(west, south, reach, k), reach) }

    middle = nearby(west, south, reach, at)
    if is_needed_by(pin, patch, middle, reach) { patch.raise(middle, F64.infinity()) }
  }

  prove every split: Triangle {
    if split.can_split() and split.reach() == reach { yields_to(pin, patch, split) }
  } by {
    if split.is_split_in(patch.square) and split.covers(pin.x, pin.y) {
      a_middle_is_nearby(split, patch.square, pin, west, south)
    }
  }
}

fn nearby(west: Int, south: Int, reach: Cells, at: Int) -> Point {
  proved require layout.is_bounded(west, south) and 0 <= at < 9

  Point { x: west + at % 3 * reach, y: south + at / 3 * reach }
}

spec fn is_done(pin: Point, patch: Patch, middle: Point, reach: Int) -> Bool {
  every split: Triangle {
    if split.is_split_in(patch.square) and split.middle() == middle and split.reach() == reach {
      yields_to(pin, patch, split)
    }
  }
}

proof fn a_middle_is_nearby(split: Triangle, square: Square, pin: Point, west: Int, south: Int) {
  require split.is_split_in(square), split.covers(pin.x, pin.y)

  spec reach = split.reach()

  require is_on_grid(west, south, reach), layout.is_bounded(west, south)
  require west + reach <= pin.x < west + 2 * reach, south + reach <= pin.y < south + 2 * reach

  claim any k in 0..9 { split.middle() == nearby(west, south, reach, k) }

  triangle.where_a_middle_is(split)
  middle = split.middle()
  prove pin.x - reach <= middle.x <= pin.x + reach and pin.y - reach <= middle.y <= pin.y + reach
  dx = one_of_three(middle.x, west, reach)
  dy = one_of_three(middle.y, south, reach)
  prove middle == nearby(west, south, reach, 3 * dy + dx)
}

spec fn one_of_three(at: Int, start: Int, step: Int) -> Int {
  require is_multiple(at, step), is_multiple(start, step), start <= at < start + 3 * step
  claim 0 <= result < 3 and at == start + result * step

  proof grid.the_next_multiples(start, step)
  proof grid.the_next_multiples(start + step, step)
  proof grid.the_next_multiples(start + 2 * step, step)

  if at == start { 0 } else if at == start + step { 1 } else { 2 }
}

// Says whether the tile has a triangle with this middle and reach that misses the pin.
fn is_needed_by(pin: Point, patch: Patch, middle: Point, reach: Cells) -> Bool {
  proved require patch.square.holds(pin.x, pin.y) and is_step(reach) and reach < patch.square.cells
  claim if result {
    patch.square.holds(middle.x, middle.y) and not is_flat(patch.square, patch.heights)
  }

  claim result or every split: Triangle {
    if split.is_split_in(patch.square) and split.middle() == middle and split.reach() == reach {
      not is_missed(patch.square, patch.heights, split, pin)
    }
  }

  square = patch.square
  if not square.has(middle) { return false }

  // This only saves time, since no triangle goes farther than its reach from its middle.
  if max((pin.x - middle.x).abs(), (pin.y - middle.y).abs()) > reach { return false }

  own_reach = reach_of(middle, square.cells)
  proof splits_at_a_point(square, middle, own_reach)
  if own_reach != reach { return false }

  [first, second] = triangles_in_tile(square, middle, reach)
  (first is some(split) and misses(square, patch.heights, split, pin))
    or (second is some(split) and misses(square, patch.heights, split, pin))
}
