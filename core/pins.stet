// Makes every mesh pass exactly through the samples that the caller has pinned.
//
// A triangle that's over or under a pin mustn't be left whole, so its split gets an infinite need,
// which is then passed up like any other. Making each pin a vertex would be simpler, but it would
// split ground that's already exact there, and a lone flat tile has to give two triangles.

import ./deviation { misses }
import ./grid { is_step }
import ./layout { Cells, Layout, Point, are_apart }
import ./own_needs { reach_of }
import ./patch { Patch }
import ./triangle { split_at }

// A sample whose height every mesh has to keep, in the coordinates of the whole terrain.
pub data Pin { x: Int, y: Int }

internal fn Pin.point(self) -> Point { Point { x: @x, y: @y } }

// The pin at this position in the caller's list is on no tile.
pub data BadPin { position: Size }

BadPin is Shown {
  fn text(self) -> Text { "pin {@position} is on no tile" }
}

pub fn check_pins(pins: [Pin], layout: Layout) fails BadPin {
  proved require are_apart(layout.squares)

  for position, pin in pins {
    if layout.tiles_at(pin.point()).is_empty() { fail BadPin { position } }
  }
}

pub fn pin_all(edit patches: [Patch], layout: Layout, pins: [Pin]) {
  proved require are_apart(layout.squares) and patches.size == layout.squares.size
  proved require every i, patch in patches {
    patch.has_needs() and patch.square == layout.squares[i]
  }

  for pin in pins {
    for tile in layout.tiles_at(pin.point()) { pin_in(edit patches[tile], pin.point()) }
  }
}

fn pin_in(edit patch: Patch, pin: Point) {
  proved require patch.has_needs() and patch.square.holds(pin.x, pin.y)

  cells = patch.square.cells
  var reach = 1
  while reach < cells {
    pin_level(edit patch, pin, reach)
    reach *= 2
  }
}

// A triangle is within its reach of its middle, so at most nine splits with one reach can matter.
fn pin_level(edit patch: Patch, pin: Point, reach: Cells) {
  proved require patch.has_needs() and patch.square.holds(pin.x, pin.y) and is_step(reach)
  proved require reach < patch.square.cells

  for y in (pin.y - reach).round_up(reach)..pin.y + reach + 1 by reach {
    for x in (pin.x - reach).round_up(reach)..pin.x + reach + 1 by reach {
      middle = Point { x, y }
      if is_needed_by(pin, patch, middle, reach) { patch.raise(middle, F64.infinity()) }
    }
  }
}

// Says whether the tile has a triangle with this middle and reach that misses the pin.
fn is_needed_by(pin: Point, patch: Patch, middle: Point, reach: Cells) -> Bool {
  proved require patch.square.holds(pin.x, pin.y) and is_step(reach) and reach < patch.square.cells

  square = patch.square
  if not square.has(middle) or reach_of(middle, square.cells) != reach { return false }

  [first, second] = split_at(middle, reach)
  (square.has(first.apex) and misses(square, patch.heights, first, pin))
    or (square.has(second.apex) and misses(square, patch.heights, second, pin))
}
