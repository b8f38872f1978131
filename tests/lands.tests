// Makes up terrains for the tests.

import random

import ../core/focus { Focus }
import ../core/pins { Pin }
import ../core/tiles { Tile }

pub type Relief = spikes | hills | rough | terraces | islands | extremes

// How a square of 32 by 32 cells around the origin is tiled. A patchwork has holes, and tiles of
// every width from 2 to 17.
pub type Tiling = lone | even | patchwork

pub data Land { relief: Relief, tiling: Tiling, seed: u32 }

// These run from the exact mesh to the coarsest, with some among the needs of each relief: 9000 for
// islands, 3e8 and 3e9 for extremes, and up to 35 for the rest. No finite need is as great as 5e9.
pub const tolerances = [
  0.0,
  0.25,
  0.5,
  1.0,
  2.75,
  6.0,
  20.0,
  35.0,
  9000.0,
  3.0e8,
  3.0e9,
  5.0e9,
  F64.infinity(),
]

pub fn Land.tiles(self) -> List<Tile> {
  var rng = random.new(@seed)
  heights = made_up_heights(@relief, edit rng)
  places: List<(i32, i32, u16)> = match @tiling {
    :lone => [(i32(rng.between(-1, 0)), i32(rng.between(-1, 0)), u16((1 << rng.below(5)) + 1))]
    :even => List.filled_by(16, i => (i32(i % 4 - 2), i32(i / 4 - 2), u16(9)))
    :patchwork => patchwork(edit rng)
  }

  var tiles = places.map(((column, row, width)) => {
    Tile.sampled(column, row, width, (x, y) => heights[(y + 16) * 33 + x + 16])
  })

  rng.shuffle(edit tiles)
  tiles
}

fn patchwork(edit rng: random.Rng) -> List<(i32, i32, u16)> {
  var places = List<(i32, i32, u16)>()
  var waiting: List<(i32, i32, u16)> = [(-1, -1, 16), (0, -1, 16), (-1, 0, 16), (0, 0, 16)]
  while waiting.pop() is some((column, row, cells)) {
    if cells > 1 and rng.chance(0.3) {
      for i in 0..4 {
        waiting.push((2 * column + i32(i % 2), 2 * row + i32(i / 2), cells / 2))
      }
    } else if rng.chance(0.8) {
      places.push((column, row, cells + 1))
    }
  }

  places
}

fn made_up_heights(relief: Relief, edit rng: random.Rng) -> List<i32> {
  (x_frequency, y_frequency) = (rng.float() / 3.0, rng.float() / 3.0)
  var heights = List<i32>()
  for y in 0..33 {
    for x in 0..33 {
      wave = (F64(x) * x_frequency).sin() * (F64(y) * y_frequency).cos()
      heights.push(i32(match relief {
        :spikes => if rng.chance(0.004) { rng.between(-40, 40) } else { 0 }
        :hills => (60.0 * wave).to_int() else panic("a wave is small")
        :rough => rng.between(-20, 20)
        :terraces => if wave > 0.3 { 8 } else { 0 }
        :islands => if rng.chance(0.3) { rng.between(1, 100_000) } else { 0 }
        :extremes => if rng.chance(0.1) { i32.max_value() } else { i32.min_value() }
      }))
    }
  }

  heights
}

// Makes up one to three focuses, on a Land's tiles or off them. Some are at whole numbers, so that
// samples are right at the edge of a radius.
pub fn made_up_focuses(seed: u32) -> List<Focus> {
  var rng = random.new(seed), focuses = List<Focus>()
  for _ in 0..rng.between(1, 3) {
    span = if rng.chance(0.8) { 50.0 } else { (10.0).powi(rng.between(2, 18)) }
    (x, y) = ((rng.float() - 0.5) * span, (rng.float() - 0.5) * span)
    radius = span * (0.002 + 0.3 * rng.float().powi(3))
    focuses.push(
      if rng.chance(0.3) {
        Focus { x: x.round(), y: y.round(), radius: radius.ceil() }
      } else {
        Focus { x, y, radius }
      }
    )
  }

  focuses
}

// Makes up one to six pins on the tiles, if there are any. About half are on a border.
pub fn made_up_pins(tiles: [Tile], seed: u32) -> List<Pin> {
  var rng = random.new(seed), pins = List<Pin>()
  for _ in 0..rng.between(1, 6) {
    tile = rng.choice(tiles) else break
    cells = tile.heights.size.isqrt() - 1
    dx = if rng.chance(0.2) { cells * rng.below(2) } else { rng.between(0, cells) }
    dy = if rng.chance(0.2) { cells * rng.below(2) } else { rng.between(0, cells) }
    pins.push(Pin { x: tile.column * cells + dx, y: tile.row * cells + dy })
  }

  pins
}

// A tile that's 3 wide, and 0 but for its center.
pub fn bump(column: i32, height: i32) -> Tile {
  Tile { column, heights: [0, 0, 0, 0, height, 0, 0, 0, 0] }
}

// Two tiles that are 5 wide, with heights of 0 and 1 by turns, so that their needs tie. Their
// meshes have from 4 to 64 triangles.
pub fn checkered_tiles() -> List<Tile> {
  [0, 1].map(column => Tile.sampled(i32(column), 0, 5, (x, y) => i32((x + y) % 2)))
}

// A row of sixteen tiles that are 17 wide, and 0 but for spikes of 10 at (15, 7) and (249, 7).
pub fn spiked_tiles() -> List<Tile> {
  List.filled_by(16, column => {
    Tile.sampled(i32(column), 0, 17, (x, y) => if y == 7 and x is 15 | 249 { 10 } else { 0 })
  })
}

pub fn pin_at(x: Int, y: Int) -> Pin { Pin { x, y } }

pub fn focus_at(x: F64, y: F64, radius: F64) -> Focus { Focus { x, y, radius } }
