// Times the package on made-up mountains. The arguments are the number of tiles along each side and
// their width, and the default is one tile of 17 million samples.

import random
import shading
import vectors { Vec2 }

import terrain_mesh { Terrain, Tile }

// The heights are in centimeters, with samples a few meters apart.
fn mountains(x: Int, y: Int) -> i32 {
  var height = 0.0, span = 1024.0
  while span >= 4.0 {
    height += 100.0 * span
      * F64(shading.noise(Vec2 { x: F32(F64(x) / span), y: F32(F64(y) / span) }))
    span /= 2.0
  }

  i32(height.to_int() else panic("noise is from 0 to 1"))
}

fn number_at(index: Int, fallback: u16) -> u16 {
  arg = Env.args().get(index) else return fallback
  u16.of(arg.to_int() else -1) else panic("expected a number from 0 to 65535")
}

fn main() {
  across = Int(number_at(0, 1))
  width = number_at(1, 4097)
  tiles = List.filled_by(across * across, i => {
    Tile.sampled(i32(i % across), i32(i / across), width, mountains)
  })

  samples = tiles.sum(tile => tile.heights.size)
  var start = Clock.monotonic()
  terrain = Terrain(tiles)
  Console.print("measured {samples.with_commas()} samples in {Clock.monotonic() - start}")

  for tolerance in [10000.0, 1000.0, 200.0, 0.0] {
    start = Clock.monotonic()
    count = terrain.mesh_within(tolerance).triangles.size
    Console.print(
      "tolerance {tolerance}: {count.with_commas()} triangles in {Clock.monotonic() - start}"
    )
  }

  for extra in [10_000, 1_000_000, 10_000_000] {
    budget = 2 * across * across + extra
    start = Clock.monotonic()
    error = terrain.mesh_of_at_most(budget).error
    Console.print("budget {budget.with_commas()}: error {error} in {Clock.monotonic() - start}")
  }

  mesh = terrain.mesh_within(200.0)
  side = F64(across * (width - 1))
  var rng = random.new(1), total = 0.0
  start = Clock.monotonic()
  for _ in 0..1_000_000 {
    total += mesh.height_at(side * rng.float(), side * rng.float()) else panic("it's on a tile")
  }

  Console.print(
    "a million heights, with a mean of {(total / 1.0e6).round()}, in {Clock.monotonic() - start}"
  )
}
