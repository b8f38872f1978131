// Times the package on made-up mountains. The arguments are the number of tiles along each side and
// their width, and the default is one tile of 17 million samples.

import random
import shading
import vectors { Vec2 }

import terrain_mesh { Focus, Mesh, Pin, Terrain, Tile }

// The heights are in centimeters, with samples a few meters apart.
fn mountains(x: Int, y: Int) -> i32 {
  var height = 0.0, span = 1024.0
  while span >= 4.0 {
    height += 100.0 * span
      * F64(shading.noise(Vec2 { x: F32(F64(x) / span), y: F32(F64(y) / span) }))
    span /= 2.0
  }

  i32(height.to_int() else panic("noise is from 0 to 1"))
}

fn number_at(index: Int, fallback: u16) -> u16 {
  arg = Env.args().get(index) else return fallback
  u16.of(arg.to_int() else -1) else panic("expected a number from 0 to 65535")
}

const frames = 100

// Flies some cameras side by side across the terrain, and prints the mean of their meshes.
fn fly<E>(label: Str, side: F64, cameras: Size, mesh_for: fn([Focus]) -> Mesh fails E) fails E {
  var triangles = 0
  start = Clock.monotonic()
  for frame in 0..frames {
    x = side * F64(frame) / F64(frames)
    focuses = List.filled_by(cameras, i => Focus {
      x,
      y: side * F64(i + 1) / F64(cameras + 1),
      radius: 64.0,
    })

    triangles += mesh_for(focuses).triangles.size
  }

  time = (Clock.monotonic() - start) / frames
  Console.print(
    "{label}, {cameras.with_noun("camera", "cameras")}: {(triangles / frames).with_commas()} triangles in {time} a frame"
  )
}

// Measures the tiles again with pins at random places, and prints what they cost.
fn time_pins(tiles: [Tile], side: Int, count: Size) {
  var rng = random.new(2)
  pins = List.filled_by(count, _ => Pin { x: rng.between(0, side), y: rng.between(0, side) })
  copied = copy tiles
  start = Clock.monotonic()
  terrain = Terrain.with_pins(copied, pins)
  time = Clock.monotonic() - start
  fewest = terrain.mesh_within(F64.infinity()).triangles.size
  Console.print(
    "{count.with_commas()} pins: measured in {time}, for at least {fewest.with_commas()} triangles"
  )
}

fn main() {
  across = Int(number_at(0, 1))
  width = number_at(1, 4097)
  tiles = List.filled_by(across * across, i => {
    Tile.sampled(i32(i % across), i32(i / across), width, mountains)
  })

  for count in [100, 1_000_000] { time_pins(tiles, across * (width - 1), count) }

  samples = tiles.sum(tile => tile.heights.size)
  var start = Clock.monotonic()
  terrain = Terrain(tiles)
  Console.print("measured {samples.with_commas()} samples in {Clock.monotonic() - start}")

  for tolerance in [10000.0, 1000.0, 200.0, 0.0] {
    start = Clock.monotonic()
    count = terrain.mesh_within(tolerance).triangles.size
    Console.print(
      "tolerance {tolerance}: {count.with_commas()} triangles in {Clock.monotonic() - start}"
    )
  }

  for extra in [10_000, 1_000_000, 10_000_000] {
    budget = 2 * across * across + extra
    start = Clock.monotonic()
    error = terrain.mesh_of_at_most(budget).error
    Console.print("budget {budget.with_commas()}: error {error} in {Clock.monotonic() - start}")
  }

  side = F64(across * (width - 1))
  for cameras in [1, 16] {
    fly("tolerance 200", side, cameras, focuses => terrain.focused_mesh_within(focuses, 200.0))
    budget = 2 * across * across + 50_000
    fly(
      "budget {budget.with_commas()}",
      side,
      cameras,
      focuses => terrain.focused_mesh_of_at_most(focuses, budget),
    )
  }

  mesh = terrain.mesh_within(200.0)
  var rng = random.new(1), total = 0.0
  start = Clock.monotonic()
  for _ in 0..1_000_000 {
    total += mesh.height_at(side * rng.float(), side * rng.float()) else panic("it's on a tile")
  }

  Console.print(
    "a million heights, with a mean of {(total / 1.0e6).round()}, in {Clock.monotonic() - start}"
  )
}
