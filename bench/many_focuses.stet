// Checks that thousands of focuses take seconds at most, and give exactly the meshes that trying
// every focus for every triangle does. It prints each time, and test/many_focuses.sh runs it.

import math { tau }
import random
import tasks

import terrain_mesh { Focus, Mesh, Pin, Terrain, Tile }

fn hills(x: Int, y: Int) -> i32 {
  i32((900.0 * (F64(x) / 40.0).sin() * (F64(y) / 55.0).cos()).to_int_clamped(-900, 900))
}

data Broken { why: Text }

// The limit is on the processor's time, so a busy machine doesn't count against it.
fn in_time<E: Copy>(label: Str, extract: fn() -> Mesh fails E) -> Mesh fails E | Broken {
  start = Clock.monotonic()
  mesh = tasks.isolated(
    limits: tasks.Limits { cpu: :total(5s) },
    extract,
  ) catch tasks.StopReport(report) {
    fail Broken { why: "{label}: {report}" }
  }

  Console.print(
    "{label}: {mesh.triangles.size.with_commas()} triangles in {Clock.monotonic() - start}"
  )
  mesh
}

// The hash is of the vertices and the triangles, in order.
data Summary { triangles: Size, error: F64, near_error: F64, hash: u64 }

fn summary_of(mesh: Mesh) -> Summary {
  var hash: u64 = 0
  for vertex in mesh.vertices {
    for number in [vertex.x, vertex.y, Int(vertex.height)] { hash = mixed(hash, number) }
  }

  for triangle in mesh.triangles {
    for index in triangle { hash = mixed(hash, index) }
  }

  Summary { triangles: mesh.triangles.size, error: mesh.error, near_error: mesh.near_error, hash }
}

fn mixed(hash: u64, number: Int) -> u64 { (hash ^ u64.wrap(number)) *% 1_099_511_628_211 }

fn check_mesh<E: Copy>(label: Str, extract: fn() -> Mesh fails E, expected: Summary)
    fails E | Broken {
  found = summary_of(in_time(label, extract))
  if found != expected {
    fail Broken { why: "{label}: expected {expected}, and found {found}" }
  }
}

fn check_known_meshes() {
  terrain = Terrain([Tile.sampled(0, 0, 4097, hills)])
  _ = in_time("no focuses", () => terrain.mesh_within(2.0))

  towns = List.filled_by(10_000, i => {
    Focus { x: F64(20 + 41 * (i / 100)), y: F64(20 + 41 * (i % 100)), radius: 16.0 }
  })

  check_mesh("towns", () => terrain.focused_mesh_within(towns, 2.0), Summary {
    triangles: 1_391_909,
    error: 2.25,
    near_error: 2.0,
    hash: 0xe65e61b9e034bee1,
  })

  road =
    List.filled_by(8193, i => Focus { x: F64(i) / 2.0, y: 1000.0 + F64(i) / 4.0, radius: 16.0 })
  for stride in [1, 1000] {
    focuses = List.filled_by(road.size, i => road[stride * i % road.size])
    check_mesh(
      "a road, in strides of {stride}",
      () => terrain.focused_mesh_within(focuses, 2.0),
      Summary { triangles: 92_025, error: 296.734375, near_error: 2.0, hash: 0x8c384cc6b5ca10ae },
    )
  }

  check_mesh("a road, by budget", () => terrain.focused_mesh_of_at_most(road, 200_000), Summary {
    triangles: 199_999,
    error: 156.90625,
    near_error: 1.0,
    hash: 0xae888daad7931212,
  })

  varied = List.filled_by(5000, i => {
    Focus { x: F64(1543 * i % 4097), y: F64(i * i % 4093), radius: F64(1 << (i % 6)) }
  })

  distant = [
    Focus { x: -1.0e6, y: 2048.0, radius: 1.0e4 },
    Focus { x: 1.0e300, y: 0.0, radius: 1.0 },
  ]
  check_mesh("mixed radiuses", () => terrain.focused_mesh_within(varied + distant, 2.0), Summary {
    triangles: 1_133_474,
    error: 10.5,
    near_error: 2.0,
    hash: 0x5ad9de07aced9901,
  })

  for count in [1, 10_000] {
    focuses = List.filled(count, Focus { x: 2048.0, y: 2048.0, radius: 256.0 })
    check_mesh(
      "one focus, {count} times",
      () => terrain.focused_mesh_within(focuses, 2.0),
      Summary { triangles: 334_047, error: 21.5, near_error: 2.0, hash: 0xb6a5199bef3d9c93 },
    )
  }
}

type Arrangement = scattered | in_villages | in_a_line | in_a_distant_line | in_a_ring | repeated
type Radiuses = equal | mixed

const side = 2048

// Makes up thousands of focuses, which may be shuffled, and may have a few strays among them.
fn thousands_of_focuses(
  arrangement: Arrangement,
  radiuses: Radiuses,
  edit rng: random.Rng,
) -> List<Focus> {
  (count, angle, half) = (rng.between(10_000, 30_000), tau * rng.float(), F64(side / 2))
  spots = List.filled_by(rng.between(1, 20), _ => (spread(half, edit rng), spread(half, edit rng)))
  widest = if arrangement is :in_a_distant_line { 4.0e5 } else { 8.0 + 200.0 * rng.float() }

  var focuses = List<Focus>()
  for i in 0..count {
    (share, spot) = (F64(i) / F64(count) - 0.5, spots[i % spots.size])
    (ahead, aside) = match arrangement {
      :scattered => (spread(half, edit rng), spread(half, edit rng))
      :in_villages => (spot.0 + spread(10.0, edit rng), spot.1 + spread(10.0, edit rng))
      :in_a_line => (3.0 * half * share, 0.0)
      :in_a_distant_line => (3.0 * half * share, 1.0e6)
      :in_a_ring => (half * (tau * share).cos(), half * (tau * share).sin())
      :repeated => spot
    }

    focuses.push(Focus {
      x: half + ahead * angle.cos() - aside * angle.sin(),
      y: half + ahead * angle.sin() + aside * angle.cos(),
      radius: if radiuses is :mixed { widest * (0.001).pow(rng.float()) } else { widest },
    })
  }

  for _ in 0..rng.below(3) {
    distance = (10.0).powi(if rng.chance(0.5) { 6 } else { rng.between(7, 300) })
    focuses.push(Focus { x: distance, y: spread(distance, edit rng), radius: distance / 100.0 })
  }

  if rng.chance(0.5) { rng.shuffle(edit focuses) }
  focuses
}

fn spread(reach: F64, edit rng: random.Rng) -> F64 { reach * (2.0 * rng.float() - 1.0) }

fn check_arrangements(seed: u32) {
  var rng = random.new(seed)
  tiles = [Tile.sampled(0, 0, side + 1, hills)]
  pins = List.filled_by(200, _ => Pin { x: rng.between(0, side), y: rng.between(0, side) })
  for terrain in [Terrain(tiles), Terrain.with_pins(tiles, pins)] {
    for arrangement in Arrangement.all {
      for radiuses in Radiuses.all {
        focuses = thousands_of_focuses(arrangement, radiuses, edit rng)
        label = "{focuses.size} focuses, {arrangement.name}, of {radiuses.name} radiuses"
        _ = in_time("{label}, by tolerance", () => terrain.focused_mesh_within(focuses, 2.0))
        _ = in_time("{label}, by budget", () => terrain.focused_mesh_of_at_most(focuses, 60_000))
      }
    }
  }
}

// An argument gives another seed for the made-up focuses.
fn main() {
  seed = if Env.args().first() is some(arg) { arg.to_int() else -1 } else { 1 }
  check_arrangements(u32.of(seed) else panic("expected a seed of 0 or more"))
  check_known_meshes()
}
