// A slow, plain version of the package, which calls none of its code. It keeps one need for each
// point of the whole terrain, so it knows nothing of borders.

import ../core/focus { Focus }
import ../core/pins { Pin }
import ../core/tiles { Tile }

pub type Spot = (Int, Int)

// The corners go counterclockwise, from the right angle.
pub type Corners = [Spot; 3]

// Twice the area, which is negative if the corners go clockwise.
pub fn cross(a: Spot, b: Spot, c: Spot) -> Int {
  (b.0 - a.0) * (c.1 - a.1) - (b.1 - a.1) * (c.0 - a.0)
}

pub fn cells_of(tile: Tile) -> Int { tile.heights.size.isqrt() - 1 }

pub fn samples_of(tiles: [Tile]) -> Map<Spot, Int> {
  var samples = Map<Spot, Int>()
  for tile in tiles {
    cells = cells_of(tile)
    for i, height in tile.heights {
      samples[(tile.column * cells + i % (cells + 1), tile.row * cells + i / (cells + 1))] = height
    }
  }

  samples
}

// Returns the greatest vertical distance from a triangle to the samples that it covers.
pub fn error_of(corners: Corners, samples: Map<Spot, Int>) -> F64 {
  [a, b, c] = corners
  height = [a, b, c].map(spot => samples.get(spot) else panic("a corner isn't a sample"))
  var worst = 0
  for y in min(a.1, min(b.1, c.1))..=max(a.1, max(b.1, c.1)) {
    for x in min(a.0, min(b.0, c.0))..=max(a.0, max(b.0, c.0)) {
      weights = [cross(b, c, (x, y)), cross(c, a, (x, y)), cross(a, b, (x, y))]
      if weights.any(weight => weight < 0) { continue }
      sample = samples.get((x, y)) else panic("a triangle leaves the tiles")
      plane = weights[0] * height[0] + weights[1] * height[1] + weights[2] * height[2]
      worst = max(worst, (plane - sample * cross(a, b, c)).abs())
    }
  }

  F64(worst) / F64(cross(a, b, c))
}

fn first_triangles(tile: Tile) -> List<Corners> {
  cells = cells_of(tile)
  (x, y) = (tile.column * cells, tile.row * cells)
  [a, b, c, d] = [(x, y), (x + cells, y), (x + cells, y + cells), (x, y + cells)]
  if (Int(tile.column) + tile.row) % 2 == 0 {
    [[b, c, a], [d, a, c]]
  } else {
    [[a, b, d], [c, d, b]]
  }
}

pub fn middle_of(corners: Corners) -> Spot? {
  (x, y) = (corners[1].0 + corners[2].0, corners[1].1 + corners[2].1)
  if x % 2 == 0 and y % 2 == 0 { (x / 2, y / 2) } else { none }
}

fn halves_of(corners: Corners, middle: Spot) -> [Corners; 2] {
  [[middle, corners[0], corners[1]], [middle, corners[2], corners[0]]]
}

// Says whether a triangle passes above or below a pin.
fn misses(corners: Corners, samples: Map<Spot, Int>, pin: Pin) -> Bool {
  [a, b, c] = corners
  spot = (pin.x, pin.y)
  weights = [cross(b, c, spot), cross(c, a, spot), cross(a, b, spot)]
  if weights.any(weight => weight < 0) { return false }

  height = [a, b, c, spot].map(at => samples.get(at) else panic("it isn't a sample"))
  weights[0] * height[0] + weights[1] * height[1] + weights[2] * height[2]
    != height[3] * cross(a, b, c)
}

// Every mesh has to pass through the pins, and to have a vertex at each of `vertices`.
pub fn plain_needs(tiles: [Tile], pins: [Pin] = [], vertices: [Pin] = []) -> Map<Spot, F64> {
  samples = samples_of(tiles)
  var needs = Map<Spot, F64>(), waits = List<(Spot, Spot)>()
  var waiting = tiles.flat_map(first_triangles)
  for corners in waiting {
    for corner in corners { needs[corner] = F64.infinity() }
  }

  for vertex in vertices { needs[(vertex.x, vertex.y)] = F64.infinity() }

  while waiting.pop() is some(corners) {
    middle = middle_of(corners) else continue
    needs[middle] = max(needs.get(middle) else 0.0, error_of(corners, samples))
    if pins.any(pin => misses(corners, samples, pin)) { needs[middle] = F64.infinity() }
    waits.push((middle, corners[0]))
    waiting.extend(halves_of(corners, middle))
  }

  // A triangle's middle can only be a vertex if its apex is.
  loop {
    var changed = false
    for (middle, apex) in reverse waits {
      need = needs.get(middle) else panic("every middle has a need")
      edit parent = needs.get(apex) else panic("every apex has a need")
      if parent < need { (parent, changed) = (need, true) }
    }

    if not changed { return needs }
  }
}

pub fn plain_mesh(tiles: [Tile], needs: Map<Spot, F64>, tolerance: F64) -> List<Corners> {
  var waiting = tiles.flat_map(first_triangles), kept = List<Corners>()
  while waiting.pop() is some(corners) {
    if middle_of(corners) is some(middle) and needs.get(middle) is some(need) and need > tolerance {
      waiting.extend(halves_of(corners, middle))
    } else {
      kept.push(corners)
    }
  }

  kept
}

// Returns the least looseness within some distance of a point.
pub fn looseness(focuses: [Focus], spot: Spot, within: F64 = 0.0) -> F64 {
  least = focuses
      .map(focus => {
        ((F64(spot.0) - focus.x).hypot(F64(spot.1) - focus.y) - within) / focus.radius
      })
      .min()
    else panic("there's a focus")

  max(1.0, least)
}

// Returns every triangle that was split on the way to a mesh with these triangles.
pub fn splits_behind(tiles: [Tile], triangles: Set<Corners>) -> List<Corners> {
  var waiting = tiles.flat_map(first_triangles), splits = List<Corners>()
  while waiting.pop() is some(corners) {
    if triangles.has(corners) { continue }
    splits.push(corners)
    waiting.extend(halves_of(corners, middle_of(corners) else panic("no split leads to the mesh")))
  }

  splits
}

// Makes the splits in the order that NOTES.md gives, and stops at the first that doesn't fit. It
// returns the places that are then vertices.
pub fn plain_vertices_for_budget(tiles: [Tile], budget: Int, pins: [Pin] = []) -> Set<Spot> {
  needs = plain_needs(tiles, pins)
  var waiting = tiles.flat_map(first_triangles), count = waiting.size
  var vertices = Set.of(waiting.flat_map(corners => copy corners[..]))
  var areas = Map<Spot, Int>(), costs = Map<Spot, Int>()
  while waiting.pop() is some(corners) {
    middle = middle_of(corners) else continue
    areas[middle] = cross(corners[0], corners[1], corners[2])
    costs.increment(middle)
    waiting.extend(halves_of(corners, middle))
  }

  var splits = areas.map((spot, area) => {
    (needs.get(spot) else panic("every middle has a need"), area, spot)
  })

  splits.sort_by(((need, area, (x, y))) => (-need, -area, y, x))
  for (need, _, spot) in splits {
    count += costs.get(spot) else panic("every middle has a cost")
    if need == 0.0 or count > budget { break }
    vertices.add(spot)
  }

  vertices
}
