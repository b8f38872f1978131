# terrain_mesh
This Stet package turns a grid of heights into a mesh of far fewer triangles, for drawing a landscape or standing things on it. It uses big right triangles on flat ground and small ones on rough ground, and leaves no cracks, even between tiles. You choose either how far the mesh may be from your heights, or how many triangles it may have.

## Getting started
Add the package with `stet add PATH/TO/THIS/FOLDER land/terrain_mesh`. Using it takes three steps:
1. Put your heights in square *tiles*. Each height is called a *sample*.
2. Measure the tiles once, with `Terrain(tiles)`.
3. Extract as many meshes as you like. Give a *tolerance*, which is how far above or below a sample the mesh may pass, or a *budget*, which is a number of triangles.

```stet
import land/terrain_mesh { Terrain, Tile }

// A plain, with a ridge along the border between the two tiles.
fn ground(x: Int, _y: Int) -> i32 { i32(max(0, 160 - 5 * (x - 256).abs())) }

fn main() {
  terrain = Terrain([Tile.sampled(0, 0, 257, ground), Tile.sampled(1, 0, 257, ground)])

  mesh = terrain.mesh_within(0.5)
  Console.print("{mesh.triangles.size} triangles, with an error of {mesh.error}")
  if mesh.height_at(250.5, 10.0) is some(height) { Console.print("height {height}") }
  if mesh.slope_at(250.5, 10.0) is some(slope) { Console.print("steepness {slope.steepness()}") }

  coarse = terrain.mesh_of_at_most(20)
  Console.print("{coarse.triangles.size} triangles, with an error of {coarse.error}")
}
```
```text
66 triangles, with an error of 0
height 132.5
steepness 5
20 triangles, with an error of 120
```

To draw a mesh, read its `vertices` and `triangles`, as demo/main.stet does for an island. Build that with `stet build demo/main.stet -o tmp/demo`, and run `tmp/demo 6000 > tmp/island.svg`, where 6000 is the budget.

## Tiles
Write a tile as `Tile { column, row, heights }`, with its i32 heights row by row, or have `Tile.sampled(column, row, width, height_at)` ask your function for them. If your function fails, that call fails with the same error.

A tile's width is one more than a power of two: 2, 3, 5, 9 and so on. It starts at x = column × (width − 1) and y = row × (width − 1), so neighbors both hold the samples on their border. Tiles may come in any order, leave gaps and differ in width. Samples are one unit apart in all of them.

## Calls
| Call | What it gives |
|-|-|
| `Terrain(tiles)` | The measured tiles. |
| `Terrain.with_pins(tiles, pins)` | The same, with samples that every mesh has to pass through. See [Pins](#pins). |
| `terrain.mesh_within(tolerance)` | A mesh whose error is at most the tolerance, in the unit of the heights. |
| `terrain.mesh_of_at_most(budget)` | A mesh of `budget` triangles or one fewer, unless it's exact with fewer still. |
| `terrain.focused_mesh_within(focuses, tolerance)` | A mesh whose near error is at most the tolerance. See [Focuses](#focuses). |
| `terrain.focused_mesh_of_at_most(focuses, budget)` | The same as `mesh_of_at_most`, but spent so as to lower the near error. |
| `mesh.vertices` | Each vertex's `x`, `y` and `height`. Tiles share the vertices on their borders. |
| `mesh.triangles` | Three indexes into `vertices` for each triangle, from its right angle, counterclockwise if y points north. |
| `mesh.tile_count()` | The number of tiles in your list. |
| `mesh.triangles_of(tile)` | The triangles of one tile, by its position in your list. It panics if there's no such tile. |
| `mesh.error` | A vertical distance from the mesh that no sample exceeds. It's at most twice that of the farthest sample. |
| `mesh.near_error` | The same bound for the ground near a focus. Without focuses, it equals `error`. |
| `mesh.height_at(x, y)` | The mesh's height, or none where there's no tile. Borders count as part of a tile. |
| `mesh.slope_at(x, y)` | The rise per sample in `x` and in `y`, or none. On an edge, it's the slope of one of the triangles that meet there. |
| `slope.steepness()` | The rise per sample in the steepest direction. |

A tolerance of 0 gives the exact mesh, and an infinite one gives the coarsest. The number of triangles in the coarsest mesh is the *least budget*.

A mesh has no cracks within itself, but triangles from two different meshes needn't fit together.

A mesh isn't always the smallest that's within its tolerance, because a triangle that's close enough is still split if a smaller one in it isn't. To smooth over noise, give a tolerance that's at least its height from trough to peak.

## Focuses
To keep the detail near some cameras or players, give a `Focus { x, y, radius }` for each. Those numbers are in samples and may be fractions, and a focus may be off the tiles. The tolerance holds within the radius, and loosens beyond it, so ground that's ten radiuses away may be ten times as far out. When a camera moves, extract another mesh from the same terrain.

```stet
import land/terrain_mesh { Focus, Terrain, Tile }

fn hills(x: Int, y: Int) -> i32 {
  i32((900.0 * (F64(x) / 40.0).sin() * (F64(y) / 55.0).cos()).to_int_clamped(-900, 900))
}

fn main() {
  terrain = Terrain([Tile.sampled(0, 0, 1025, hills)])
  Console.print("everywhere: {terrain.mesh_within(2.0).triangles.size} triangles")

  for x in [0.0, 256.5, 513.0] {
    camera = [Focus { x, y: 512.0, radius: 32.0 }]
    mesh = terrain.focused_mesh_within(camera, 2.0)
    budgeted = terrain.focused_mesh_of_at_most(camera, 5000)
    Console.print("at {x}: {mesh.triangles.size} triangles, with an error of {mesh.error.round()}")
    Console.print(
      "  or {budgeted.triangles.size}, with a near error of {budgeted.near_error.round()}"
    )
  }
}
```
```text
everywhere: 86402 triangles
at 0: 7940 triangles, with an error of 60
  or 5000, with a near error of 3
at 256.5: 11098 triangles, with an error of 49
  or 4999, with a near error of 5
at 513: 11685 triangles, with an error of 37
  or 5000, with a near error of 5
```

A point's *looseness* is its horizontal distance from a focus over that focus's radius, for the focus that makes that least, but never less than 1. Each sample is within `mesh.near_error` times its own looseness, so `mesh.error` may exceed the tolerance. The near error is the smallest tolerance that, with the same focuses, needs no more triangles than the mesh has.

Wherever the focuses are, a tolerance of 0 still gives the exact mesh, and an infinite one still gives the coarsest.

## Pins
To stand a tower or a survey mark at its true height, measure with `Terrain.with_pins(tiles, pins)`. A `Pin { x, y }` is a sample, anywhere on a tile or its border. In every mesh of that terrain, the height at a pin is exactly that sample's.

```stet
import land/terrain_mesh { Focus, Pin, Terrain, Tile }

fn hills(x: Int, y: Int) -> i32 {
  i32((900.0 * (F64(x) / 40.0).sin() * (F64(y) / 55.0).cos()).to_int_clamped(-900, 900))
}

fn main() {
  tiles = [Tile.sampled(0, 0, 1025, hills)]
  tower = Pin { x: 943, y: 171 }
  Console.print("the tower stands at {hills(tower.x, tower.y)}")

  for terrain in [Terrain(tiles), Terrain.with_pins(tiles, [tower])] {
    mesh = terrain.focused_mesh_within([Focus { x: 0.0, y: 512.0, radius: 32.0 }], 5.0)
    if mesh.height_at(F64(tower.x), F64(tower.y)) is some(height) {
      Console.print("{mesh.triangles.size} triangles, with the ground at {height}")
    }
  }
}
```
```text
the tower stands at 899
3360 triangles, with the ground at 797.1875
3448 triangles, with the ground at 899
```

Pins cost triangles, so they may raise the least budget. A pin needn't be a vertex, though, since triangles that already pass through it can stay whole. So ask `height_at`, and don't look for it in `vertices`. Only its height is held, and the slope there may differ from mesh to mesh.

## Failures
| A call fails with | When |
|-|-|
| `TileError` | A tile has a bad size, two tiles overlap or disagree about a sample that they share, or there are too many samples. |
| `BadPin` | A pin is on no tile. |
| `FocusError` | The list is empty, or a focus has an x or y that isn't finite or a radius that isn't more than 0. An infinite radius is fine. |
| `BadTolerance` | The tolerance is negative or NaN. |
| `BudgetTooSmall` | The budget is below the least budget, which the failure gives as its `minimum`. |

If more than one applies, you get the first in this table. A bad pin or focus is named by its position in your list, and it's the first bad one there.

## Limits
- A terrain may have up to 2^31 samples, which is what 32-bit indexes allow. So the widest tile is 32769 samples wide.
- A terrain keeps 12 bytes for each sample.
- There's no limit on the number of pins or focuses, but [some arrangements](#arrangements-that-are-still-slow) of thousands of focuses are slow.

## What's proved
Stet's prover checks the following for any tiles and pins, and for a mesh by tolerance or by budget, with any focuses or none. The claims start in terrain_mesh.stet and laws.stet, and core/promises.stet says what they mean.

### Every mesh
- Every sample is under a triangle, and is within the reported error of each triangle that it's under.
- Every sample is also within the near error times its looseness. Without focuses, the near error is the error.
- There are no cracks. A vertex that touches a triangle is one of its corners, within and between tiles.
- Each vertex is one of your samples, and each triangle is a right triangle that goes counterclockwise.
- The triangles cover your tiles exactly once, and nothing else.
- Each triangle that has a pin in it or on its edge passes exactly through that sample.

### Tolerances and budgets
- The near error is never more than the tolerance, and at a tolerance of 0 both errors are 0.
- With the same focuses, loosening the tolerance never adds a triangle.
- At any tolerance, a lone flat tile gives exactly two triangles, even if it's tilted or pinned.
- A mesh never has more triangles than its budget.
- With the same focuses, a larger budget never reports more of either error. Those are bounds, though, and the true distance to a sample can rise with the budget.
- With the same focuses, no tolerance whose mesh fits a budget reports a lower near error than that budget does.

### Heights and slopes
- There's a height and a slope at every point on a tile or its border, and nowhere else.
- The slope is exactly that of a triangle that has the point.
- The height comes from such a triangle too, and is never below its lowest corner or above its highest.

### Focuses and pins
- Focuses don't change the least budget, or the number of triangles at a tolerance of 0 or infinity.
- At one tolerance, adding another focus, widening a radius or reordering the list never lowers the number of triangles.
- Grouping the focuses for speed never skips one that matters. Each split is weighed exactly as it would be if every focus were tried, however the floats round.
- An empty list of pins gives the very same terrain as `Terrain(tiles)`.

### Refusals and panics
- Measuring and extracting fail in just the cases that are listed under [Failures](#failures).
- A refusal names the first bad pin or focus, and the minimum that one names is the least budget that's accepted.
- Measuring, extracting and asking for a height or a slope always end, and never panic, given enough memory and the stack for about 100 nested calls.
- No index or arithmetic in the package can fail.

### Where the proofs stop
- `height_at` is proved to give its triangle's plane as floats work it out, kept between its corners. How much that rounds is only tested, and so is that it doesn't round at all at a pin.
- The near error's bound is proved with the looseness as floats work it out, from each focus whose x and y are within ±1e29 and whose radius is at least 1e-20. For other focuses, that one bound is only tested.
- The claims take two facts about floats for granted. One is that dividing a whole number of up to 53 bits by a power of two is exact. The other is that a point's distance to the nearest side of its cell is exact.
- They trust Stet's standard library, and that its parallel loops give a plain loop's result.
- `triangles_of` checks on every call that its tile is in your list.

Your own `stet prove` checks the claims that rule out panics again, which takes about half a minute the first time.

## What's only tested
The tests use generated terrains with holes, mixed widths and extreme heights, and compare them with a slow, plain version. test/large.stet checks the main rules on four million samples, with and without focuses and pins. test/wide.stet splits a tile that's 8193 wide all the way down, and pins one, with the largest heights and coordinates.

### Meshes and queries
- A triangle is split only if it's out of tolerance, if it passes above or below a pin, if a smaller one in it would be split, or to avoid a crack. Except on a lone flat tile, the proofs would allow more triangles, and a higher least budget.
- The reported error is at most twice the true one.
- A budget leaves at most one triangle unused, unless the mesh is exact. It breaks ties in the order that NOTES.md gives.
- No two vertices are at the same place, so triangles that meet have the same indexes there. Each vertex is used by a triangle.
- `height_at` is within the reported error at every sample. It's exact at pins, and at quarters of a cell on small tiles. Elsewhere, it rounds by at most 1e-15 of the triangle's greatest height or depth.
- `triangles_of`, `tile_count`, `Tile.sampled` and `steepness` give the right answers, and a `TileError` names the right tiles and place.

### With focuses
- Distant ground really gets coarser. A triangle whose longest edge is L long is split only if a mesh without focuses would split it at the tolerance times the least looseness within 2L of that edge's middle.
- Outside every radius, a bound that uses looseness is off by at most one part in a billion.
- No tolerance below the near error needs as few triangles as the mesh has.
- The order of the focuses doesn't change which triangles there are, and adding one or widening a radius keeps every vertex.
- A radius that holds all the tiles gives the same mesh as no focuses.
- Thousands of focuses are quick. test/many_focuses.sh allows 5 s for each extraction, with focuses that are scattered, bunched, in a line, in a ring on the tile or repeated. It also checks that the focused meshes under [Thousands of focuses](#thousands-of-focuses) keep their vertices, triangles and errors.

### With pins
- At one tolerance, with the same focuses or none, a mesh with pins makes every split that it would without them. It adds no more than it would take to make each pin a vertex.
- The order of the pins doesn't matter, and a repeated pin counts once.

## Speed
The time to extract a mesh depends on the size of the mesh, a little on the number of focuses, and not on the size of the terrain. These times are from bench/main.stet, for 17 million samples on four cores. Only measuring uses more than one.

| Job | Time |
|-|-|
| Measuring | 0.25 s |
| A million triangles, by tolerance | 0.07 s |
| A million triangles, by budget | 0.16 s |
| A million heights at random places | 0.8 s |

The next times are for each frame, as cameras with a radius of 64 fly across the same terrain. The tolerance is the one that gives 1.2 million triangles without focuses.

| Cameras | By tolerance | By a budget of 50,000 |
|-|-|-|
| 1 | 0.9 ms, for 14,000 triangles | 20 ms |
| 16 | 22 ms, for 80,000 triangles | 60 ms |

A pin adds a few microseconds to measuring, on one core, and a terrain keeps nothing more for it. On this terrain, 100 scattered pins raise the least budget to 14,000.

### Thousands of focuses
Each extraction groups the focuses by place, and a triangle only tries the groups that could matter to it. These times are from bench/many_focuses.stet, for the hills above as one tile 4097 wide. The tolerance is 2, unless there's a budget.

| Focuses | Triangles | Time |
|-|-|-|
| None | 1,391,993 | 0.16 s |
| 10,000 towns, in a grid | 1,391,909 | 1.1 s |
| 8,193 along a road, in any order | 92,025 | 0.14 s |
| That road, with a budget of 200,000 | 199,999 | 1.1 s |
| 5,000 scattered, with mixed radiuses, and two far off | 1,133,474 | 1.3 s |
| One, repeated 10,000 times | 334,047 | 0.45 s |

A million focuses in those arrangements take 1 to 3 s.

### Arrangements that are still slow
Extracting is slow when thousands of focuses give the same ground nearly the same looseness, from different directions or with different radiuses. At worst, every triangle tries every focus, which can take minutes. These were timed by hand, with 10,000 focuses on the same tile:
- A line whose radiuses grow steadily along it, from 1 to 500, takes 3 to 4 s. With a million focuses, it takes over 30 s.
- A ring around the tile, a million samples out, with radiuses of 100,000, takes 5 s, or 14 s for a budget of 200,000.
- Focuses at every scale of distance up to 1e260, with radiuses in proportion, take about 10 s.
