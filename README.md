# terrain_mesh
A Stet package that approximates tiles of heights with nested right triangles: big ones on flat ground, small ones on rough ground, and no cracks within or between tiles. Measure the tiles once, then extract a mesh for any tolerance or triangle budget, evenly or with the detail near a viewer, and ask it for heights and slopes. Pin the samples that every mesh has to get exactly right.

Add it with `stet add PATH/TO/THIS/FOLDER land/terrain_mesh`.

```stet
import land/terrain_mesh { Terrain, Tile }

// A plain, with a ridge along the border between the two tiles.
fn ground(x: Int, _y: Int) -> i32 { i32(max(0, 160 - 5 * (x - 256).abs())) }

fn main() {
  terrain = Terrain([Tile.sampled(0, 0, 257, ground), Tile.sampled(1, 0, 257, ground)])

  mesh = terrain.mesh_within(0.5)
  Console.print("{mesh.triangles.size} triangles, with an error of {mesh.error}")
  if mesh.height_at(250.5, 10.0) is some(height) { Console.print("height {height}") }
  if mesh.slope_at(250.5, 10.0) is some(slope) { Console.print("steepness {slope.steepness()}") }

  coarse = terrain.mesh_of_at_most(20)
  Console.print("{coarse.triangles.size} triangles, with an error of {coarse.error}")
}
```
```text
66 triangles, with an error of 0
height 132.5
steepness 5
20 triangles, with an error of 120
```

demo/main.stet draws the mesh of an island. Build it with `stet build demo/main.stet -o tmp/demo`, and run `tmp/demo 6000 > tmp/island.svg`, where 6000 is the budget.

## Tiles
A tile is `Tile { column, row, heights }`, with its i32 heights row by row, or `Tile.sampled(column, row, width, height_at)`. Its width is one more than a power of two: 2, 3, 5, 9 and so on. It starts at x = column × (width − 1) and y = row × (width − 1), so neighbors both hold the samples on their border.

Tiles may come in any order, leave gaps and differ in width. Samples are one unit apart in all of them. `Terrain(tiles)` fails with a `TileError` if a tile has another size, if two overlap, if two disagree about a sample that they share, or if there are more than 2^31 samples, which is what 32-bit indexes allow.

## Meshes
| Call | What it gives |
|-|-|
| `terrain.mesh_within(tolerance)` | A mesh whose error is at most the tolerance, in the unit of the heights. A negative or NaN tolerance fails with `BadTolerance`. |
| `terrain.mesh_of_at_most(budget)` | A mesh of `budget` triangles or one fewer, unless it's exact with less. If the tiles need more, it fails with `BudgetTooSmall`, which says how many. |
| `terrain.focused_mesh_within(focuses, tolerance)` | A mesh whose near error is at most the tolerance. See [Focuses](#focuses). |
| `terrain.focused_mesh_of_at_most(focuses, budget)` | The same as `mesh_of_at_most`, but spent so as to lower the near error. |
| `mesh.vertices` | Each vertex's `x`, `y` and `height`. Tiles share the vertices on their borders. |
| `mesh.triangles` | Three indexes into `vertices` for each triangle, from its right angle, counterclockwise if y points north. |
| `mesh.triangles_of(tile)` | Those of one tile, by its position in your list. |
| `mesh.error` | No sample is farther from the mesh than this, vertically. It's a bound, and at most twice the true distance. |
| `mesh.near_error` | No sample is farther than this times its looseness. Without focuses, it's the same as `error`. |
| `mesh.height_at(x, y)` | The mesh's height, or none where there's no tile. Borders count as part of a tile. |
| `mesh.slope_at(x, y)` | The rise per sample in `x` and in `y`, or none. On an edge, it's the slope of one of the triangles that meet there. |

A mesh has no cracks within itself. Triangles from two different meshes needn't fit together.

A mesh isn't always the smallest that's within its tolerance, because a triangle that's close enough is still split if a smaller one in it isn't. To smooth over noise, give a tolerance that's at least its height from trough to peak.

## Focuses
To keep the detail near some cameras or players, give a `Focus { x, y, radius }` for each, in samples. These may be fractions, and off the tiles. A point's *looseness* is its horizontal distance from a focus over that focus's radius, for the focus that makes that least, but never less than 1. Each sample is kept within the tolerance times its own looseness, so ground that's ten radiuses away may be ten times as far out, and `mesh.error` may exceed the tolerance. It's still one mesh, with no cracks.

When a camera moves, extract again. There's nothing to measure again.

```stet
import land/terrain_mesh { Focus, Terrain, Tile }

fn hills(x: Int, y: Int) -> i32 {
  i32((900.0 * (F64(x) / 40.0).sin() * (F64(y) / 55.0).cos()).to_int_clamped(-900, 900))
}

fn main() {
  terrain = Terrain([Tile.sampled(0, 0, 1025, hills)])
  Console.print("everywhere: {terrain.mesh_within(2.0).triangles.size} triangles")

  for x in [0.0, 256.5, 513.0] {
    camera = [Focus { x, y: 512.0, radius: 32.0 }]
    mesh = terrain.focused_mesh_within(camera, 2.0)
    budgeted = terrain.focused_mesh_of_at_most(camera, 5000)
    Console.print("at {x}: {mesh.triangles.size} triangles, with an error of {mesh.error.round()}")
    Console.print(
      "  or {budgeted.triangles.size}, with a near error of {budgeted.near_error.round()}"
    )
  }
}
```
```text
everywhere: 86402 triangles
at 0: 7940 triangles, with an error of 60
  or 5000, with a near error of 3
at 256.5: 11098 triangles, with an error of 49
  or 4999, with a near error of 5
at 513: 11685 triangles, with an error of 37
  or 5000, with a near error of 5
```

The near error is the smallest tolerance that, with the same focuses, needs no more triangles than the mesh has. Outside every radius, bounds that use looseness may be off by one part in a billion.

Both calls fail with a `FocusError` if the list is empty, or if a focus has an x or y that isn't finite or a radius that isn't more than 0. It names the first such focus by its position, and comes before any refusal of the tolerance or the budget. An infinite radius is fine.

## Pins
To stand a tower or a survey mark at its true height, measure with `Terrain.with_pins(tiles, pins)`. A `Pin { x, y }` is a sample, anywhere on a tile or its border. In every mesh of that terrain, the height at a pin is exactly that sample's, at any tolerance or budget, with or without focuses.

```stet
import land/terrain_mesh { Focus, Pin, Terrain, Tile }

fn hills(x: Int, y: Int) -> i32 {
  i32((900.0 * (F64(x) / 40.0).sin() * (F64(y) / 55.0).cos()).to_int_clamped(-900, 900))
}

fn main() {
  tiles = [Tile.sampled(0, 0, 1025, hills)]
  tower = Pin { x: 943, y: 171 }
  Console.print("the tower stands at {hills(tower.x, tower.y)}")

  for terrain in [Terrain(tiles), Terrain.with_pins(tiles, [tower])] {
    mesh = terrain.focused_mesh_within([Focus { x: 0.0, y: 512.0, radius: 32.0 }], 5.0)
    if mesh.height_at(F64(tower.x), F64(tower.y)) is some(height) {
      Console.print("{mesh.triangles.size} triangles, with the ground at {height}")
    }
  }
}
```
```text
the tower stands at 899
3360 triangles, with the ground at 797.1875
3448 triangles, with the ground at 899
```

At one tolerance, with the same focuses or none, a mesh with pins makes every split that it would without them. It adds no more than it would take to make each pin a vertex. A pin needn't be a vertex, though, since triangles that already pass through it can stay whole, so ask `height_at` and don't look for it in `vertices`. Only its height is held, and the slope there may differ from mesh to mesh.

The least budget is still the number of triangles at an infinite tolerance, so pins may raise it. Their order doesn't matter, a repeated pin counts once, and an empty list is the same as `Terrain(tiles)`.

The tiles are checked first, and fail with a `TileError` as usual. Then a pin that's on no tile fails with `BadPin`, which names the first such pin by its position in your list.

## Speed
A terrain keeps 12 bytes for each sample. The time to extract a mesh depends on the size of the mesh, a little on the number of focuses, and not on the size of the terrain. These times are from bench/main.stet, for 17 million samples on four cores. Only measuring uses more than one.

| Job | Time |
|-|-|
| Measuring | 0.25 s |
| A million triangles, by tolerance | 0.07 s |
| A million triangles, by budget | 0.16 s |
| A million heights at random places | 0.8 s |

These are for each frame, as cameras with a radius of 64 fly across the same terrain. The tolerance is the one that gives 1.2 million triangles without focuses.

| Cameras | By tolerance | By a budget of 50,000 |
|-|-|-|
| 1 | 0.9 ms, for 14,000 triangles | 20 ms |
| 16 | 22 ms, for 80,000 triangles | 60 ms |

There's no limit on the number of focuses. Each extraction groups them by place, and a triangle only tries the groups that could matter to it. These times are from bench/many_focuses.stet, for the hills above as one tile 4097 wide. The tolerance is 2, unless there's a budget.

| Focuses | Triangles | Time |
|-|-|-|
| None | 1,391,993 | 0.16 s |
| 10,000 towns, in a grid | 1,391,909 | 1.1 s |
| 8,193 along a road, in any order | 92,025 | 0.14 s |
| That road, with a budget of 200,000 | 199,999 | 1.1 s |
| 5,000 scattered, with mixed radiuses, and two far off | 1,133,474 | 1.3 s |
| One, repeated 10,000 times | 334,047 | 0.45 s |

A million focuses in those arrangements take 1 to 3 s.

It's still slow when thousands of focuses give the same ground nearly the same looseness, from different directions or with different radiuses. At worst, every triangle tries every focus, which can take minutes. These were timed by hand, with 10,000 focuses on the same tile:
- A line whose radiuses grow steadily along it, from 1 to 500, takes 3 to 4 s. With a million focuses, it takes over 30 s.
- A ring around the tile, a million samples out, with radiuses of 100,000, takes 5 s, or 14 s for a budget of 200,000.
- Focuses at every scale of distance up to 1e260, with radiuses in proportion, take about 10 s.

A pin adds a few microseconds to measuring, on one core, and a terrain keeps nothing more for it. On this terrain, 100 scattered pins raise the least budget to 14,000.

## What's proved
These hold for any tiles and pins, and for a mesh by tolerance or by budget, with any focuses or none. core/promises.stet says what they mean, in terms of your tiles and pins and the mesh's vertices, triangles and errors.
- **Error.** Every sample is under a triangle, and is within the reported error of each triangle that it's under.
- **Near error.** Every sample is also within the near error times its looseness, for the range of focuses given below. Without focuses, the near error is the error.
- **Cracks.** A vertex that touches a triangle is one of its corners, within and between tiles.
- **Cover.** Each vertex is one of your samples. The triangles are right triangles that go counterclockwise, and they cover your tiles exactly once, and nothing else.
- **Tiles.** They're refused if one has a bad size, two overlap or disagree, or there are more than 2^31 samples, and otherwise they're accepted.
- **Tolerance.** Every tolerance of 0 or more is accepted, and the near error is never more than it. With the same focuses, loosening it never adds a triangle. At any tolerance, a lone flat tile gives exactly two, whether it's level or tilted, and wherever it's pinned.
- **Budget.** A mesh keeps to its budget, which is refused only if an infinite tolerance would give more triangles. The minimum that a refusal names is the least budget that's accepted. With the same focuses, a larger budget never reports more of either error, and no tolerance that fits the budget reports a lower near error. These compare the reported bounds: the true distance to a sample can rise with the budget.
- **Focuses.** They're refused if there are none or one is bad, naming the first, and otherwise they're accepted. They don't change the least budget, or the number of triangles at a tolerance of 0 or infinity, and at 0 the error is 0. At one tolerance, adding another focus, widening a radius or reordering the list never lowers the number of triangles.
- **Many focuses.** Grouping them never skips one that matters. Each split is weighed exactly as it would be if every focus were tried, however the floats round.
- **Pins.** Each triangle that has a pin in it or on its edge passes exactly through that sample. Once the tiles are accepted, the pins are refused just when one of them is on no tile, and the refusal names the first such pin. An empty list gives the very same terrain as none.
- **Queries.** There's a height and a slope at every point on a tile or its border, and nowhere else. Both come from a triangle of the mesh that has the point, and the slope is exactly that triangle's. The height is never below its lowest corner, or above its highest.
- **Panics.** Measuring, extracting and asking for a height or a slope always end, and never panic, given enough memory and the stack for about 100 nested calls. No index or arithmetic in the package can fail.

The proofs stop at these places:
- `height_at` is proved to give its triangle's plane as floats work it out, kept between its corners. How much that rounds is only tested, and so is that it doesn't round at all at a pin.
- The near error's bound is proved with the looseness as floats work it out, from each focus whose x and y are within ±1e29 and whose radius is at least 1e-20. For other focuses, that one bound is only tested.
- The claims take two facts about floats for granted: that dividing a whole number of up to 53 bits by a power of two is exact, and that so is a point's distance to the nearest side of its cell.
- They trust Stet's standard library, and that its parallel loops give a plain loop's result.

Your own `stet prove` checks the claims that rule out panics again, which takes about half a minute the first time.

## What's checked at run time
`triangles_of` panics if you ask for a tile that isn't in your list.

## What's only tested
The tests use generated terrains with holes, mixed widths and extreme heights, and compare them with a slow, plain version. test/large.stet checks the main rules on four million samples, with and without focuses and pins. test/wide.stet splits a tile that's 8193 wide all the way down, and pins one, with the largest heights and coordinates.
- A triangle is split only if it's out of tolerance, if it passes above or below a pin, if a smaller one in it would be, or to avoid a crack. Except on a lone flat tile, the proofs would allow more triangles, and a higher minimum budget.
- Distant ground really gets coarser. A triangle whose longest edge is L long is split only if an ordinary mesh would split it at the tolerance times the least looseness within 2L of that edge's middle.
- No tolerance below the near error needs as few triangles as the mesh has.
- The order of the focuses doesn't change which triangles there are, and a radius that holds all the tiles gives the ordinary mesh.
- Thousands of focuses are quick. test/many_focuses.sh allows 5 s for each extraction, with focuses that are scattered, bunched, in a line, in a ring on the tile or repeated. It also checks that the focused meshes in the table of thousands above keep their vertices, triangles and errors.
- Pins keep every split, and add no more than would make them vertices. Their order and any repeats change nothing.
- The reported error is at most twice the true one.
- A budget leaves at most one triangle unused, unless the mesh is exact, and it breaks ties in the order that NOTES.md gives.
- No two vertices are at the same place, so triangles that meet have the same indexes there. Each vertex is used by a triangle.
- `height_at` is exact at pins, and at quarters of a cell on small tiles, and within the reported error at every sample. Elsewhere, it rounds by at most 1e-15 of the triangle's greatest height or depth.
- `triangles_of`, `tile_count`, `Tile.sampled` and `steepness` give the right answers.
- A `TileError` names the right tiles and place.
