// Works out how much each possible split is needed.
//
// A split adds a vertex in the middle of a hypotenuse, and cuts both of the triangles that share
// it. Its need is the worst deviation of those two, or of any split that has to wait for it. So the
// splits whose needs are over a tolerance include all that they wait for, and leave no cracks.

import ./flat { is_flat }
import ./grid { is_on_grid, is_side, is_step }
import ./layout { Cells, Layout, Point, Seam, Square, are_apart, are_seams_of }
import ./patch { Patch }
import ./pins { Pin, are_pinned, pin_all, raising_keeps_the_pins }
import ./tiles { Tile, fit_together }

// What a mesh relies on. Each tile is measured, and those that share a sample agree about it.
pub spec fn are_measured(patches: [Patch]) -> Bool {
  (every patch in patches { patch.is_measured() }) and every a in patches {
    every b in patches { needs_and_heights_agree(a, b) }
  }
}

pub spec fn needs_and_heights_agree(a: Patch, b: Patch) -> Bool {
  every point: Point {
    if a.square.holds(point.x, point.y) and b.square.holds(point.x, point.y) {
      a.need(point.x, point.y) == b.need(point.x, point.y)
        and a.square.height_in(a.heights, point.x, point.y)
          == b.square.height_in(b.heights, point.x, point.y)
    }
  }
}

pub spec fn are_made_from(patches: [Patch], tiles: [Tile], squares: [Square]) -> Bool {
  patches.size == tiles.size and patches.size == squares.size and every i, patch in patches {
    patch.square == squares[i] and patch.heights == tiles[i].heights
  }
}

pub fn measure(take tiles: List<Tile>, layout: Layout, pins: [Pin]) -> List<Patch> {
  proved require fit_together(tiles, layout.squares)
  claim are_made_from(result, old tiles, layout.squares) and are_measured(result)
  claim are_pinned(result, pins)

  spec lone_tile_is_flat =
    old tiles.size == 1 and is_flat(layout.squares[0], (old tiles)[0].heights)
  claim if lone_tile_is_flat { result[0].needs_only_corners() }

  var patches = List<Patch>()
  for index, tile in take tiles {
    invariant are_made_from(patches, (old tiles)[..index], layout.squares[..index])

    patches.push(Patch(layout.squares[index], take tile.heights))
  }

  patches.parallel_each((_, edit patch) => patch.find_own_needs())
  prove are_made_from(patches, old tiles, layout.squares)
  prove every patch in patches { patch.has_own_needs() and patch.is_settled_below(2) }

  seams = layout.seams()
  proof seams_do_not_cross(seams, layout.squares)
  spec unanchored = patches
  anchor_all(edit patches, seams)
  proof raising_keeps_the_rest(unanchored, patches, seams, 1, 2)

  spec unpinned = patches
  pin_all(edit patches, layout, pins)
  proof raising_keeps_the_rest(unpinned, patches, seams, 1, 2)

  // A need can cross a border, rise a level and cross another, so all the tiles finish each level
  // before any starts the next.
  widest = layout.squares.map(square => square.cells).max() else return patches
  var reach = 1
  while reach < widest {
    decreases widest - reach
    invariant is_step(reach) and are_made_from(patches, old tiles, layout.squares)
    invariant are_ready(patches, seams, 2 * reach) and are_shared(patches, seams, reach)
    invariant if lone_tile_is_flat { patches[0].needs_only_corners() }
    invariant are_pinned(patches, pins)

    spec before = patches
    raise_level(edit patches, seams, reach)
    proof raising_keeps_the_pins(before, patches, pins)
    reach *= 2
  }

  prove every patch in patches { patch.square.cells <= reach }
  proof all_levels_are_done(patches, old tiles, layout.squares, seams, reach)
  patches
}

spec fn is_between(seam: Seam, patches: [Patch]) -> Bool {
  seam.first < seam.second < patches.size
    and seam.joins(patches[seam.first].square, patches[seam.second].square)
}

spec fn have_seams(patches: [Patch], seams: [Seam]) -> Bool {
  (every patch in patches { patch.has_needs() })
    and every seam in seams { is_between(seam, patches) }
}

spec fn are_raised_from(patches: [Patch], before: [Patch], step: Int) -> Bool {
  patches.size == before.size
    and every i in 0..patches.size { patches[i].is_raised_from(before[i], step) }
}

spec fn lone_tile_needs_only_corners(patches: [Patch]) -> Bool {
  patches.size == 1 and patches[0].needs_only_corners()
}

spec fn is_anchored(patches: [Patch], seam: Seam) -> Bool {
  is_between(seam, patches)
    and patches[seam.first].need(seam.start.x, seam.start.y) == F64.infinity()
    and patches[seam.first].need(seam.end.x, seam.end.y) == F64.infinity()
    and patches[seam.second].need(seam.start.x, seam.start.y) == F64.infinity()
    and patches[seam.second].need(seam.end.x, seam.end.y) == F64.infinity()
}

spec fn are_ready(patches: [Patch], seams: [Seam], splits_left: Int) -> Bool {
  (every patch in patches {
    patch.has_own_needs() and patch.is_settled_below(splits_left)
  }) and every seam in seams { is_anchored(patches, seam) }
}

spec fn is_shared_at(patches: [Patch], seam: Seam, point: Point) -> Bool {
  seam.first < seam.second < patches.size
    and patches[seam.first].need(point.x, point.y) == patches[seam.second].need(point.x, point.y)
}

// Says that both tiles have the same needs along the seam, except on the grid of this step.
spec fn is_shared(patches: [Patch], seam: Seam, step: Int) -> Bool {
  every point: Point {
    if seam.has_inside(point) and not is_on_grid(point.x, point.y, step) {
      is_shared_at(patches, seam, point)
    }
  }
}

spec fn are_shared(patches: [Patch], seams: [Seam], step: Int) -> Bool {
  every seam in seams { is_shared(patches, seam, step) }
}

// Says that no third tile has a sample that's inside a seam.
spec fn do_not_cross(seams: [Seam]) -> Bool {
  every a in seams {
    every b in seams {
      every point: Point {
        if a.has_inside(point) and b.has_inside(point) {
          a.first == b.first and a.second == b.second
        }
      }
    }
  }
}

fn raise_level(edit patches: [Patch], seams: [Seam], reach: Cells) {
  proved require is_step(reach) and do_not_cross(seams)
  proved require are_ready(patches, seams, 2 * reach) and are_shared(patches, seams, reach)
  claim are_raised_from(patches, old patches, 1)
  claim are_ready(patches, seams, 4 * reach) and are_shared(patches, seams, 2 * reach)
  claim if lone_tile_needs_only_corners(old patches) { lone_tile_needs_only_corners(patches) }

  prove every patch in patches { patch.has_own_corners() } by {
    patch.own_needs_anchor_the_corners()
  }

  raise_all_sides(edit patches, reach)
  proof raising_keeps_the_rest(old patches, patches, seams, reach, 2 * reach)
  prove are_ready(patches, seams, 2 * reach + 1) and are_shared(patches, seams, reach)

  spec unshared = patches
  share_all(edit patches, seams, reach)
  proof raising_keeps_the_rest(unshared, patches, seams, reach, 2 * reach + 1)

  spec alike = patches
  raise_all_centers(edit patches, reach)
  proof raising_keeps_the_rest(alike, patches, seams, reach, 2 * reach + 1)
  prove every seam in seams { is_shared(patches, seam, 2 * reach) } by {
    centers_are_on_no_seam(alike, patches, seam, reach)
  }
}

fn raise_all_sides(edit patches: [Patch], reach: Cells) {
  proved require is_step(reach) and every patch in patches {
    patch.has_own_corners() and patch.is_settled_below(2 * reach)
  }

  claim are_raised_from(patches, old patches, reach)
    and every patch in patches { patch.is_settled_below(2 * reach + 1) }
  claim if lone_tile_needs_only_corners(old patches) { lone_tile_needs_only_corners(patches) }

  patches.parallel_each((_, edit patch) => patch.raise_sides(reach))
}

fn raise_all_centers(edit patches: [Patch], reach: Cells) {
  proved require is_step(reach)
    and every patch in patches { patch.has_needs() and patch.is_settled_below(2 * reach + 1) }
  claim patches.size == old patches.size and every i in 0..patches.size {
    patches[i].has_raised_centers((old patches)[i], reach)
      and patches[i].is_settled_below(4 * reach)
  }

  claim if lone_tile_needs_only_corners(old patches) { lone_tile_needs_only_corners(patches) }

  patches.parallel_each((_, edit patch) => patch.raise_centers(reach))
}

fn anchor_all(edit patches: [Patch], seams: [Seam]) {
  proved require have_seams(patches, seams)
  claim are_raised_from(patches, old patches, 1)
    and every seam in seams { is_anchored(patches, seam) }

  for at, seam in seams {
    invariant are_raised_from(patches, old patches, 1)
    invariant every i in 0..at { is_anchored(patches, seams[i]) }

    anchor_ends(edit patches[seam.first], seam)
    anchor_ends(edit patches[seam.second], seam)
  }
}

// A seam ends at a corner of its narrower tile, which may be partway along the wider one's side.
fn anchor_ends(edit patch: Patch, seam: Seam) {
  proved require patch.has_needs()
    and patch.square.holds(seam.start.x, seam.start.y)
    and patch.square.holds(seam.end.x, seam.end.y)
  claim patch.is_raised_from(old patch, 1)
  claim patch.need(seam.start.x, seam.start.y) == F64.infinity()
    and patch.need(seam.end.x, seam.end.y) == F64.infinity()

  patch.raise(seam.start, F64.infinity())
  patch.raise(seam.end, F64.infinity())
}

fn share_all(edit patches: [Patch], seams: [Seam], reach: Cells) {
  proved require is_step(reach) and do_not_cross(seams) and have_seams(patches, seams)
  proved require are_shared(patches, seams, reach)
  claim are_raised_from(patches, old patches, reach) and are_shared(patches, seams, 2 * reach)
  claim if patches.size == 1 { identical(patches, old patches) }

  for at, seam in seams {
    invariant are_raised_from(patches, old patches, reach)
    invariant every i in 0..at { is_shared(patches, seams[i], 2 * reach) }

    share(edit patches, seam, reach)
  }
}

// Says that no need has changed, except inside the seam and in its own two tiles.
spec fn differ_only_in(patches: [Patch], before: [Patch], seam: Seam) -> Bool {
  patches.size == before.size and every i in 0..patches.size {
    every point: Point {
      if patches[i].square.holds(point.x, point.y)
          and not (seam.has_inside(point) and (i == seam.first or i == seam.second)) {
        patches[i].need(point.x, point.y) == before[i].need(point.x, point.y)
      }
    }
  }
}

// Gives both tiles the greater of their needs, for each split on the seam that has this reach.
fn share(edit patches: [Patch], seam: Seam, reach: Cells) {
  proved require is_step(reach) and is_between(seam, patches) and is_shared(patches, seam, reach)
  proved require every patch in patches { patch.has_needs() }
  claim are_raised_from(patches, old patches, reach) and differ_only_in(patches, old patches, seam)
  claim is_shared(patches, seam, 2 * reach)

  spec a = patches[seam.first].square
  spec b = patches[seam.second].square
  prove every point: Point {
    if seam.has_inside(point)
        and is_on_grid(point.x, point.y, reach)
        and not is_on_grid(point.x, point.y, 2 * reach) {
      seam.offset_of(point) % (2 * reach) == reach
    }
  } by {
    layout.the_grid_along_a_seam(seam, a, b, point, reach)
  }

  for offset in reach..seam.length() by 2 * reach {
    invariant offset % (2 * reach) == reach
    invariant are_raised_from(patches, old patches, reach)
      and differ_only_in(patches, old patches, seam)
    invariant every point: Point {
      if seam.has_inside(point)
          and seam.offset_of(point) < offset
          and seam.offset_of(point) % (2 * reach) == reach {
        is_shared_at(patches, seam, point)
      }
    }

    point = seam.point(offset)
    proof layout.the_grid_along_a_seam(seam, a, b, point, reach)
    need = max(patches[seam.first].need_at(point), patches[seam.second].need_at(point))
    patches[seam.first].raise(point, need)
    patches[seam.second].raise(point, need)
  }
}

proof fn seams_do_not_cross(seams: [Seam], squares: [Square]) {
  require are_apart(squares), are_seams_of(seams, squares)
  claim do_not_cross(seams)
}

proof fn raising_keeps_the_rest(
  before: [Patch],
  after: [Patch],
  seams: [Seam],
  step: Int,
  splits_left: Int,
) {
  require are_raised_from(after, before, step), is_step(step), splits_left <= 2 * step + 1
  require every patch in before {
    patch.has_own_needs() and patch.is_settled_below(splits_left)
  }

  claim every i in 0..after.size {
    after[i].has_own_needs() and after[i].is_settled_below(splits_left)
  } by {
    after[i].raising_keeps_it_settled(before[i], step, splits_left)
    after[i].raising_keeps_its_own_needs(before[i], step)
  }

  claim every seam in seams {
    if is_anchored(before, seam) { is_anchored(after, seam) }
  }
}

proof fn centers_are_on_no_seam(before: [Patch], after: [Patch], seam: Seam, reach: Int) {
  require is_step(reach),
    is_between(seam, before),
    after.size == before.size,
    is_shared(before, seam, 2 * reach)
  require after[seam.first].has_raised_centers(before[seam.first], reach)
  require after[seam.second].has_raised_centers(before[seam.second], reach)
  claim every point: Point {
    if seam.has_inside(point) and not is_on_grid(point.x, point.y, 2 * reach) {
      is_shared_at(after, seam, point)
    }
  } by {
    layout.the_grid_along_a_seam(
      seam,
      before[seam.first].square,
      before[seam.second].square,
      point,
      reach,
    )
  }
}

proof fn all_levels_are_done(
  patches: [Patch],
  tiles: [Tile],
  squares: [Square],
  seams: [Seam],
  reach: Int,
) {
  require are_made_from(patches, tiles, squares),
    fit_together(tiles, squares),
    are_seams_of(seams, squares)
  require is_step(reach), every patch in patches { patch.square.cells <= reach }
  require are_ready(patches, seams, 2 * reach), are_shared(patches, seams, reach)
  claim are_measured(patches)

  prove every patch in patches { patch.is_measured() } by { patch.is_measured_when_settled(reach) }
  prove every seam in seams {
    needs_and_heights_agree(patches[seam.first], patches[seam.second])
  } by {
    a_seam_is_done(patches, seam, reach)
  }

  prove every j in 0..patches.size {
    every i in 0..j { needs_and_heights_agree(patches[i], patches[j]) }
  }
}

proof fn a_seam_is_done(patches: [Patch], seam: Seam, reach: Int) {
  require is_step(reach), is_anchored(patches, seam), is_shared(patches, seam, reach)
  require patches[seam.first].square.cells <= reach

  spec a = patches[seam.first].square
  spec b = patches[seam.second].square
  claim every point: Point {
    if a.holds(point.x, point.y) and b.holds(point.x, point.y) {
      is_shared_at(patches, seam, point)
    }
  } by {
    if seam.has_inside(point) { layout.the_grid_along_a_seam(seam, a, b, point, reach) }
  }
}
