// What a mesh's forks have to hold, for a query to follow them. This is only for proofs, and is
// never run.

import ./layout { Layout }
import ./triangle { Triangle, halves_of }

// A mesh's triangles, and the forks that lead to them.
pub spec data Forks { shapes: List<Triangle>, boundaries: List<u32> }

// Says that the shapes from start to end are the pieces of a triangle, and that the forks from this
// one on say how it was split.
pub spec fn Forks.split(self, triangle: Triangle, start: Int, end: Int, fork: Int) -> Bool {
  decreases max(end - start, 0)
  claim if result {
    0 <= start < end <= @shapes.size and 0 <= fork and fork + end - start - 1 <= @boundaries.size
  }

  if not (0 <= start < end <= @shapes.size) { return false }
  if fork < 0 or fork + end - start - 1 > @boundaries.size { return false }
  if end - start == 1 { return @shapes[start] == triangle }

  boundary = Int(@boundaries[fork])
  if not (start < boundary < end and triangle.is_bounded() and triangle.can_split()) {
    return false
  }

  (earlier, later) = triangle.halves_along_curve()
  @split(earlier, start, boundary, fork + 1)
    and @split(later, boundary, end, fork + (boundary - start))
}

// The same, for each half of a tile whose triangles have a start and an end in the list.
pub spec fn Forks.split_tiles(self, layout: Layout, starts: [u32]) -> Bool {
  starts.size <= 2 * layout.squares.size + 1 and every root in 0..starts.size - 1 {
    @split(root_of(layout, root), starts[root], starts[root + 1], starts[root] - root)
  }
}

pub spec fn root_of(layout: Layout, root: Int) -> Triangle {
  require 0 <= root < 2 * layout.squares.size

  halves_of(layout.squares[root / 2])[root % 2]
}

pub spec fn Forks.start_with(self, before: Forks) -> Bool {
  before.shapes.is_prefix_of(@shapes) and before.boundaries.is_prefix_of(@boundaries)
}

// A triangle's pieces don't depend on later shapes, or on any forks but its own.
pub proof fn a_split_lasts(
  before: Forks,
  after: Forks,
  triangle: Triangle,
  start: Int,
  end: Int,
  fork: Int,
) {
  require before.split(triangle, start, end, fork), before.shapes.is_prefix_of(after.shapes)
  require before.boundaries.size <= after.boundaries.size
  require every i in fork..before.boundaries.size { after.boundaries[i] == before.boundaries[i] }
  decreases max(end - start, 0)
  claim after.split(triangle, start, end, fork)

  if end - start > 1 {
    boundary = Int(before.boundaries[fork])
    (earlier, later) = triangle.halves_along_curve()
    a_split_lasts(before, after, earlier, start, boundary, fork + 1)
    a_split_lasts(before, after, later, boundary, end, fork + (boundary - start))
  }
}

pub proof fn split_tiles_last(before: Forks, after: Forks, layout: Layout, starts: [u32]) {
  require before.split_tiles(layout, starts), after.start_with(before)
  claim every root in 0..starts.size - 1 {
    after.split(root_of(layout, root), starts[root], starts[root + 1], starts[root] - root)
  } by {
    a_split_lasts(
      before,
      after,
      root_of(layout, root),
      starts[root],
      starts[root + 1],
      starts[root] - root,
    )
  }
}
