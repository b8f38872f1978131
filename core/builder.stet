// Walks down the splits that come before a cutoff, and collects the mesh that they leave.

part of mesh

// The parts of a mesh that are being collected.
type Builder {
  cutoff: Rank,
  vertices: Vertices = Vertices(),
  triangles: List<[u32; 3]> = [],
  errors: Errors = no_errors(),
  forks: List<u32> = [],
  shapes: ProofOnly<List<Triangle>> = proof_only([]),
}

// Says that vertices have only been added, and that the new ones are this tile's.
spec fn have_grown(
  vertices: [Vertex],
  before: [Vertex],
  patch: Patch,
  view: View,
  cutoff: Rank,
) -> Bool {
  before.size <= vertices.size
    and (every i in 0..before.size { vertices[i] == before[i] })
    and every i in before.size..vertices.size { is_vertex_of(patch, view, cutoff, vertices[i]) }
}

spec fn Builder.is_consistent(self) -> Bool {
  have_shapes(@vertices.all, @triangles, @shapes)
    and no_errors().is_at_most(@errors)
    and 0.0 <= @cutoff.need <= F64.max_value()
}

spec fn Builder.as_forks(self) -> Forks { Forks { shapes: @shapes, boundaries: @forks } }

// Says that the builder has added the forks of one triangle, and left the others alone.
spec fn Builder.has_forked(self, before: Builder, triangle: Triangle) -> Bool {
  @as_forks().start_with(before.as_forks())
    and @as_forks().split(triangle, before.shapes.size, @shapes.size, before.forks.size)
    and @forks.size - before.forks.size == @shapes.size - before.shapes.size - 1
}

spec fn Builder.size(self) -> Int { max(@triangles.size, @vertices.all.size) }

// Makes every split that comes before the cutoff.
pub fn extract(patches: [Patch], layout: Layout, view: View, cutoff: Rank) -> Mesh {
  proved require every patch in patches { patch.is_measured() }
  proved require 0.0 <= cutoff.need <= F64.max_value()
  proved require patches.sum(patch => patch.heights.size) <= max_samples
  proved require patches.size == layout.squares.size
    and every i, patch in patches { patch.square == layout.squares[i] }
  claim is_extracted(result, patches, view, cutoff) and squares_of(result) == layout.squares
  claim result.triangles.size == triangle_count(patches, view, cutoff)
    and result.near_error <= cutoff.need

  var builder = Builder { cutoff }, starts: List<u32> = [0]
  for tile, patch in patches {
    invariant builder.shapes == all_leaves(patches[..tile], view, cutoff)
    invariant builder.errors == errors_in_all(patches[..tile], view, cutoff)
      and builder.errors.near_error <= cutoff.need
    invariant every vertex in builder.vertices.all {
      is_vertex_of_any(patches, view, cutoff, vertex)
    }

    invariant builder.size() <= 2 * patches[..tile].sum(each => each.heights.size)
    invariant starts.size == 2 * tile + 1 and builder.has_starts(layout, starts)

    prove patches[..tile + 1].sum(each => each.heights.size) <= max_samples
    [first, second] = halves_of(patch.square)
    builder.add_root(patch, first, view, layout, edit starts)
    builder.add_root(patch, second, view, layout, edit starts)
  }

  Builder { vertices, triangles, errors, forks, shapes, .. } = take builder
  Errors { error, near_error } = errors
  Mesh {
    vertices: vertices.into_list(),
    triangles,
    error,
    near_error,
    layout,
    starts,
    forks,
    shapes,
  }
}

// Says that the builder has added the pieces of one triangle, and nothing else.
spec fn Builder.has_added(
  self,
  before: Builder,
  patch: Patch,
  triangle: Triangle,
  view: View,
) -> Bool {
  identical(@cutoff, before.cutoff)
    and @is_consistent()
    and @shapes == before.shapes + leaves(patch, triangle, view, @cutoff)
    and @errors == worst_of(before.errors, errors_in(patch, triangle, view, @cutoff))
    and (before.errors.near_error > @cutoff.need or @errors.near_error <= @cutoff.need)
    and have_grown(@vertices.all, before.vertices.all, patch, view, @cutoff)
}

spec fn Builder.has_starts(self, layout: Layout, starts: [u32]) -> Bool {
  starts.size > 0
    and starts[starts.size - 1] == @triangles.size
    and @forks.size == @triangles.size - (starts.size - 1)
    and @as_forks().split_tiles(layout, starts)
}

// Adds the next half of a tile, and notes where its triangles end.
fn Builder.add_root(
  edit self,
  patch: Patch,
  root: Triangle,
  view: View,
  layout: Layout,
  edit starts: List<u32>,
) {
  proved require @is_consistent() and patch.is_measured() and halves_of(patch.square).has(root)
  proved require @size() + patch.heights.size <= index_limit
  proved require @has_starts(layout, starts)
    and starts.size <= 2 * layout.squares.size
    and root == root_of(layout, starts.size - 1)
  claim @has_added(old self, patch, root, view)
  claim @size() < (old self).size() + patch.heights.size
  claim starts.size == old starts.size + 1 and @has_starts(layout, starts)

  proof corners_are_on_grid(patch.square, patch.square.cells)
  prove every corner in [root.apex, root.first(), root.second()] {
    patch.square.holds(corner.x, corner.y)
      and is_on_grid(corner.x, corner.y, patch.square.cells)
      and is_due(patch.need(corner.x, corner.y), corner, view, @cutoff)
  }

  prove root.double_area() + 3 <= patch.heights.size and root.double_area() <= 1 << most_splits
  apex = @vertices.on_border(patch, root.apex)
  first = @vertices.on_border(patch, root.first())
  second = @vertices.on_border(patch, root.second())
  @add(patch, root, view, [apex, first, second], 0)
  proof split_tiles_last((old self).as_forks(), @as_forks(), layout, starts)
  starts.push(u32(@triangles.size))
}

fn Builder.add(
  edit self,
  patch: Patch,
  triangle: Triangle,
  view: View,
  corners: [u32; 3],
  depth: Depth,
) {
  decreases most_splits - depth
  proved require @is_consistent() and patch.has_needs() and triangle.is_part_of(patch.square)
  proved require has_shape(@vertices.all, corners, triangle)
  proved require depth <= most_splits and triangle.double_area() <= 1 << (most_splits - depth)
  claim terminates
  claim @has_added(old self, patch, triangle, view) and @has_forked(old self, triangle)

  // Each piece is at least half a cell, and each split adds at most one vertex.
  spec most_triangles = old @triangles.size + triangle.double_area()
  spec most_vertices = old @vertices.all.size + triangle.double_area() - 1
  proved require most_triangles < index_limit and most_vertices < index_limit
  claim @triangles.size <= most_triangles and @vertices.all.size <= most_vertices

  // Joining this test to the next, to call `keep` just once, makes an exact mesh about 4% slower.
  if not triangle.can_split() {
    @keep(triangle, corners)
    return
  }

  rank = rank_of(patch, triangle, view)
  if not rank.is_before(@cutoff) {
    @keep(triangle, corners)
    @errors.raise(Errors { error: patch.need_at(rank.middle), near_error: rank.need })
    return
  }

  proof {
    triangle.splits_within(patch.square)
    triangle.a_split_halves_the_area()
    a_cut_is_due(patch, triangle, view, @cutoff)
  }

  point = rank.middle
  middle = if patch.square.is_on_border(point) {
    @vertices.on_border(patch, point)
  } else {
    @vertices.inside(patch, point, depth)
  }

  prove have_grown(@vertices.all, old @vertices.all, patch, view, @cutoff)
  (earlier, later) = triangle.halves_along_curve()
  (earlier_corners, later_corners) = corners_along_curve(triangle, corners, middle)
  proof the_halves_have_their_corners(@vertices.all, triangle, corners, middle)

  fork = @forks.size
  @forks.push(0)

  @add(patch, earlier, view, earlier_corners, depth + 1)
  spec halfway = @as_forks()
  @forks[fork] = u32(@triangles.size)
  @add(patch, later, view, later_corners, depth + 1)
  proof a_split_lasts(
    halfway,
    @as_forks(),
    earlier,
    old @shapes.size,
    halfway.shapes.size,
    fork + 1,
  )
}

inline fn Builder.keep(edit self, leaf: Triangle, corners: [u32; 3]) {
  @triangles.push(corners)
  @shapes = proof_only(@shapes + [leaf])
}

fn corners_along_curve(triangle: Triangle, corners: [u32; 3], middle: u32) -> ([u32; 3], [u32; 3]) {
  [apex, first, second] = corners
  if triangle.heading.is_diagonal() {
    ([middle, second, apex], [middle, apex, first])
  } else {
    ([middle, apex, first], [middle, second, apex])
  }
}

proof fn the_halves_have_their_corners(
  vertices: [Vertex],
  triangle: Triangle,
  corners: [u32; 3],
  middle: u32,
) {
  require triangle.is_bounded(), triangle.can_split(), has_shape(vertices, corners, triangle)
  require is_at(vertices, middle, triangle.middle().x, triangle.middle().y)

  spec halves = triangle.halves_along_curve()
  claim has_shape(vertices, corners_along_curve(triangle, corners, middle).0, halves.0)
  claim has_shape(vertices, corners_along_curve(triangle, corners, middle).1, halves.1)
}
