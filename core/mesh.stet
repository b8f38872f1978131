// A mesh, and the queries on it. builder.stet extracts one from measured tiles.

part builder

import ./errors { Errors, no_errors, worst_of }
import ./focus { View }
import ./forks { Forks, a_split_lasts, root_of, split_tiles_last }
import ./grid { is_on_grid }
import ./layout { Layout, Point, Square, corners_are_on_grid, max_samples }
import ./leaves { all_leaves, errors_in, errors_in_all, leaves, triangle_count }
import ./patch { Patch }
import ./probe { probe_for, stands_for }
import ./promises {
  a_shape_gives_the_facet, is_between_corners, is_facet_at, is_height_at, is_slope_at,
}
import ./rank { Rank, a_cut_is_due, is_due, rank_of }
import ./triangle { Depth, Triangle, halves_of, most_splits }
import ./vertices { Vertex, Vertices, index_limit, is_at }

pub type Mesh {
  // No two are at the same place, even on a border between tiles.
  pub readonly vertices: List<Vertex>,

  // Indexes into `vertices`. Each triangle starts at its right angle, and goes counterclockwise if
  // y points north.
  pub readonly triangles: List<[u32; 3]>,

  // No sample is farther than this from the mesh, measured vertically.
  pub readonly error: F64,

  // No sample is farther than this times its looseness. Without focuses, it's the same as `error`.
  pub readonly near_error: F64,

  layout: Layout,

  // Where the triangles of each half of each tile start, and then where the last ones end.
  starts: List<u32>,

  // For each triangle that was split, in the order of the walk, where the triangles of its later
  // half start. A triangle that ended up in n pieces has n - 1 entries, beginning with its own.
  forks: List<u32>,

  shapes: ProofOnly<List<Triangle>>,
}
  claim have_shapes(@vertices, @triangles, @shapes)
  claim @starts.size == 2 * @layout.squares.size + 1
  claim Forks { shapes: @shapes, boundaries: @forks }.split_tiles(@layout, @starts)

pub spec fn has_shape(vertices: [Vertex], corners: [u32; 3], shape: Triangle) -> Bool {
  Triangle { apex, heading, size } = shape
  is_at(vertices, corners[0], apex.x, apex.y)
    and is_at(vertices, corners[1], apex.x + size * heading.x, apex.y + size * heading.y)
    and is_at(vertices, corners[2], apex.x - size * heading.y, apex.y + size * heading.x)
}

pub spec fn have_shapes(vertices: [Vertex], triangles: [[u32; 3]], shapes: [Triangle]) -> Bool {
  triangles.size == shapes.size
    and every i in 0..shapes.size { has_shape(vertices, triangles[i], shapes[i]) }
}

// Says that the vertex is one of the tile's samples, and that its split comes before the cutoff.
pub spec fn is_vertex_of(patch: Patch, view: View, cutoff: Rank, vertex: Vertex) -> Bool {
  Vertex { x, y, height } = vertex
  patch.square.holds(x, y)
    and height == patch.square.height_in(patch.heights, x, y)
    and is_due(patch.need(x, y), Point { x, y }, view, cutoff)
}

pub spec fn is_vertex_of_any(patches: [Patch], view: View, cutoff: Rank, vertex: Vertex) -> Bool {
  any patch in patches { is_vertex_of(patch, view, cutoff, vertex) }
}

pub spec fn errors_of(mesh: Mesh) -> Errors {
  Errors { error: mesh.error, near_error: mesh.near_error }
}

pub spec fn is_extracted(mesh: Mesh, patches: [Patch], view: View, cutoff: Rank) -> Bool {
  have_shapes(mesh.vertices, mesh.triangles, all_leaves(patches, view, cutoff))
    and errors_of(mesh) == errors_in_all(patches, view, cutoff)
    and every vertex in mesh.vertices { is_vertex_of_any(patches, view, cutoff, vertex) }
}

// How much the ground rises for each step of one sample in x, and in y.
pub data Slope { x: F64, y: F64 }

// The rise over the run in the steepest direction.
pub fn Slope.steepness(self) -> F64 { @x.hypot(@y) }

// Returns the triangles that cover one tile, given its position in the list of tiles.
pub fn Mesh.triangles_of(self, tile: Size) -> [[u32; 3]] {
  require tile < @tile_count()

  @triangles[@starts[2 * tile]..@starts[2 * tile + 2]]
}

pub fn Mesh.tile_count(self) -> Size { @layout.squares.size }

pub spec fn squares_of(mesh: Mesh) -> [Square] { mesh.layout.squares }

pub spec fn Mesh.is_over(self, x: F64, y: F64) -> Bool {
  @layout.squares.any(square => square.has_point(x, y))
}

// Returns the height of the mesh at a point, or none if no tile is there.
pub fn Mesh.height_at(self, x: F64, y: F64) -> F64? {
  claim (result is not none) == @is_over(x, y)
  claim if result is some(height) { is_height_at(self, x, y, height) }
  claim if result is some(height) { is_between_corners(self, x, y, height) }
  claim never panics
  claim terminates

  facet = try @facet_at(x, y)
  proof promises.a_plane_is_a_number(self, x, y, facet)
  Facet { apex, slope, lowest, highest } = facet

  // Pins rely on this not rounding at a sample, where each term is a whole number of at most 49
  // bits over the triangle's scale.
  height = F64(apex.height) + (x - F64(apex.x)) * slope.x + (y - F64(apex.y)) * slope.y

  // Rounding could take it past the corners, and put a shore under the sea.
  height.clamp(F64(lowest), F64(highest))
}

// Returns the slope of the triangle at a point, or none if no tile is there. On an edge or a
// vertex, it's that of one of the triangles that meet there.
pub fn Mesh.slope_at(self, x: F64, y: F64) -> Slope? {
  claim (result is not none) == @is_over(x, y)
  claim if result is some(slope) { is_slope_at(self, x, y, slope) }
  claim never panics
  claim terminates

  (try @facet_at(x, y)).slope
}

// What a query needs of a triangle: its right angle, its slope, and the range of its heights.
pub data Facet { apex: Vertex, slope: Slope, lowest: i32, highest: i32 }

fn Mesh.facet_at(self, x: F64, y: F64) -> Facet? {
  claim (result is not none) == @is_over(x, y)
  claim if result is some(facet) { is_facet_at(self, x, y, facet) }

  (index, triangle) = try @locate(x, y)
  [i, j, k] = @triangles[index]
  (apex, first, second) = (@vertices[i], @vertices[j], @vertices[k])
  tilt = triangle.tilt(apex.height, first.height, second.height)
  scale = F64(tilt.scale)
  facet = Facet {
    apex,
    slope: Slope { x: F64(tilt.per_column) / scale, y: F64(tilt.per_row) / scale },
    lowest: min(apex.height, min(first.height, second.height)),
    highest: max(apex.height, max(first.height, second.height)),
  }

  proof a_shape_gives_the_facet(self, index, triangle, x, y, facet)
  facet
}

// Follows the splits down to the triangle that has the point, and returns its index and its shape.
fn Mesh.locate(self, x: F64, y: F64) -> (Int, Triangle)? {
  claim (result is not none) == @is_over(x, y)
  claim if result is some((index, shape)) {
    0 <= index < @shapes.size
      and @shapes[index] == shape
      and shape.is_nested()
      and any probe: Point { stands_for(probe, x, y) and shape.has_probe(probe) }
  }

  (tile, cell) = try @layout.cell_at(x, y)
  probe = probe_for(cell, x, y)
  roots = halves_of(@layout.squares[tile])
  side = if roots[0].is_within_hypotenuse(probe) { 0 } else { 1 }
  root = 2 * tile + side

  var triangle = roots[side], start = Int(@starts[root]), end = Int(@starts[root + 1])
  var fork = start - root
  for depth in 0..most_splits {
    invariant triangle.double_area() <= 1 << (most_splits - depth)
    invariant triangle.is_part_of(@layout.squares[tile]) and triangle.has_probe(probe)
    invariant Forks { shapes: @shapes, boundaries: @forks }.split(triangle, start, end, fork)

    if end - start == 1 { break }
    boundary = Int(@forks[fork])
    (earlier, later) = triangle.halves_along_curve()
    proof {
      triangle.splits_within(@layout.squares[tile])
      triangle.a_split_halves_the_area()
      triangle.a_probe_is_in_its_half(probe)
    }

    if triangle.is_in_earlier_half(probe) {
      (triangle, fork, end) = (earlier, fork + 1, boundary)
    } else {
      (triangle, fork, start) = (later, fork + (boundary - start), boundary)
    }
  }

  (start, triangle)
}
