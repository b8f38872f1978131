// Extracts a mesh from measured tiles, and answers queries on it.

import ./layout { Layout, Point }
import ./leaves { error_in, error_in_all, leaves, triangle_count }
import ./patch { Patch }
import ./rank { Rank, rank_of }
import ./triangle { Triangle, halves_of, most_splits }

// One of the caller's samples, in the coordinates of the whole terrain.
pub data Vertex { x: Int, y: Int, height: i32 }

pub type Mesh {
  // No two are at the same place, even on a border between tiles.
  pub readonly vertices: List<Vertex> = [],

  // Indexes into `vertices`. Each triangle starts at its right angle, and goes counterclockwise if
  // y points north.
  pub readonly triangles: List<[u32; 3]> = [],

  // No sample is farther than this from the mesh, measured vertically.
  pub readonly error: F64 = 0.0,

  layout: Layout,

  // Where the triangles of each half of each tile start, and then where the last ones end.
  starts: List<u32> = [0],

  // For each triangle that was split, in the order of the walk, where the triangles of its later
  // half start. A triangle that ended up in n pieces has n - 1 entries, beginning with its own.
  forks: List<u32> = [],
}

// How much the ground rises for each step of one sample in x, and in y.
pub data Slope { x: F64, y: F64 }

// The rise over the run in the steepest direction.
pub fn Slope.steepness(self) -> F64 { @x.hypot(@y) }

// Returns the triangles that cover one tile, given its position in the list of tiles.
pub fn Mesh.triangles_of(self, tile: Size) -> [[u32; 3]] {
  require tile < @tile_count()

  @triangles[@starts[2 * tile]..@starts[2 * tile + 2]]
}

pub fn Mesh.tile_count(self) -> Size { @layout.squares.size }

// Returns the height of the mesh at a point, or none if no tile is there.
pub fn Mesh.height_at(self, x: F64, y: F64) -> F64? {
  (apex, slope) = try @plane_at(x, y)
  F64(apex.height) + (x - F64(apex.x)) * slope.x + (y - F64(apex.y)) * slope.y
}

// Returns the slope of the triangle at a point, or none if no tile is there. On an edge or a
// vertex, it's that of one of the triangles that meet there.
pub fn Mesh.slope_at(self, x: F64, y: F64) -> Slope? { (try @plane_at(x, y)).1 }

fn Mesh.plane_at(self, x: F64, y: F64) -> (Vertex, Slope)? {
  (index, triangle) = try @locate(x, y)
  [i, j, k] = @triangles[index]
  (apex, first, second) = (@vertices[i], @vertices[j], @vertices[k])
  tilt = triangle.tilt(apex.height, first.height, second.height)
  scale = F64(tilt.scale)
  (apex, Slope { x: F64(tilt.per_column) / scale, y: F64(tilt.per_row) / scale })
}

// Follows the splits down to the triangle that has the point, and returns its index and its shape.
fn Mesh.locate(self, x: F64, y: F64) -> (Int, Triangle)? {
  tile = try @layout.tile_at(x, y)
  roots = halves_of(@layout.squares[tile])
  side = if roots[0].is_within_hypotenuse(x, y) { 0 } else { 1 }
  root = 2 * tile + side

  var triangle = roots[side], start = Int(@starts[root]), end = Int(@starts[root + 1])
  var fork = start - root
  while end - start > 1 {
    boundary = Int(@forks[fork])
    (earlier, later) = triangle.halves_along_curve()
    if triangle.is_in_earlier_half(x, y) {
      (triangle, fork, end) = (earlier, fork + 1, boundary)
    } else {
      (triangle, fork, start) = (later, fork + (boundary - start), boundary)
    }
  }

  (start, triangle)
}

type Builder {
  mesh: Mesh,
  cutoff: Rank,
  on_borders: Map<Point, u32> = Map(),

  // For each depth, the vertices inside this tile that only one of their two triangles has reached.
  unpaired: List<List<u32>> = List.filled(most_splits, List<u32>()),
}

// Makes every split that comes before the cutoff.
pub fn extract(patches: [Patch], layout: Layout, cutoff: Rank) -> Mesh {
  proved require every patch in patches { patch.has_needs() }
  claim result.triangles.size == triangle_count(patches, cutoff)
  claim result.error == error_in_all(patches, cutoff)
  claim if cutoff.need >= 0.0 { result.error <= cutoff.need }

  var builder = Builder { mesh: Mesh { layout }, cutoff }
  for tile, patch in patches {
    invariant identical(builder.cutoff, cutoff)
    invariant builder.mesh.triangles.size == triangle_count(patches[..tile], cutoff)
    invariant builder.mesh.error == error_in_all(patches[..tile], cutoff)

    for root in halves_of(patch.square) {
      apex = builder.border_vertex(patch, root.apex)
      first = builder.border_vertex(patch, root.first())
      second = builder.border_vertex(patch, root.second())
      builder.add(patch, root, [apex, first, second], 0)
      builder.mesh.starts.push(u32(builder.mesh.triangles.size))
    }
  }

  take builder.mesh
}

fn Builder.add(edit self, patch: Patch, triangle: Triangle, corners: [u32; 3], depth: Size) {
  decreases triangle.splits_left()
  proved require patch.has_needs() and triangle.is_part_of(patch.square)
  claim terminates
  claim identical(@cutoff, old @cutoff)
  claim @mesh.triangles.size == old @mesh.triangles.size + leaves(patch, triangle, @cutoff).size
  claim if old @mesh.error >= 0.0 {
    @mesh.error == max(old @mesh.error, error_in(patch, triangle, @cutoff))
  }

  claim if old @mesh.error <= @cutoff.need { @mesh.error <= @cutoff.need }

  if not triangle.can_split() {
    @mesh.triangles.push(corners)
    return
  }

  rank = rank_of(patch, triangle)
  if not rank.is_before(@cutoff) {
    @mesh.triangles.push(corners)
    if rank.need > @mesh.error { @mesh.error = rank.need }
    return
  }

  proof triangle.splits_within(patch.square)
  point = rank.middle
  middle = if patch.square.is_on_border(point) {
    @border_vertex(patch, point)
  } else {
    @inner_vertex(patch, point, depth)
  }

  [apex, first, second] = corners
  (earlier, later) = triangle.halves_along_curve()
  (earlier_corners, later_corners) = if triangle.heading.is_diagonal() {
    ([middle, second, apex], [middle, apex, first])
  } else {
    ([middle, apex, first], [middle, second, apex])
  }

  fork = @mesh.forks.size
  @mesh.forks.push(0)

  // allow(deep-input): it goes at most most_splits deep
  @add(patch, earlier, earlier_corners, depth + 1)
  @mesh.forks[fork] = u32(@mesh.triangles.size)
  @add(patch, later, later_corners, depth + 1)
}

// Two triangles ask for each inner vertex. The curve that visits them never crosses itself, and has
// all the hypotenuses of one depth on the same side, so those pairs nest like brackets. A stack can
// therefore match them, with no table the size of the tile.
fn Builder.inner_vertex(edit self, patch: Patch, point: Point, depth: Size) -> u32 {
  if @unpaired[depth].last() is some(top) {
    vertex = @mesh.vertices[top]
    if vertex.x == point.x and vertex.y == point.y {
      _ = @unpaired[depth].pop()
      return top
    }
  }

  index = @new_vertex(patch, point)
  @unpaired[depth].push(index)
  index
}

fn Builder.border_vertex(edit self, patch: Patch, point: Point) -> u32 {
  if @on_borders.get(point) is some(index) { return index }
  index = @new_vertex(patch, point)
  @on_borders[point] = index
  index
}

fn Builder.new_vertex(edit self, patch: Patch, point: Point) -> u32 {
  height = patch.heights[patch.square.index_of(point)]
  @mesh.vertices.push(Vertex { x: point.x, y: point.y, height })
  u32(@mesh.vertices.size - 1)
}
