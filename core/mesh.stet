// Extracts a mesh from measured tiles.

import ./layout { Point }
import ./needs { Patch }
import ./rank { Rank, rank_of }
import ./triangle { Triangle, halves_of }

// One of the caller's samples, in the coordinates of the whole terrain.
pub data Vertex { x: Int, y: Int, height: i32 }

pub type Mesh {
  // No two are at the same place, even on a border between tiles.
  pub readonly vertices: List<Vertex> = [],

  // Indexes into `vertices`. Each triangle starts at its right angle, and goes counterclockwise if
  // y points north.
  pub readonly triangles: List<[u32; 3]> = [],

  // No sample is farther than this from the mesh, measured vertically.
  pub readonly error: F64 = 0.0,
}

type Builder {
  mesh: Mesh = Mesh {},
  cutoff: Rank,
  on_borders: Map<Point, u32> = Map(),

  // For each depth, the vertices inside this tile that only one of their two triangles has reached.
  unpaired: List<List<u32>> = List.filled(most_splits, List<u32>()),
}

// Two splits halve a triangle's legs, and the widest tile has 2^15 cells.
const most_splits = 30

// Makes every split that comes before the cutoff.
pub fn extract(patches: [Patch], cutoff: Rank) -> Mesh {
  var builder = Builder { cutoff }
  for patch in patches {
    for root in halves_of(patch.square) {
      apex = builder.border_vertex(patch, root.apex)
      first = builder.border_vertex(patch, root.first())
      second = builder.border_vertex(patch, root.second())
      builder.add(patch, root, [apex, first, second], 0)
    }
  }

  take builder.mesh
}

fn Builder.add(edit self, patch: Patch, triangle: Triangle, corners: [u32; 3], depth: Size) {
  if not triangle.can_split() {
    @mesh.triangles.push(corners)
    return
  }

  rank = rank_of(patch, triangle)
  if not rank.is_before(@cutoff) {
    @mesh.triangles.push(corners)
    @mesh.error = max(@mesh.error, rank.need)
    return
  }

  point = rank.middle
  middle = if patch.square.is_on_border(point) {
    @border_vertex(patch, point)
  } else {
    @inner_vertex(patch, point, depth)
  }

  // This order follows a Sierpinski curve, which inner_vertex relies on.
  [apex, first, second] = corners
  if triangle.heading.is_diagonal() {
    @add(patch, triangle.second_half(), [middle, second, apex], depth + 1)
    @add(patch, triangle.first_half(), [middle, apex, first], depth + 1)
  } else {
    @add(patch, triangle.first_half(), [middle, apex, first], depth + 1)
    @add(patch, triangle.second_half(), [middle, second, apex], depth + 1)
  }
}

// Two triangles ask for each inner vertex. The curve that visits them never crosses itself, and has
// all the hypotenuses of one depth on the same side, so those pairs nest like brackets. A stack can
// therefore match them, with no table the size of the tile.
fn Builder.inner_vertex(edit self, patch: Patch, point: Point, depth: Size) -> u32 {
  if @unpaired[depth].last() is some(top) {
    vertex = @mesh.vertices[top]
    if vertex.x == point.x and vertex.y == point.y {
      _ = @unpaired[depth].pop()
      return top
    }
  }

  index = @new_vertex(patch, point)
  @unpaired[depth].push(index)
  index
}

fn Builder.border_vertex(edit self, patch: Patch, point: Point) -> u32 {
  if @on_borders.get(point) is some(index) { return index }
  index = @new_vertex(patch, point)
  @on_borders[point] = index
  index
}

fn Builder.new_vertex(edit self, patch: Patch, point: Point) -> u32 {
  height = patch.heights[patch.square.index_of(point)]
  @mesh.vertices.push(Vertex { x: point.x, y: point.y, height })
  u32(@mesh.vertices.size - 1)
}
