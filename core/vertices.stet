// Collects a mesh's vertices, so that triangles that meet at a place share one.

import ./layout { Point }
import ./patch { Patch }
import ./triangle { Depth, most_splits }

// One of the caller's samples, in the coordinates of the whole terrain.
pub data Vertex { x: Int, y: Int, height: i32 }

pub spec fn is_at(vertices: [Vertex], index: Int, x: Int, y: Int) -> Bool {
  0 <= index < vertices.size and vertices[index].x == x and vertices[index].y == y
}

// Vertices and triangles are counted in 32 bits.
pub const index_limit = 1 << 32

// The vertices so far, and what's needed to give each place just one.
pub type Vertices {
  pub readonly all: List<Vertex> = [],
  on_borders: Map<Point, u32> = Map(),

  // For each depth, the vertices inside this tile that only one of their two triangles has reached.
  unpaired: List<List<u32>> = List.filled(most_splits, List<u32>()),
}
  claim every point, index in @on_borders { is_at(@all, index, point.x, point.y) }
  claim @unpaired.size == most_splits
  claim every stack in @unpaired {
    every index in stack { index < @all.size }
  }

pub fn Vertices.new() -> Vertices { Vertices {} }

pub fn Vertices.into_list(take self) -> List<Vertex> { take @all }

// Says that the vertex with this index is at the point, and that no other has been added.
pub spec fn Vertices.has_found(
  self,
  before: Vertices,
  patch: Patch,
  point: Point,
  index: Int,
) -> Bool {
  is_at(@all, index, point.x, point.y)
    and (@all == before.all
      or (index == before.all.size
        and @all == before.all + [@all[index]]
        and @all[index].height == patch.square.height_in(patch.heights, point.x, point.y)))
}

// Two triangles ask for each inner vertex. The curve that visits them never crosses itself, and has
// all the hypotenuses of one depth on the same side, so those pairs nest like brackets. A stack can
// therefore match them, with no table the size of the tile.
pub fn Vertices.inside(edit self, patch: Patch, point: Point, depth: Depth) -> u32 {
  proved require depth < most_splits
  proved require patch.square.holds(point.x, point.y) and @all.size < index_limit
  claim @has_found(old self, patch, point, result)

  if @unpaired[depth].last() is some(top) {
    vertex = @all[top]
    if vertex.x == point.x and vertex.y == point.y {
      _ = @unpaired[depth].pop()
      return top
    }
  }

  index = @add(patch, point)
  @unpaired[depth].push(index)
  index
}

pub fn Vertices.on_border(edit self, patch: Patch, point: Point) -> u32 {
  proved require patch.square.holds(point.x, point.y) and @all.size < index_limit
  claim @has_found(old self, patch, point, result)

  if @on_borders.get(point) is some(index) { return index }
  index = @add(patch, point)
  @on_borders[point] = index
  index
}

fn Vertices.add(edit self, patch: Patch, point: Point) -> u32 {
  proved require patch.square.holds(point.x, point.y) and @all.size < index_limit

  height = patch.heights[patch.square.index_of(point)]
  @all.push(Vertex { x: point.x, y: point.y, height })
  u32(@all.size - 1)
}
