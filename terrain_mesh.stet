// Approximates tiles of heights with nested right triangles: big ones on flat ground, small ones on
// rough ground, and no cracks within or between tiles.

pub module

import ./core/layout { Layout, max_samples }
import ./core/mesh
import ./core/needs { Patch, measure }
import ./core/tiles

pub type Tile = tiles.Tile
pub type TileError = tiles.TileError
pub type Mesh = mesh.Mesh
pub type Vertex = mesh.Vertex

// A tolerance was negative, or not a number.
pub data BadTolerance { tolerance: F64 }

BadTolerance is Shown {
  fn text(self) -> Text { "a tolerance has to be 0 or more, and not {@tolerance}" }
}

// Tiles that have been measured together, from which any number of meshes can be extracted.
pub type Terrain { patches: List<Patch> }

// Measures the tiles. They may be in any order, differ in width and leave gaps, but they can't
// overlap, and where they touch, their heights have to agree.
pub fn Terrain.new(take all_tiles: List<Tile>) -> Terrain fails TileError {
  layout = tiles.arrange(all_tiles, max_samples)
  Terrain { patches: measure(all_tiles, layout) }
}

// Extracts a mesh whose error is at most the tolerance, which is in the same unit as the heights.
pub fn Terrain.mesh_within(self, tolerance: F64) -> Mesh fails BadTolerance {
  if tolerance.is_nan() or tolerance < 0.0 { fail BadTolerance { tolerance } }

  // Even an infinite tolerance mustn't skip the splits that every mesh needs.
  mesh.extract(@patches, min(tolerance, F64.max_value()))
}
