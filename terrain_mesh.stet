// Approximates tiles of heights with nested right triangles: big ones on flat ground, small ones on
// rough ground, and no cracks within or between tiles.

pub module

import ./core/tiles

pub type Tile = tiles.Tile
pub type TileError = tiles.TileError
