// How many triangles a tolerance gives. This is only for proofs, and is never run.

import ./patch { Patch }
import ./triangle { Heading }

// The number of pieces that the triangle with its apex at (x, y) ends up in.
pub spec fn pieces(
  patch: Patch,
  x: Int,
  y: Int,
  heading: Heading,
  size: Int,
  tolerance: F64,
) -> Int {
  decreases 2 * max(size, 0) + if heading.is_diagonal() { 1 } else { 0 }

  if size < 1 or (not heading.is_diagonal() and size % 2 != 0) { return 1 }
  reach = if heading.is_diagonal() { size } else { size / 2 }
  middle_x = x + reach * heading.turned(1).x
  middle_y = y + reach * heading.turned(1).y
  at = (middle_y - patch.square.y) * (patch.square.cells + 1) + (middle_x - patch.square.x)
  if not (0 <= at < patch.needs.size and patch.needs[at] > tolerance) { return 1 }

  pieces(patch, middle_x, middle_y, heading.turned(5), reach, tolerance)
    + pieces(patch, middle_x, middle_y, heading.turned(3), reach, tolerance)
}

pub spec fn pieces_of_tile(patch: Patch, tolerance: F64) -> Int {
  (x, y, cells) = (patch.square.x, patch.square.y, patch.square.cells)
  if ((x ^ y) & cells) == 0 {
    pieces(patch, x + cells, y, :north, cells, tolerance)
      + pieces(patch, x, y + cells, :south, cells, tolerance)
  } else {
    pieces(patch, x, y, :east, cells, tolerance)
      + pieces(patch, x + cells, y + cells, :west, cells, tolerance)
  }
}

pub spec fn triangle_count(patches: [Patch], tolerance: F64) -> Int {
  patches.sum(patch => pieces_of_tile(patch, tolerance))
}

pub proof fn looser_gives_fewer_triangles(patches: [Patch], tight: F64, loose: F64) {
  require tight <= loose
  claim triangle_count(patches, loose) <= triangle_count(patches, tight)

  prove every patch in patches { pieces_of_tile(patch, loose) <= pieces_of_tile(patch, tight) } by {
    spec (x, y, cells) = (patch.square.x, patch.square.y, patch.square.cells)
    looser_gives_fewer_pieces(patch, x + cells, y, :north, cells, tight, loose)
    looser_gives_fewer_pieces(patch, x, y + cells, :south, cells, tight, loose)

    // The same, if the tile has the other diagonal.
    looser_gives_fewer_pieces(patch, x, y, :east, cells, tight, loose)
    looser_gives_fewer_pieces(patch, x + cells, y + cells, :west, cells, tight, loose)
  }
}

proof fn looser_gives_fewer_pieces(
  patch: Patch,
  x: Int,
  y: Int,
  heading: Heading,
  size: Int,
  tight: F64,
  loose: F64,
) {
  require tight <= loose
  decreases 2 * max(size, 0) + if heading.is_diagonal() { 1 } else { 0 }
  claim 1 <= pieces(patch, x, y, heading, size, loose) <= pieces(patch, x, y, heading, size, tight)

  if size >= 1 and (heading.is_diagonal() or size % 2 == 0) {
    reach = if heading.is_diagonal() { size } else { size / 2 }
    middle_x = x + reach * heading.turned(1).x
    middle_y = y + reach * heading.turned(1).y
    looser_gives_fewer_pieces(patch, middle_x, middle_y, heading.turned(5), reach, tight, loose)
    looser_gives_fewer_pieces(patch, middle_x, middle_y, heading.turned(3), reach, tight, loose)
  }
}
