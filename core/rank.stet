// One order for all of a terrain's splits. A mesh makes the splits that come before some cutoff.

import ./focus { View, Zone }
import ./grid
import ./layout { Point }
import ./patch { Patch }
import ./triangle { Triangle }

// Greater needs come first. Ties go to the larger triangle, so a split comes after all that it
// waits for. Two triangles have the same rank only if they share a hypotenuse, so they're split
// together. With focuses, the need is the eased one.
pub data Rank { need: F64, double_area: Int, middle: Point }

pub fn Rank.is_before(self, other: Rank) -> Bool {
  if @need != other.need { return @need > other.need }
  if @double_area != other.double_area { return @double_area > other.double_area }
  if @middle.y != other.middle.y { return @middle.y < other.middle.y }
  @middle.x < other.middle.x
}

pub spec fn Rank.is_no_later_than(self, other: Rank) -> Bool {
  @need >= other.need and not other.is_before(self)
}

// The ground that decides how much a split's need is eased. It has the triangle, and the zones of
// the splits of its halves, and it's within 1.5 hypotenuses of the middle.
pub fn zone_of(split: Triangle) -> Zone {
  require split.can_split()
  proved require split.is_bounded()

  Point { x, y } = split.middle()
  spread = split.reach() * if split.heading.is_diagonal() { 2 } else { 3 }
  Zone { west: x - spread, east: x + spread, south: y - spread, north: y + spread }
}

pub spec fn rank_for(split: Triangle, need: F64, view: View) -> Rank {
  require split.is_bounded(), split.can_split(), need >= 0.0

  Rank {
    need: view.eased(need, zone_of(split)),
    double_area: split.double_area(),
    middle: split.middle(),
  }
}

pub spec fn need_of(patch: Patch, split: Triangle) -> F64 {
  require split.is_split_in(patch.square)

  patch.need(split.middle().x, split.middle().y)
}

pub spec fn rank_in(patch: Patch, triangle: Triangle, view: View) -> Rank {
  require triangle.is_split_in(patch.square)

  rank_for(triangle, need_of(patch, triangle), view)
}

// Says that a mesh with this cutoff splits the triangle, if it gets that far.
pub spec fn is_cut(patch: Patch, triangle: Triangle, view: View, cutoff: Rank) -> Bool {
  triangle.is_split_in(patch.square) and rank_in(patch, triangle, view).is_before(cutoff)
}

// Says that the split at this point comes before the cutoff, whichever triangle it's asked of.
pub spec fn is_due(need: F64, point: Point, view: View, cutoff: Rank) -> Bool {
  need >= 0.0 and every split: Triangle {
    if split.is_bounded() and split.is_nested() and split.can_split() and split.middle() == point {
      rank_for(split, need, view).is_before(cutoff)
    }
  }
}

pub proof fn a_cut_is_due(patch: Patch, cut: Triangle, view: View, cutoff: Rank) {
  require is_cut(patch, cut, view, cutoff)
  claim is_due(need_of(patch, cut), cut.middle(), view, cutoff)

  prove every split: Triangle {
    if split.is_bounded()
        and split.is_nested()
        and split.can_split()
        and split.middle() == cut.middle() {
      split.double_area() == cut.double_area() and zone_of(split) == zone_of(cut)
    }
  } by {
    triangle.where_a_middle_is(cut)
    triangle.where_a_middle_is(split)
    grid.a_point_has_one_reach(cut.middle().x, cut.middle().y, cut.reach(), split.reach())
  }
}

// A split's halves come after it, so they're only cut if it is.
pub proof fn halves_wait_for_their_parent(
  patch: Patch,
  triangle: Triangle,
  view: View,
  cutoff: Rank,
) {
  require patch.is_measured(), triangle.is_split_in(patch.square)
  claim if not is_cut(patch, triangle, view, cutoff) {
    not is_cut(patch, triangle.first_half(), view, cutoff)
      and not is_cut(patch, triangle.second_half(), view, cutoff)
  }

  claim every half in [triangle.first_half(), triangle.second_half()] {
    half.is_part_of(patch.square)
      and (not half.can_split()
        or (need_of(patch, half) <= need_of(patch, triangle)
          and rank_in(patch, half, view).need <= rank_in(patch, triangle, view).need))
  }

  triangle.splits_within(patch.square)
  triangle.a_split_halves_the_area()
  if triangle.first_half().can_split() {
    a_half_is_needed_no_more(patch, triangle, triangle.first_half(), view)
    a_half_is_needed_no_more(patch, triangle, triangle.second_half(), view)
  }
}

proof fn a_half_is_needed_no_more(patch: Patch, triangle: Triangle, half: Triangle, view: View) {
  require patch.is_measured(), triangle.is_split_in(patch.square), half.is_split_in(patch.square)
  require half == triangle.first_half() or half == triangle.second_half()
  claim need_of(patch, half) <= need_of(patch, triangle)
  claim rank_in(patch, half, view).need <= rank_in(patch, triangle, view).need

  // The zones nest, so no focus is nearer to the half's than to its parent's.
  prove zone_of(triangle).contains(zone_of(half))

  view.easing_keeps_the_order(
    need_of(patch, half),
    zone_of(half),
    need_of(patch, triangle),
    zone_of(triangle),
  )
}

// This is inline so that an ordinary mesh pays nothing for focuses but one test.
pub inline fn rank_of(patch: Patch, triangle: Triangle, view: View) -> Rank {
  require triangle.can_split()
  proved require patch.has_needs() and triangle.is_part_of(patch.square)
  claim identical(result, rank_in(patch, triangle, view))

  middle = triangle.middle()
  var need = patch.need_at(middle)
  if not view.focuses.is_empty() { need = view.ease(need, zone_of(triangle)) }
  Rank { need, double_area: triangle.double_area(), middle }
}

// Returns the cutoff that comes after just the splits whose needs are over the tolerance.
pub fn cutoff_for(tolerance: F64) -> Rank {
  // Even an infinite tolerance mustn't skip the splits that every mesh needs.
  need = if tolerance > F64.max_value() { F64.max_value() } else { tolerance }

  // No triangle is this large, so the cutoff comes before every split that has the same need.
  Rank { need, double_area: Int.max_value(), middle: Point { x: 0, y: 0 } }
}
