// One order for all of a terrain's splits. A mesh makes the splits that come before some cutoff.

import ./layout { Point }
import ./patch { Patch }
import ./triangle { Triangle }

// Greater needs come first. Ties go to the larger triangle, so a split comes after all that it
// waits for. Two triangles have the same rank only if they share a hypotenuse, so they're split
// together.
pub data Rank { need: F64, double_area: Int, middle: Point }

pub fn Rank.is_before(self, other: Rank) -> Bool {
  if @need != other.need { return @need > other.need }
  if @double_area != other.double_area { return @double_area > other.double_area }
  if @middle.y != other.middle.y { return @middle.y < other.middle.y }
  @middle.x < other.middle.x
}

// No triangle is this large, so such a cutoff comes before every split that has the same need.
pub spec fn Rank.is_by_need_alone(self) -> Bool { @double_area == Int.max_value() }

pub fn rank_of(patch: Patch, triangle: Triangle) -> Rank {
  require triangle.can_split()

  middle = triangle.middle()
  Rank { need: patch.need_at(middle), double_area: triangle.double_area(), middle }
}

// Returns the cutoff that comes after just the splits whose needs are over the tolerance.
pub fn cutoff_for(tolerance: F64) -> Rank {
  // Even an infinite tolerance mustn't skip the splits that every mesh needs.
  need = if tolerance > F64.max_value() { F64.max_value() } else { tolerance }
  Rank { need, double_area: Int.max_value(), middle: Point { x: 0, y: 0 } }
}
