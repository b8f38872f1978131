// Why easing keeps the order of needs however it rounds, and never eases one by too much.

part of focus

// What a focus as the caller gave it leaves of a need, once it has been drawn in.
spec fn Focus.eased_after_drawing_in(self, need: F64, zone: Zone) -> F64 {
  opaque

  require @is_valid(), 0.0 < need <= F64.max_value()
  claim 0.0 < result <= need

  @drawn_in().ease(need, zone)
}

pub proof fn View.easing_keeps_the_order(self, less: F64, inner: Zone, more: F64, outer: Zone) {
  require 0.0 <= less <= more, outer.contains(inner)
  claim @eased(less, inner) <= @eased(more, outer)

  if less > 0.0 and more < F64.infinity() {
    prove every focus in @focuses {
      focus.eased_after_drawing_in(less, inner) <= focus.eased_after_drawing_in(more, outer)
    } by {
      a_focus_keeps_the_order(focus, less, inner, more, outer)
    }
  }
}

proof fn a_focus_keeps_the_order(focus: Focus, less: F64, inner: Zone, more: F64, outer: Zone) {
  require focus.is_valid(), 0.0 < less <= more <= F64.max_value(), outer.contains(inner)
  claim focus.eased_after_drawing_in(less, inner) <= focus.eased_after_drawing_in(more, outer)

  drawn = focus.drawn_in()
  a_larger_zone_is_nearer(inner, outer, drawn.x, drawn.y)
  nearer_is_needed_more(
    less,
    distance_to(inner, drawn.x, drawn.y),
    more,
    distance_to(outer, drawn.x, drawn.y),
    drawn.radius,
  )
}

proof fn a_larger_zone_is_nearer(inner: Zone, outer: Zone, x: F64, y: F64) {
  require outer.contains(inner), is_within_horizon(x, y)
  claim distance_to(outer, x, y) <= distance_to(inner, x, y)

  (a, b) = (gap(x, outer.west, outer.east), gap(y, outer.south, outer.north))
  (c, d) = (gap(x, inner.west, inner.east), gap(y, inner.south, inner.north))
  a_wider_stretch_is_nearer(x, outer.west, outer.east, inner.west, inner.east)
  a_wider_stretch_is_nearer(y, outer.south, outer.north, inner.south, inner.north)
  shorter_sides_give_less(a, b, c, d)
}

proof fn a_wider_stretch_is_nearer(
  at: F64,
  low: Coordinate,
  high: Coordinate,
  start: Coordinate,
  end: Coordinate,
) {
  require -horizon <= at <= horizon, low <= start, end <= high
  claim 0.0 <= gap(at, low, high) <= gap(at, start, end) <= 2.0 * horizon

  prove F64(low) - at <= F64(start) - at
  prove at - F64(high) <= at - F64(end)
}

proof fn shorter_sides_give_less(a: F64, b: F64, c: F64, d: F64) {
  require 0.0 <= a <= c <= 2.0 * horizon, 0.0 <= b <= d <= 2.0 * horizon
  claim (a * a + b * b).sqrt() * margin <= (c * c + d * d).sqrt() * margin

  a_smaller_root(a * a + b * b, c * c + d * d)
}

proof fn a_smaller_root(less: F64, more: F64) {
  require 0.0 <= less <= more
  claim less.sqrt() * margin <= more.sqrt() * margin
}

proof fn nearer_is_needed_more(less: F64, far: F64, more: F64, near: F64, radius: F64) {
  require 0.0 < less <= more <= F64.max_value(), 0.0 <= near <= far <= 1.0e30, radius >= 0.0
  claim ease_at(less, far, radius) <= ease_at(more, near, radius)

  if near > radius and near > 1.0 { prove less / far <= more / far <= more / near <= more / 1.0 }
}

pub proof fn View.a_wider_view_eases_less(self, wide: View, need: F64, zone: Zone) {
  require not @focuses.is_empty(), are_outdone_by(@focuses, wide.focuses), need >= 0.0
  claim @eased(need, zone) <= wide.eased(need, zone)

  if 0.0 < need < F64.infinity() {
    unfold @eased(need, zone)
    prove every focus in @focuses {
      every other in wide.focuses {
        if identical(other.x, focus.x)
            and identical(other.y, focus.y)
            and other.radius >= focus.radius {
          focus.eased_after_drawing_in(need, zone) <= other.eased_after_drawing_in(need, zone)
        }
      }
    } by {
      a_wider_focus_eases_less(focus, other, need, zone)
    }
  }
}

proof fn a_wider_focus_eases_less(narrow: Focus, wide: Focus, need: F64, zone: Zone) {
  require narrow.is_valid(), identical(wide.x, narrow.x), identical(wide.y, narrow.y)
  require wide.radius >= narrow.radius, 0.0 < need <= F64.max_value()
  claim narrow.eased_after_drawing_in(need, zone) <= wide.eased_after_drawing_in(need, zone)

  farthest = max(narrow.x.abs(), narrow.y.abs())
  if farthest > horizon {
    prove horizon / horizon <= farthest / horizon <= F64.max_value() / horizon
    prove narrow.radius / (farthest / horizon) <= wide.radius / (farthest / horizon)
  }

  (less, more) = (narrow.drawn_in(), wide.drawn_in())
  prove identical(less.x, more.x) and identical(less.y, more.y) and less.radius <= more.radius
  a_wider_radius_eases_less(need, distance_to(zone, less.x, less.y), less.radius, more.radius)
}

proof fn a_wider_radius_eases_less(need: F64, distance: F64, narrow: F64, wide: F64) {
  require 0.0 < need <= F64.max_value(), 0.0 <= distance <= 1.0e30, 0.0 <= narrow <= wide
  claim ease_at(need, distance, narrow) <= ease_at(need, distance, wide)

  if distance > wide and distance > 1.0 {
    prove 0.0 <= need / distance <= need / 1.0
    prove need / distance * narrow <= need / distance * wide
  }
}

// A sample's error is at most its split's need, so the eased need bounds it by its looseness.
pub proof fn View.easing_keeps_to_the_looseness(
  self,
  focus: Focus,
  need: F64,
  zone: Zone,
  error: F64,
  x: Coordinate,
  y: Coordinate,
  limit: F64,
) {
  require any listed in @focuses { identical(listed, focus) }
  require focus.is_moderate(), zone.west <= x <= zone.east, zone.south <= y <= zone.north
  require error == 0.0 or 1.0e-5 <= error <= 1.0e16, error <= need, @eased(need, zone) <= limit
  claim error <= limit * focus.looseness_at(x, y)

  spot = Zone { west: x, east: x, south: y, north: y }
  looseness = focus.looseness_at(x, y)
  a_spot_is_eased_by_its_looseness(focus, x, y, if error > 0.0 { error } else { 1.0 })
  if error > 0.0 {
    @easing_keeps_the_order(error, spot, need, zone)
    a_smaller_product(focus.eased_after_drawing_in(error, spot), limit, looseness)
  }
}

proof fn a_spot_is_eased_by_its_looseness(focus: Focus, x: Coordinate, y: Coordinate, need: F64) {
  require focus.is_moderate(), 1.0e-5 <= need <= 1.0e16

  spec spot = Zone { west: x, east: x, south: y, north: y }
  claim 1.0 <= focus.looseness_at(x, y) <= F64.max_value()
  claim need <= focus.eased_after_drawing_in(need, spot) * focus.looseness_at(x, y)

  (dx, dy) = (gap(focus.x, x, x), gap(focus.y, y, y))
  prove dx == max(F64(x) - focus.x, focus.x - F64(x))
  prove dy == max(F64(y) - focus.y, focus.y - F64(y))
  distance = (dx * dx + dy * dy).sqrt()
  prove 0.0 <= distance <= 1.0e30
  prove focus.looseness_at(x, y) == max(1.0, distance / focus.radius)
  prove focus.eased_after_drawing_in(need, spot) == ease_at(need, distance * margin, focus.radius)
  the_margin_outweighs_rounding(need, distance, focus.radius)
}

proof fn the_margin_outweighs_rounding(need: F64, distance: F64, radius: F64) {
  require 1.0e-5 <= need <= 1.0e16, 0.0 <= distance <= 1.0e30, radius >= 1.0e-20

  spec looseness = max(1.0, distance / radius)
  claim looseness <= F64.max_value()
    and need <= ease_at(need, distance * margin, radius) * looseness

  prove 0.0 <= distance / radius <= distance / 1.0e-20 <= 1.0e51
  prove 1.0 <= looseness <= 1.0e51
  prove need * 1.0 <= need * looseness
  if distance * margin > radius and distance * margin > 1.0 {
    prove 1.0 <= distance and radius <= 1.0e30
    eased = need / (distance * margin) * radius
    prove need <= eased * (distance / radius)
    prove eased * (distance / radius) <= eased * looseness
    a_smaller_product(eased, eased + least_need, looseness)
  }
}

proof fn a_smaller_product(less: F64, more: F64, factor: F64) {
  require 0.0 <= less <= more, 1.0 <= factor <= F64.max_value()
  claim 0.0 <= less * factor <= more * factor
}
