// Why no focus leaves more of a need than its cluster's bounds do, however they round.

part of focus

// The same as `ease`, for proofs that needn't look at its arithmetic.
spec fn Focus.eased(self, need: F64, zone: Zone) -> F64 {
  opaque

  require @is_near(), 0.0 < need <= F64.max_value()
  claim 0.0 < result <= need

  @ease(need, zone)
}

proof fn Bounds.limit_a_focus(self, focus: Focus, need: F64, zone: Zone) {
  require @hold(focus), 0.0 < need <= F64.max_value()
  claim focus.eased(need, zone) <= ease_at(need, @distance_to(zone), @radius)

  distance = distance_to(zone, focus.x, focus.y)
  @are_no_farther(focus, zone)
  a_wider_radius_eases_less(need, distance, focus.radius, @radius)
  nearer_is_needed_more(need, distance, need, @distance_to(zone), @radius)
}

proof fn Bounds.are_no_farther(self, focus: Focus, zone: Zone) {
  require @hold(focus)
  claim @distance_to(zone) <= distance_to(zone, focus.x, focus.y)

  @xs.is_no_farther(focus.x, zone.west, zone.east)
  @ys.is_no_farther(focus.y, zone.south, zone.north)
  shorter_sides_give_less(
    @xs.gap(F64(zone.west), F64(zone.east)),
    @ys.gap(F64(zone.south), F64(zone.north)),
    gap(focus.x, zone.west, zone.east),
    gap(focus.y, zone.south, zone.north),
  )
}

proof fn Span.is_no_farther(self, at: F64, start: Coordinate, end: Coordinate) {
  require @is_within(horizon), @has(at)
  claim 0.0 <= @gap(F64(start), F64(end)) <= gap(at, start, end) <= 2.0 * horizon

  prove F64(start) - @high <= F64(start) - at
  prove @low - F64(end) <= at - F64(end)
}
