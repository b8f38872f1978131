// Why no focus leaves more of a need than its cluster's bounds do, however they round.

part of focus

// What a focus that's already drawn in leaves of a need. It's the same as `ease`, for proofs that
// needn't look at its arithmetic.
spec fn Focus.eased_as_it_is(self, need: F64, zone: Zone) -> F64 {
  opaque

  require @is_drawn_in(), 0.0 < need <= F64.max_value()
  claim 0.0 < result <= need

  @ease(need, zone)
}

proof fn Bounds.limit_a_focus(self, focus: Focus, need: F64, zone: Zone) {
  require @hold(focus), 0.0 < need <= F64.max_value()
  claim focus.eased_as_it_is(need, zone) <= ease_at(need, @distance_to(zone), @radius)

  distance = distance_to(zone, focus.x, focus.y)
  @are_no_farther(focus, zone)
  a_wider_radius_eases_less(need, distance, focus.radius, @radius)
  nearer_is_needed_more(need, distance, need, @distance_to(zone), @radius)
}

proof fn Bounds.are_no_farther(self, focus: Focus, zone: Zone) {
  require @hold(focus)
  claim 0.0 <= @distance_to(zone) <= distance_to(zone, focus.x, focus.y)

  @are_no_farther_when_squared(focus, zone)
  a_smaller_root(@squared_distance_to(zone), focus.squared_distance_to(zone))
}

spec fn Focus.squared_distance_to(self, zone: Zone) -> F64 {
  (dx, dy) = (gap(@x, zone.west, zone.east), gap(@y, zone.south, zone.north))
  dx * dx + dy * dy
}

proof fn Bounds.are_no_farther_when_squared(self, focus: Focus, zone: Zone) {
  require @hold(focus)
  claim @squared_distance_to(zone) <= focus.squared_distance_to(zone)

  (xs, ys) = (span_from(zone.west, zone.east), span_from(zone.south, zone.north))
  (a, b) = (@xs.gap(xs), @ys.gap(ys))
  (c, d) = (gap(focus.x, zone.west, zone.east), gap(focus.y, zone.south, zone.north))
  @xs.is_no_farther(focus.x, zone.west, zone.east)
  @ys.is_no_farther(focus.y, zone.south, zone.north)
  smaller_squares(a, b, c, d)
  if a > 0.0 and b > 0.0 and a * a + b * b >= 1.0 {
    (x, y) = (@xs.nearer_end(xs), @ys.nearer_end(ys))
    smaller_squares(offset(focus.x, x).abs(), offset(focus.y, y).abs(), c, d)
    @slant.is_no_farther(focus, x, y)
  }
}

proof fn Span.is_no_farther(self, at: F64, start: Coordinate, end: Coordinate) {
  require @is_within(horizon), @has(at)

  spec other = span_from(start, end)
  claim 0.0 <= @gap(other) <= gap(at, start, end) <= 2.0 * horizon
  claim if @gap(other) > 0.0 { offset(at, @nearer_end(other)).abs() <= gap(at, start, end) }

  prove F64(start) - @high <= F64(start) - at
  prove @low - F64(end) <= at - F64(end)
}

// The same as `at - origin`, with its subtraction the way around that `gap` has it.
spec fn offset(at: F64, origin: F64) -> F64 {
  if at < origin { -(origin - at) } else { at - origin }
}

proof fn smaller_squares(a: F64, b: F64, c: F64, d: F64) {
  require 0.0 <= a <= c <= 5.0 * horizon, 0.0 <= b <= d <= 5.0 * horizon
  claim 0.0 <= a * a + b * b <= c * c + d * d
}

spec fn squared(a: F64, b: F64) -> F64 { a.abs() * a.abs() + b.abs() * b.abs() }

proof fn Slant.is_no_farther(self, focus: Focus, x: F64, y: F64) {
  require @has(focus.x, focus.y), is_within_horizon(focus.x, focus.y)
  require x.abs() <= 1.0e15, y.abs() <= 1.0e15
  claim @squared_distance_to(x, y) <= max(1.0, squared(offset(focus.x, x), offset(focus.y, y)))

  (dx, dy) = (offset(focus.x, x), offset(focus.y, y))
  (a, b) = (@us.gap(turned_span(x, y, @slope)), @vs.gap(turned_span(y, x, -@slope)))
  (c, d) = (turned(dx, dy, @slope), turned(dy, dx, -@slope))
  @us.is_no_farther_when_turned(focus.x, focus.y, x, y, @slope)
  @vs.is_no_farther_when_turned(focus.y, focus.x, y, x, -@slope)
  smaller_squares(a, b, c.abs(), d.abs())
  scaling_keeps_the_order(a * a + b * b, squared(c, d), @slope)
  turning_keeps_a_distance(dx, dy, @slope)
}

proof fn scaling_keeps_the_order(less: F64, more: F64, slope: F64) {
  require 0.0 <= less <= more, -1.0 <= slope <= 1.0
  claim less * scale_for(slope) <= more * scale_for(slope)

  prove 0.25 <= scale_for(slope) <= 1.0
}

proof fn Span.is_no_farther_when_turned(self, x: F64, y: F64, p: F64, q: F64, slope: F64) {
  require is_within_horizon(x, y), is_within_horizon(p, q), -1.0 <= slope <= 1.0
  require @contains(turned_span(x, y, slope))
  claim 0.0
    <= @gap(turned_span(p, q, slope))
    <= turned(offset(x, p), offset(y, q), slope).abs()
    <= 5.0 * horizon

  (own, other) = (turned_span(x, y, slope), turned_span(p, q, slope))
  the_slack_outweighs_rounding(x, y, p, q, slope)
  prove @low - other.high <= own.low - other.high
  prove other.low - @high <= other.low - own.high
}

proof fn the_slack_outweighs_rounding(x: F64, y: F64, p: F64, q: F64, slope: F64) {
  require is_within_horizon(x, y), is_within_horizon(p, q), -1.0 <= slope <= 1.0
  claim turned_span(x, y, slope).low - turned_span(p, q, slope).high
    <= turned(offset(x, p), offset(y, q), slope)
  claim turned_span(p, q, slope).low - turned_span(x, y, slope).high
    <= -turned(offset(x, p), offset(y, q), slope)
}

proof fn turning_keeps_a_distance(x: F64, y: F64, slope: F64) {
  require x.abs() <= 1.01e29, y.abs() <= 1.01e29, -1.0 <= slope <= 1.0
  claim squared(turned(x, y, slope), turned(y, x, -slope)) * scale_for(slope)
    <= max(1.0, squared(x, y))

  (u, v) = (turned(x, y, slope), turned(y, x, -slope))
  prove squared(u, v) == u * u + v * v
  prove squared(x, y) == x * x + y * y
  if x * x + y * y >= 1.0 {
    the_scale_outweighs_rounding(x, y, slope)
  } else {
    prove (u * u + v * v) * scale_for(slope) <= 1.0
  }
}

proof fn the_scale_outweighs_rounding(x: F64, y: F64, slope: F64) {
  require -1.01e29 <= x <= 1.01e29, -1.01e29 <= y <= 1.01e29, -1.0 <= slope <= 1.0
  require x * x + y * y >= 1.0

  spec u = turned(x, y, slope)
  spec v = turned(y, x, -slope)
  claim (u * u + v * v) * scale_for(slope) <= x * x + y * y
}
