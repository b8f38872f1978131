// How near to a zone any of a cluster's focuses can be.

part of focus

data Span { low: F64, high: F64 }

fn Span.length(self) -> F64 { @high - @low }
fn Span.middle(self) -> F64 { (@low + @high) / 2.0 }
spec fn Span.has(self, at: F64) -> Bool { @low <= at <= @high }
spec fn Span.contains(self, other: Span) -> Bool { @low <= other.low and other.high <= @high }
spec fn Span.is_within(self, limit: F64) -> Bool { -limit <= @low <= @high <= limit }

fn span_at(at: F64) -> Span { Span { low: at, high: at } }

fn span_from(start: Coordinate, end: Coordinate) -> Span {
  Span { low: F64(start), high: F64(end) }
}

fn Span.gap(self, other: Span) -> F64 {
  greater(greater(other.low - @high, @low - other.high), 0.0)
}

// Returns the end of the other span that a gap is measured to.
fn Span.nearer_end(self, other: Span) -> F64 {
  if other.low > @high { other.low } else { other.high }
}

// Returns the least span that contains each focus's own.
fn span_of(focuses: [Focus], own: pure fn(Focus) -> Span) -> Span {
  proved require not focuses.is_empty()
  proved require every focus in focuses {
    not own(focus).low.is_nan() and not own(focus).high.is_nan()
  }

  claim every focus in focuses { result.contains(own(focus)) }
  claim any focus in focuses { own(focus).low == result.low }
  claim any focus in focuses { own(focus).high == result.high }

  var span = own(focuses[0])
  for focus in focuses {
    Span { low, high } = own(focus)
    span = Span { low: lesser(span.low, low), high: greater(span.high, high) }
  }

  span
}

// The least upright box around some focuses.
data Extent { xs: Span, ys: Span }

inline fn Extent.new(focuses: [Focus]) -> Extent {
  proved require not focuses.is_empty() and every focus in focuses { focus.is_drawn_in() }

  Extent {
    xs: span_of(focuses, focus => span_at(focus.x)),
    ys: span_of(focuses, focus => span_at(focus.y)),
  }
}

// Says whether its longer side runs along x.
fn Extent.is_wide(self) -> Bool { @xs.length() >= @ys.length() }

// An upright box and a slanted one around some focuses, and their widest radius.
type Bounds { xs: Span, ys: Span, slant: Slant, radius: F64 }
  claim @xs.is_within(horizon) and @ys.is_within(horizon) and @radius >= 0.0

spec fn Bounds.hold(self, focus: Focus) -> Bool {
  @xs.has(focus.x)
    and @ys.has(focus.y)
    and @slant.has(focus.x, focus.y)
    and 0.0 <= focus.radius <= @radius
}

fn Bounds.new(focuses: [Focus]) -> Bounds {
  proved require not focuses.is_empty() and every focus in focuses { focus.is_drawn_in() }
  claim every focus in focuses { result.hold(focus) }

  extent = Extent(focuses)
  slant = Slant(focuses, slope_of(focuses, extent.is_wide()))
  radius = span_of(focuses, focus => span_at(focus.radius)).high
  Bounds { xs: extent.xs, ys: extent.ys, slant, radius }
}

// This never rounds to more than it does for any focus within the bounds.
fn Bounds.distance_to(self, zone: Zone) -> F64 { @squared_distance_to(zone).sqrt() * margin }

fn Bounds.squared_distance_to(self, zone: Zone) -> F64 {
  claim result >= 0.0

  (xs, ys) = (span_from(zone.west, zone.east), span_from(zone.south, zone.north))
  (dx, dy) = (@xs.gap(xs), @ys.gap(ys))
  upright = dx * dx + dy * dy
  if dx == 0.0 or dy == 0.0 or upright < 1.0 { return upright }

  // The same corner of the zone is the nearest to all of the focuses.
  greater(@slant.squared_distance_to(@xs.nearer_end(xs), @ys.nearer_end(ys)), upright)
}

// A box whose axes are turned by a slope. An upright box around a line of focuses has empty corners
// that are nearer than the line is, so from far off it can't tell one stretch from the next.
type Slant { slope: F64, scale: F64, us: Span, vs: Span }
  claim -1.0 <= @slope <= 1.0 and identical(@scale, scale_for(@slope))

// One coordinate on the turned axes. For the other, swap x and y and negate the slope.
fn turned(x: F64, y: F64, slope: F64) -> F64 { x + slope * y }

// Turning also enlarges a squared distance. This undoes that, and a little more for rounding.
fn scale_for(slope: F64) -> F64 { 0.9999999999999 / (1.0 + slope * slope) }

// Returns a span that has the exact turned coordinate, however that rounds.
fn turned_span(x: F64, y: F64, slope: F64) -> Span {
  slack = (x.abs() + y.abs() + 1.0) * 1.0e-14
  Span { low: turned(x, y, slope) - slack, high: turned(x, y, slope) + slack }
}

spec fn Slant.has(self, x: F64, y: F64) -> Bool {
  @us.contains(turned_span(x, y, @slope)) and @vs.contains(turned_span(y, x, -@slope))
}

fn Slant.new(focuses: [Focus], slope: F64) -> Slant {
  proved require not focuses.is_empty() and every focus in focuses { focus.is_drawn_in() }
  proved require -1.0 <= slope <= 1.0
  claim every focus in focuses { result.has(focus.x, focus.y) }

  us = span_of(focuses, focus => turned_span(focus.x, focus.y, slope))
  vs = span_of(focuses, focus => turned_span(focus.y, focus.x, -slope))
  Slant { slope, scale: scale_for(slope), us, vs }
}

fn Slant.squared_distance_to(self, x: F64, y: F64) -> F64 {
  (u, v) = (@us.gap(turned_span(x, y, @slope)), @vs.gap(turned_span(y, x, -@slope)))
  (u * u + v * v) * @scale
}

// Lines up one axis with the focuses at the two ends. A bad slope only costs time.
fn slope_of(focuses: [Focus], is_wide: Bool) -> F64 {
  claim -1.0 <= result <= 1.0

  first = focuses.min_by(focus => focus.place(is_wide)) else return 0.0
  last = focuses.max_by(focus => focus.place(is_wide)) else return 0.0
  (run, rise) = (last.x - first.x, last.y - first.y)
  slope = if is_wide { rise / run } else { -run / rise }

  // It's NaN if the focuses are all at one place.
  if -1.0 <= slope <= 1.0 { slope } else { 0.0 }
}
