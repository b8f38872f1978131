// How near to a zone any of a cluster's focuses can be.

part of focus

data Span { low: F64, high: F64 }

fn Span.length(self) -> F64 { @high - @low }
fn Span.middle(self) -> F64 { (@low + @high) / 2.0 }
spec fn Span.has(self, at: F64) -> Bool { @low <= at <= @high }
spec fn Span.is_within(self, limit: F64) -> Bool { -limit <= @low <= @high <= limit }

fn Span.gap(self, low: F64, high: F64) -> F64 { greater(greater(low - @high, @low - high), 0.0) }

fn span_of(focuses: [Focus], measure: pure fn(Focus) -> F64) -> Span {
  proved require not focuses.is_empty() and every focus in focuses { not measure(focus).is_nan() }
  claim every focus in focuses { result.has(measure(focus)) }
  claim any focus in focuses { measure(focus) == result.low }
  claim any focus in focuses { measure(focus) == result.high }

  var low = measure(focuses[0]), high = low
  for at, focus in focuses {
    invariant every i in 0..at { low <= measure(focuses[i]) <= high }
    invariant any each in focuses { measure(each) == low }
    invariant any each in focuses { measure(each) == high }

    (low, high) = (lesser(low, measure(focus)), greater(high, measure(focus)))
  }

  Span { low, high }
}

// A box around some focuses, and their widest radius.
type Bounds { xs: Span, ys: Span, radius: F64 }
  claim @xs.is_within(horizon) and @ys.is_within(horizon) and @radius >= 0.0

spec fn Bounds.hold(self, focus: Focus) -> Bool {
  @xs.has(focus.x) and @ys.has(focus.y) and 0.0 <= focus.radius <= @radius
}

fn Bounds.new(focuses: [Focus]) -> Bounds {
  proved require not focuses.is_empty() and every focus in focuses { focus.is_near() }
  claim every focus in focuses { result.hold(focus) }

  (xs, ys) = (span_of(focuses, focus => focus.x), span_of(focuses, focus => focus.y))
  Bounds { xs, ys, radius: span_of(focuses, focus => focus.radius).high }
}

// This takes the same steps as for one focus, so it can't round to more than any of theirs.
fn Bounds.distance_to(self, zone: Zone) -> F64 {
  claim 0.0 <= result <= 1.0e30

  across = @xs.gap(F64(zone.west), F64(zone.east))
  along = @ys.gap(F64(zone.south), F64(zone.north))
  (across * across + along * along).sqrt() * margin
}
