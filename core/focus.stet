// Eases the need of a split by how far it is from the places that the caller cares about.

part bounds, clusters, proofs/bounds, proofs/focus

// A place to keep the detail near, such as a camera. All three numbers are in samples.
pub data Focus { x: F64, y: F64, radius: F64 }

// A bad focus is named by its position in the caller's list.
pub type FocusError = no_focuses | bad_focus(position: Size)

FocusError is Shown {
  fn text(self) -> Text {
    match self {
      :no_focuses => "there has to be at least one focus"
      :bad_focus(position) => {
        "focus {position} has to have a finite x and y, and a radius that's more than 0"
      }
    }
  }
}

pub fn Focus.is_valid(self) -> Bool {
  spec infinity = F64.infinity()
  claim result
    == (-infinity < @x < infinity and -infinity < @y < infinity and 0.0 < @radius <= infinity)

  @x.is_finite() and @y.is_finite() and @radius > 0.0
}

// The looseness that this focus gives a sample, written plainly. The code doesn't work it out.
pub spec fn Focus.looseness_at(self, x: Int, y: Int) -> F64 {
  opaque

  (dx, dy) = (max(F64(x) - @x, @x - F64(x)), max(F64(y) - @y, @y - F64(y)))
  max(1.0, (dx * dx + dy * dy).sqrt() / @radius)
}

// The prover can only follow rounding in numbers under 1e60.
pub spec fn Focus.is_moderate(self) -> Bool {
  -1.0e29 <= @x <= 1.0e29 and -1.0e29 <= @y <= 1.0e29 and @radius >= 1.0e-20
}

// The focuses of one mesh. An ordinary mesh has none, and eases nothing.
pub type View { pub readonly focuses: List<Focus>, tree: Tree }
  claim every focus in @focuses { focus.is_valid() }
  claim is_permutation(@tree.focuses(), @focuses.map(focus => focus.drawn_in()))

pub fn View.ordinary() -> View { View { focuses: [], tree: :leaf([]) } }

pub spec fn are_valid_focuses(focuses: [Focus]) -> Bool {
  not focuses.is_empty() and every focus in focuses { focus.is_valid() }
}

pub spec fn is_refusal_of(focuses: [Focus], refusal: FocusError) -> Bool {
  match refusal {
    :no_focuses => focuses.is_empty()
    :bad_focus(position) => {
      position < focuses.size
        and not focuses[position].is_valid()
        and every i in 0..position { focuses[i].is_valid() }
    }
  }
}

// Says that each of the first focuses is in the second list too, with a radius that's no smaller.
pub spec fn are_outdone_by(focuses: [Focus], others: [Focus]) -> Bool {
  every focus in focuses {
    any other in others {
      identical(other.x, focus.x) and identical(other.y, focus.y) and other.radius >= focus.radius
    }
  }
}

pub spec fn view_of(focuses: [Focus]) -> View {
  require are_valid_focuses(focuses)

  // The prover can't tell that a recursion returns, so this needs an answer for if it doesn't.
  drawn = focuses.map(focus => focus.drawn_in())
  View { focuses, tree: if tree_of(drawn) returns _ { tree_of(drawn) } else { :leaf(drawn) } }
}

pub fn View.new(focuses: [Focus]) -> View fails FocusError {
  claim succeeds == are_valid_focuses(focuses)
  claim if succeeds { identical(result, view_of(focuses)) }
  claim if fails FocusError(refusal) { is_refusal_of(focuses, refusal) }

  if focuses.is_empty() { fail :no_focuses }
  if focuses.find_where(focus => not focus.is_valid()) is some(position) {
    fail :bad_focus(position)
  }

  View { focuses, tree: tree_of(focuses.map(focus => focus.drawn_in())) }
}

// No zone reaches this far out, and a float holds each of these exactly.
pub type Coordinate = Int where -(1 << 48) <= it <= 1 << 48

// A rectangle of ground, with its edges.
pub data Zone { west: Coordinate, east: Coordinate, south: Coordinate, north: Coordinate }

pub spec fn Zone.contains(self, other: Zone) -> Bool {
  @west <= other.west and other.east <= @east and @south <= other.south and other.north <= @north
}

// The same as `ease`, for proofs that needn't look at its arithmetic.
pub spec fn View.eased(self, need: F64, zone: Zone) -> F64 {
  opaque

  require need >= 0.0
  claim 0.0 <= result <= need and (result == 0.0) == (need == 0.0)
  claim if @focuses.is_empty() or need == F64.infinity() { identical(result, need) }

  @ease(need, zone)
}

// Returns a need over the least looseness in a zone. A need of 0 stays 0, and no other becomes 0.
// One that's infinite, because every mesh has to have the split, stays infinite.
//
// Each step of the arithmetic keeps the order of its inputs, however it rounds. So a greater need
// in a zone that contains this one never comes out less, which is what rules out cracks. A distance
// from the zone's center, less a radius, wouldn't do that for a focus that's far away.
pub fn View.ease(self, need: F64, zone: Zone) -> F64 {
  proved require need >= 0.0
  claim if @focuses.is_empty() or need == 0.0 or need == F64.infinity() {
    identical(result, need)
  } else {
    0.0 < result <= need
      and (every focus in @focuses { focus.eased_after_drawing_in(need, zone) <= result })
      and any focus in @focuses { focus.eased_after_drawing_in(need, zone) == result }
  }

  if @focuses.is_empty() or need == 0.0 or need == F64.infinity() { return need }

  // A few cameras needn't pay for a call of the search.
  if @tree is :leaf(few) { return ease_by_each(few, need, zone, 0.0) }
  @tree.ease(need, zone, 0.0)
}

fn Focus.ease(self, need: F64, zone: Zone) -> F64 {
  proved require @is_drawn_in() and 0.0 < need <= F64.max_value()

  ease_at(need, distance_to(zone, @x, @y), @radius)
}

// From this far away, all tiles are at the same distance, to within a float's rounding.
const horizon = 1.0e29

// Returns a focus that gives the same looseness, and is near enough that no distance overflows.
fn Focus.drawn_in(self) -> Focus {
  proved require @is_valid()
  claim result.is_drawn_in()

  farthest = max(@x.abs(), @y.abs())
  if farthest <= horizon { return self }

  Focus {
    x: @x / farthest * horizon,
    y: @y / farthest * horizon,
    radius: @radius / (farthest / horizon),
  }
}

spec fn is_within_horizon(x: F64, y: F64) -> Bool {
  -horizon <= x <= horizon and -horizon <= y <= horizon
}

// Drawing a focus in can round its radius to 0, so it may no longer be valid.
spec fn Focus.is_drawn_in(self) -> Bool { is_within_horizon(@x, @y) and @radius >= 0.0 }

// These outweigh any rounding, so that a need is never eased by too much, and within a radius isn't
// eased at all. The second is the least float above 0.
const margin = 0.999999999999
const least_need = 5.0e-324

// Returns a little less than the distance from a point to the nearest part of a zone.
fn distance_to(zone: Zone, x: F64, y: F64) -> F64 {
  proved require is_within_horizon(x, y)
  claim 0.0 <= result <= 1.0e30

  (dx, dy) = (gap(x, zone.west, zone.east), gap(y, zone.south, zone.north))
  (dx * dx + dy * dy).sqrt() * margin
}

fn gap(at: F64, low: Coordinate, high: Coordinate) -> F64 {
  greater(greater(F64(low) - at, at - F64(high)), 0.0)
}

fn ease_at(need: F64, distance: F64, radius: F64) -> F64 {
  proved require 0.0 < need <= F64.max_value() and 0.0 <= distance <= 1.0e30 and radius >= 0.0
  claim 0.0 < result <= need

  // A focus within a cell of the zone counts as in it, so nothing is divided by a tiny distance.
  if distance <= radius or distance <= 1.0 { return need }

  // The looseness itself could overflow. The radius comes last, as only it can cause an underflow.
  lesser(need, need / distance * radius + least_need)
}

// These are quicker than `max` and `min`, which look out for NaN.
fn greater(a: F64, b: F64) -> F64 {
  if a > b { a } else { b }
}

fn lesser(a: F64, b: F64) -> F64 {
  if a < b { a } else { b }
}
