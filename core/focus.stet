// Eases the need of a split by how far it is from the places that the caller cares about.

import ./layout { Point }

// A place to keep the detail near, such as a camera. All three numbers are in samples.
pub data Focus { x: F64, y: F64, radius: F64 }

// A bad focus is named by its position in the caller's list.
pub type FocusError = no_focuses | bad_focus(position: Size)

FocusError is Shown {
  fn text(self) -> Text {
    match self {
      :no_focuses => "there has to be at least one focus"
      :bad_focus(position) => {
        "focus {position} has to have a finite x and y, and a radius that's more than 0"
      }
    }
  }
}

pub fn Focus.is_valid(self) -> Bool { @x.is_finite() and @y.is_finite() and @radius > 0.0 }

// The focuses of one mesh. An ordinary mesh has none, and eases nothing.
pub type View { pub readonly focuses: List<Focus> }
  claim every focus in @focuses { focus.is_valid() }

pub fn View.ordinary() -> View { View { focuses: [] } }

pub fn View.new(focuses: [Focus]) -> View fails FocusError {
  if focuses.is_empty() { fail :no_focuses }
  if focuses.find_where(focus => not focus.is_valid()) is some(position) {
    fail :bad_focus(position)
  }

  View { focuses }
}

// A rectangle of ground, with its edges.
pub data Zone { low: Point, high: Point }

// Returns a need over the least looseness in a zone. A need of 0 stays 0, and no other becomes 0.
// One that's infinite, because every mesh has to have the split, stays infinite.
//
// Each step of the arithmetic keeps the order of its inputs, however it rounds. So a greater need
// in a zone that contains this one never comes out less, which is what rules out cracks. A distance
// from the zone's center, less a radius, wouldn't do that for a focus that's far away.
pub fn View.ease(self, need: F64, zone: Zone) -> F64 {
  if @focuses.is_empty() or need == 0.0 or need == F64.infinity() { return need }

  var most = 0.0
  for focus in @focuses { most = max(most, focus.drawn_in().ease(need, zone)) }
  most
}

// From this far away, all tiles are at the same distance, to within a float's rounding.
const horizon = 1.0e29

// Returns a focus that gives the same looseness, and is near enough that no distance overflows.
fn Focus.drawn_in(self) -> Focus {
  farthest = max(@x.abs(), @y.abs())
  if farthest <= horizon { return self }

  Focus {
    x: @x / farthest * horizon,
    y: @y / farthest * horizon,
    radius: @radius / (farthest / horizon),
  }
}

// These outweigh any rounding, so that a need is never eased by too much, and within a radius isn't
// eased at all. The second is the least float above 0.
const margin = 1.000000000001
const least_need = 5.0e-324

fn Focus.ease(self, need: F64, zone: Zone) -> F64 {
  across = gap(@x, zone.low.x, zone.high.x)
  along = gap(@y, zone.low.y, zone.high.y)
  distance = (across * across + along * along).sqrt()

  // A focus this close counts as inside the zone, so that nothing is divided by a tiny distance.
  if distance <= 1.0 { return need }

  // The looseness itself could overflow. The radius comes last, as only it can cause an underflow.
  min(need, need * margin / distance * @radius + least_need)
}

fn gap(at: F64, low: Int, high: Int) -> F64 { max(0.0, max(F64(low) - at, at - F64(high))) }
