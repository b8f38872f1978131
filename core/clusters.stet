// Groups the focuses by place, so that easing a need only has to try a few of them.

part of focus

// The focuses in a tree have been drawn in.
type Tree = leaf(List<Focus>) | fork(Cluster, Cluster)

type Cluster { bounds: Bounds, tree: Tree }
  claim not @tree.focuses().is_empty() and every focus in @tree.focuses() { @bounds.hold(focus) }

spec fn Tree.focuses(self) -> [Focus] {
  match self {
    :leaf(focuses) => focuses
    :fork(first, second) => first.tree.focuses() + second.tree.focuses()
  }
}

// With so few focuses, it's quickest to try them all.
const leaf_size = 32

// Halving the ground separates a distant focus from the rest at once, before it can stretch their
// bounds. After this many levels it's the list that's halved, to keep the tree shallow.
const uneven_levels = 24

fn tree_of(take focuses: List<Focus>, uneven_left: Size = uneven_levels) -> Tree {
  decreases focuses.size
  proved require every focus in focuses { focus.is_drawn_in() }
  claim is_permutation(result.focuses(), old focuses)
  claim terminates

  if focuses.size <= leaf_size { return :leaf(focuses) }

  rest = divide(edit focuses, uneven_left > 0)
  left = max(uneven_left - 1, 0)

  // allow(deep-input): after the uneven levels, each one halves the list.
  first = Cluster { bounds: Bounds(focuses), tree: tree_of(focuses, left) }
  second = Cluster { bounds: Bounds(rest), tree: tree_of(rest, left) }
  :fork(first, second)
}

// Cuts across the longer side of the box around the focuses, and removes those beyond the cut.
fn divide(edit focuses: List<Focus>, may_be_uneven: Bool) -> List<Focus> {
  proved require focuses.size >= 2 and every focus in focuses { focus.is_drawn_in() }
  claim not focuses.is_empty()
    and not result.is_empty()
    and focuses.size + result.size == old focuses.size
  claim is_permutation(focuses + result, old focuses)
  claim every focus in focuses { focus.is_drawn_in() }
  claim every focus in result { focus.is_drawn_in() }

  extent = Extent(focuses)
  is_wide = extent.is_wide()
  middle = if is_wide { extent.xs.middle() } else { extent.ys.middle() }
  beyond = focuses.filter(focus => focus.place(is_wide) > middle)
  if may_be_uneven and 0 < beyond.size < focuses.size {
    focuses.retain(focus => not (focus.place(is_wide) > middle))
    return beyond
  }

  focuses.sort_with((a, b) => a.place(is_wide) < b.place(is_wide))
  focuses.split_off(focuses.size / 2)
}

fn Focus.place(self, is_by_x: Bool) -> F64 {
  if is_by_x { @x } else { @y }
}

// Returns the most that any focus leaves of a need, or `least` if that's more. It skips only the
// clusters that can't change the answer, so the shape of the tree affects nothing but the time.
fn Tree.ease(self, need: F64, zone: Zone, least: F64) -> F64 {
  proved require 0.0 < need <= F64.max_value() and 0.0 <= least <= need
  proved require every focus in @focuses() { focus.is_drawn_in() }
  claim is_most(result, least, @focuses(), need, zone)
  claim terminates

  match self {
    :leaf(focuses) => ease_by_each(focuses, need, zone, least)
    :fork(first, second) => {
      // The likelier cluster goes first, as it may rule out the other.
      (first_limit, second_limit) = (first.limit(need, zone), second.limit(need, zone))
      var most = least
      if first_limit >= second_limit {
        if first_limit > most { most = first.tree.ease(need, zone, most) }
        if second_limit > most { most = second.tree.ease(need, zone, most) }
      } else {
        if second_limit > most { most = second.tree.ease(need, zone, most) }
        if first_limit > most { most = first.tree.ease(need, zone, most) }
      }

      most
    }
  }
}

inline fn ease_by_each(focuses: [Focus], need: F64, zone: Zone, least: F64) -> F64 {
  proved require 0.0 < need <= F64.max_value() and 0.0 <= least <= need
  proved require every focus in focuses { focus.is_drawn_in() }
  claim is_most(result, least, focuses, need, zone)

  var most = least
  for at, focus in focuses {
    invariant is_most(most, least, focuses[..at], need, zone)

    // With `greater`, this loop would be vectorized, which is slower for so few.
    most = max(most, focus.ease(need, zone))
  }

  most
}

spec fn is_most(most: F64, least: F64, focuses: [Focus], need: F64, zone: Zone) -> Bool {
  require 0.0 < need <= F64.max_value(), every focus in focuses { focus.is_drawn_in() }

  least <= most <= need
    and (every focus in focuses { focus.eased_as_it_is(need, zone) <= most })
    and (most == least or any focus in focuses { focus.eased_as_it_is(need, zone) == most })
}

// No focus in the cluster leaves more of the need than this.
fn Cluster.limit(self, need: F64, zone: Zone) -> F64 {
  proved require 0.0 < need <= F64.max_value()
  claim 0.0 < result <= need
    and every focus in @tree.focuses() { focus.eased_as_it_is(need, zone) <= result }

  // Any one of the focuses shows that the distance is in range.
  proof @bounds.are_no_farther(@tree.focuses()[0], zone)
  limit = ease_at(need, @bounds.distance_to(zone), @bounds.radius)
  prove every focus in @tree.focuses() { focus.eased_as_it_is(need, zone) <= limit } by {
    @bounds.limit_a_focus(focus, need, zone)
  }

  limit
}
