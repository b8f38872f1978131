// Finds how far down the order of splits a number of triangles will go.

import ./errors { Errors }
import ./focus { View }
import ./leaves { a_later_cutoff_leaves_less_error, errors_in_all, leaves, triangle_count }
import ./patch { Patch }
import ./rank { Rank, cutoff_for, halves_wait_for_their_parent, rank_of }
import ./select { is_selected, select }
import ./triangle { Triangle, halves_of, most_splits }

// The splits that are still in the running: a rank for each triangle that they cut, and the
// triangles whose halves haven't been looked at yet.
type Search { cutoff: Rank, ranks: List<Rank> = [], frontier: List<(Size, Triangle)> = [] }

// Returns the latest cutoff whose mesh fits the budget, or none if even the coarsest mesh doesn't.
//
// Each triangle that's cut in two adds one, so the cutoff is the first rank that there's no room
// for. If the budget runs out between two triangles that share a hypotenuse, then neither comes
// before that rank, and neither is cut.
//
// This goes down a level at a time, and drops the worst ranks whenever it has too many. No split
// comes before one that it waits for, so the search never looks under those, and its time depends
// on the budget and not on the number of samples.
pub fn cutoff_within(patches: [Patch], view: View, budget: Int) -> Rank? {
  proved require every patch in patches { patch.is_measured() }
  claim (result is none) == (budget < triangle_count(patches, view, cutoff_for(F64.infinity())))
  claim if result is some(cutoff) {
    is_in_range(cutoff)
      and triangle_count(patches, view, cutoff) <= budget
      and none_later_fits(patches, view, cutoff, budget)
  }

  if budget < 2 * patches.size { return none }
  room = budget - 2 * patches.size

  var search = Search { cutoff: cutoff_for(0.0) }
  for tile, patch in patches {
    invariant are_splits(search.frontier, patches, 1 << most_splits)
    invariant search.accounts_for(patches, patches[..tile], view)
      and identical(search.cutoff, cutoff_for(0.0))

    [first, second] = halves_of(patch.square)
    search.offer(patches, view, tile, first)
    search.offer(patches, view, tile, second)
  }

  for depth in 0..most_splits {
    invariant are_splits(search.frontier, patches, 1 << (most_splits - depth))
    invariant search.ranks.size <= room or not search.frontier.is_empty()

    // The cutoff only moves past ranks that there's no room for.
    invariant search.accounts_for(patches, patches, view)
      and none_later_fits(patches, view, search.cutoff, budget)

    search.keep_best(patches, view, room)
    search.go_down(patches, view, proof_only(1 << (most_splits - depth - 1)))
  }

  prove search.frontier.is_empty()

  if search.cutoff.need.is_finite() { search.cutoff } else { none }
}

// Says that the cutoff is after the splits that every mesh needs, and before those that none does.
pub spec fn is_in_range(cutoff: Rank) -> Bool {
  cutoff_for(F64.infinity()).is_no_later_than(cutoff) and cutoff.is_no_later_than(cutoff_for(0.0))
}

pub spec fn none_later_fits(patches: [Patch], view: View, cutoff: Rank, budget: Int) -> Bool {
  every later: Rank {
    if cutoff.is_before(later) and later.is_no_later_than(cutoff_for(0.0)) {
      triangle_count(patches, view, later) > budget
    }
  }
}

// Says that some cutoff that fits the budget leaves these errors, and that none leaves less of
// either.
pub spec fn is_least_error(patches: [Patch], view: View, budget: Int, errors: Errors) -> Bool {
  (any cutoff: Rank {
    fits(patches, view, cutoff, budget) and errors == errors_in_all(patches, view, cutoff)
  })
    and every cutoff: Rank {
      not fits(patches, view, cutoff, budget)
        or errors.is_at_most(errors_in_all(patches, view, cutoff))
    }
}

spec fn fits(patches: [Patch], view: View, cutoff: Rank, budget: Int) -> Bool {
  cutoff.is_no_later_than(cutoff_for(0.0)) and triangle_count(patches, view, cutoff) <= budget
}

pub proof fn the_latest_cutoff_is_best(patches: [Patch], view: View, cutoff: Rank, budget: Int) {
  require every patch in patches { patch.is_measured() }
  require is_in_range(cutoff),
    triangle_count(patches, view, cutoff) <= budget,
    none_later_fits(patches, view, cutoff, budget)
  claim is_least_error(patches, view, budget, errors_in_all(patches, view, cutoff))

  prove every other: Rank {
    if fits(patches, view, other, budget) {
      errors_in_all(patches, view, cutoff).is_at_most(errors_in_all(patches, view, other))
    }
  } by {
    a_later_cutoff_leaves_less_error(patches, view, other, cutoff)
  }
}

// Says that each triangle is a part of its tile that can be split, and is no larger than the limit.
spec fn are_splits(frontier: [(Size, Triangle)], patches: [Patch], double_area: Int) -> Bool {
  every item in frontier {
    item.0 < patches.size
      and item.1.is_split_in(patches[item.0].square)
      and item.1.double_area() <= double_area
  }
}

// The number of cuts that a cutoff makes in the two halves of a triangle.
spec fn cuts_below(patches: [Patch], item: (Size, Triangle), view: View, cutoff: Rank) -> Int {
  claim result >= 0

  (tile, triangle) = item
  if tile >= patches.size or not triangle.is_split_in(patches[tile].square) { return 0 }
  leaves(patches[tile], triangle.first_half(), view, cutoff).size
    + leaves(patches[tile], triangle.second_half(), view, cutoff).size
    - 2
}

spec fn cuts_below_all(
  patches: [Patch],
  frontier: [(Size, Triangle)],
  view: View,
  cutoff: Rank,
) -> Int {
  frontier.sum(item => cuts_below(patches, item, view, cutoff))
}

spec fn count_before(ranks: [Rank], cutoff: Rank) -> Int {
  ranks.count(rank => rank.is_before(cutoff))
}

spec fn Search.cuts(self, patches: [Patch], view: View, cutoff: Rank) -> Int {
  count_before(@ranks, cutoff) + cuts_below_all(patches, @frontier, view, cutoff)
}

spec fn Search.is_in_order(self) -> Bool {
  @cutoff.is_no_later_than(cutoff_for(0.0))
    and (@cutoff.double_area < Int.max_value() or identical(@cutoff, cutoff_for(0.0)))
    and every rank in @ranks {
      rank.is_no_later_than(@cutoff) and rank.double_area < Int.max_value()
    }
}

// Says that wherever the cutoff ends up, each cut in these tiles is either in the list of ranks or
// below the frontier.
spec fn Search.accounts_for(self, patches: [Patch], tiles: [Patch], view: View) -> Bool {
  @is_in_order() and every cutoff: Rank {
    if cutoff.is_no_later_than(@cutoff) {
      triangle_count(tiles, view, cutoff) == 2 * tiles.size + @cuts(patches, view, cutoff)
    }
  }
}

fn Search.go_down(edit self, patches: [Patch], view: View, half_area: ProofOnly<Int>) {
  proved require every patch in patches { patch.is_measured() }
  proved require are_splits(@frontier, patches, 2 * half_area)
    and @accounts_for(patches, patches, view)
  claim are_splits(@frontier, patches, half_area) and @accounts_for(patches, patches, view)
  claim @ranks.size == old @ranks.size + @frontier.size and identical(@cutoff, old @cutoff)

  level = replace(edit @frontier, [])
  for at, (tile, triangle) in level {
    invariant every cutoff: Rank {
      if cutoff.is_no_later_than(@cutoff) {
        count_before(old @ranks, cutoff) + cuts_below_all(patches, level[..at], view, cutoff)
          == @cuts(patches, view, cutoff)
      }
    }

    proof {
      triangle.splits_within(patches[tile].square)
      triangle.a_split_halves_the_area()
    }

    @offer(patches, view, tile, triangle.first_half())
    @offer(patches, view, tile, triangle.second_half())
  }
}

fn Search.offer(edit self, patches: [Patch], view: View, tile: Size, triangle: Triangle) {
  proved require tile < patches.size
    and patches[tile].is_measured()
    and triangle.is_part_of(patches[tile].square)
  claim identical(@cutoff, old @cutoff)
    and @ranks.size - old @ranks.size == @frontier.size - old @frontier.size
  claim if (old self).is_in_order() { @is_in_order() }
  claim @frontier == old @frontier
    or (triangle.can_split() and @frontier == old @frontier + [(tile, triangle)])
  claim every cutoff: Rank {
    if cutoff.is_no_later_than(@cutoff) {
      (old self).cuts(patches, view, cutoff)
          + leaves(patches[tile], triangle, view, cutoff).size
          - 1
        == @cuts(patches, view, cutoff)
    }
  }

  if not triangle.can_split() { return }
  rank = rank_of(patches[tile], triangle, view)
  if rank.is_before(@cutoff) {
    @ranks.push(rank)
    @frontier.push((tile, triangle))
  }

  prove every cutoff: Rank {
    leaves(patches[tile], triangle, view, cutoff).size
        == 1 + Int(rank.is_before(cutoff)) + cuts_below(patches, (tile, triangle), view, cutoff)
      and (rank.is_before(cutoff) or cuts_below(patches, (tile, triangle), view, cutoff) == 0)
  } by {
    halves_wait_for_their_parent(patches[tile], triangle, view, cutoff)
  }
}

fn Search.keep_best(edit self, patches: [Patch], view: View, room: Int) {
  spec budget = 2 * patches.size + room
  proved require room >= 0
    and @accounts_for(patches, patches, view)
    and none_later_fits(patches, view, @cutoff, budget)
  claim @ranks.size <= room and @frontier == old @frontier
  claim @accounts_for(patches, patches, view) and none_later_fits(patches, view, @cutoff, budget)

  if @ranks.size <= room { return }
  select(edit @ranks, room)
  prove every cutoff: Rank {
    if cutoff.is_no_later_than(@ranks[room]) {
      count_before(old @ranks, cutoff) == count_before(@ranks[..room], cutoff)
    } else {
      not @ranks[room].is_before(cutoff) or count_before(old @ranks, cutoff) > room
    }
  } by {
    counting_around_a_selection(old @ranks, @ranks, room, cutoff)
  }

  @cutoff = @ranks[room]
  @ranks.truncate(room)
}

proof fn counting_around_a_selection(ranks: [Rank], selected: [Rank], at: Int, cutoff: Rank) {
  require is_permutation(selected, ranks), is_selected(selected, at)
  claim if cutoff.is_no_later_than(selected[at]) {
    count_before(ranks, cutoff) == count_before(selected[..at], cutoff)
  }

  claim if selected[at].is_before(cutoff) { count_before(ranks, cutoff) > at }

  if selected[at].is_before(cutoff) { prove count_before(selected[..at + 1], cutoff) == at + 1 }
}
