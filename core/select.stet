// Finds the rank that a sort would put at one position, in linear time.
//
// The library's select_nth does the same, but doesn't claim where it puts anything, so nothing
// could be proved about a budget that used it.

import ./rank { Rank }

// Says that no rank from `at` on comes before one that's ahead of `at`.
spec fn is_split_at(ranks: [Rank], at: Int) -> Bool {
  every i in 0..min(at, ranks.size) {
    every j in max(at, 0)..ranks.size { ranks[i].is_no_later_than(ranks[j]) }
  }
}

pub spec fn is_selected(ranks: [Rank], at: Int) -> Bool {
  0 <= at < ranks.size
    and (every i in 0..at + 1 { ranks[i].is_no_later_than(ranks[at]) })
    and every i in at..ranks.size { ranks[at].is_no_later_than(ranks[i]) }
}

// Puts the right rank at `at`, with the earlier ones ahead of it and the later ones after it. If
// the pivots are so unlucky that it runs out of rounds, it sorts them all.
pub fn select(edit ranks: [Rank], at: Size, rounds: Size = 64) {
  proved require at < ranks.size and every rank in ranks { rank.need >= 0.0 }
  claim is_permutation(ranks, old ranks) and is_selected(ranks, at)

  var low = 0, high = ranks.size
  for _ in 0..rounds {
    invariant 0 <= low <= at < high <= ranks.size and is_permutation(ranks, old ranks)

    // The ranks outside low..high are already on the right side of it.
    invariant is_split_at(ranks, low) and is_split_at(ranks, high)

    pivot = partition(edit ranks, low, high, guess(ranks, low, high, at))
    if pivot == at { return }
    if pivot < at { low = pivot + 1 } else { high = pivot }
  }

  ranks.sort_with((a, b) => a.is_before(b))
}

spec fn is_rearranged(ranks: [Rank], before: [Rank], low: Int, high: Int) -> Bool {
  is_permutation(ranks, before)
    and (every rank in ranks { rank.need >= 0.0 })
    and is_split_at(ranks, low)
    and is_split_at(ranks, high)
}

// Moves the chosen rank to its place between low and high, and returns that place.
fn partition(edit ranks: [Rank], low: Size, high: Size, chosen: Size) -> Size {
  proved require low <= chosen < high <= ranks.size and every rank in ranks { rank.need >= 0.0 }
  proved require is_split_at(ranks, low) and is_split_at(ranks, high)
  claim low <= result < high and is_rearranged(ranks, old ranks, low, high)
  claim is_selected(ranks, result) and is_split_at(ranks, result) and is_split_at(ranks, result + 1)

  last = high - 1
  ranks.swap(chosen, last)
  pivot = ranks[last]

  var place = low
  for at in low..last {
    invariant low <= place <= at
      and identical(ranks[last], pivot)
      and is_rearranged(ranks, old ranks, low, high)
    invariant every i in low..place { ranks[i].is_before(pivot) }
    invariant every i in place..at { not ranks[i].is_before(pivot) }

    // Swapping every time is quicker than a branch that's taken half the time.
    is_earlier = ranks[at].is_before(pivot)
    ranks.swap(at, place)
    place += Int(is_earlier)
  }

  ranks.swap(place, last)
  place
}

const sample_size = 64

// Guesses from a sample which rank belongs at `at`. A bad guess only costs time.
fn guess(ranks: [Rank], low: Size, high: Size, at: Size) -> Size {
  proved require low <= at < high <= ranks.size
  claim low <= result < high

  gap = (high - low) / sample_size
  if gap < 8 { return (low + high) / 2 }

  // Aiming a little toward the middle tends to leave `at` in the smaller part.
  share = (at - low) / gap
  aim = if share < sample_size / 2 { share + 4 } else { min(share, sample_size) - 4 }
  var sample = List.filled_by(sample_size, i => low + i * gap)
  sample.sort_with((a, b) => ranks[a].is_before(ranks[b]))
  sample[aim]
}
