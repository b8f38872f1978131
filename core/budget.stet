// Finds how far down the order of splits a number of triangles will go.

import ./needs { Patch }
import ./rank { Rank, cutoff_for, rank_of }
import ./triangle { Triangle, halves_of }

type Candidate { rank: Rank, tile: Size, triangle: Triangle }

fn goes_first(a: Candidate, b: Candidate) -> Bool { a.rank.is_before(b.rank) }

// Returns the latest cutoff whose mesh fits the budget, or none if even the coarsest mesh doesn't.
pub fn cutoff_within(patches: [Patch], budget: Int) -> Rank? {
  if budget < 2 * patches.size { return none }

  var queue = Heap<Candidate>()
  for tile, patch in patches {
    for root in halves_of(patch.square) { offer(edit queue, patch, tile, root) }
  }

  // Each triangle that's cut in two adds one. If the budget runs out between two that share a
  // hypotenuse, the second one's rank is the cutoff, so neither is cut.
  for _ in 2 * patches.size..budget {
    Candidate { tile, triangle, .. } = queue.pop(goes_first) else break
    offer(edit queue, patches[tile], tile, triangle.first_half())
    offer(edit queue, patches[tile], tile, triangle.second_half())
  }

  next = queue.peek() else return cutoff_for(0.0)
  if next.rank.need.is_finite() { next.rank } else { none }
}

fn offer(edit queue: Heap<Candidate>, patch: Patch, tile: Size, triangle: Triangle) {
  if not triangle.can_split() { return }
  rank = rank_of(patch, triangle)
  if rank.need > 0.0 { queue.push(Candidate { rank, tile, triangle }, goes_first) }
}
