// Finds how far down the order of splits a number of triangles will go.

import sorted

import ./patch { Patch }
import ./rank { Rank, cutoff_for, rank_of }
import ./triangle { Triangle, halves_of }

// The splits that are still in the running: a rank for each triangle that they cut, and the
// triangles whose halves haven't been looked at yet.
type Search { cutoff: Rank, ranks: List<Rank> = [], frontier: List<(Size, Triangle)> = [] }

// Returns the latest cutoff whose mesh fits the budget, or none if even the coarsest mesh doesn't.
//
// Each triangle that's cut in two adds one, so the cutoff is the first rank that there's no room
// for. If the budget runs out between two triangles that share a hypotenuse, then neither comes
// before that rank, and neither is cut.
//
// This goes down a level at a time, and drops the worst ranks whenever it has too many. No split
// comes before one that it waits for, so the search never looks under those, and its time depends
// on the budget and not on the number of samples.
pub fn cutoff_within(patches: [Patch], budget: Int) -> Rank? {
  if budget < 2 * patches.size { return none }
  room = budget - 2 * patches.size

  var search = Search { cutoff: cutoff_for(0.0) }
  for tile, patch in patches {
    for root in halves_of(patch.square) { search.offer(patch, tile, root) }
  }

  while not search.frontier.is_empty() {
    search.keep_best(room)
    for (tile, triangle) in replace(edit search.frontier, []) {
      search.offer(patches[tile], tile, triangle.first_half())
      search.offer(patches[tile], tile, triangle.second_half())
    }
  }

  if search.cutoff.need.is_finite() { search.cutoff } else { none }
}

fn Search.offer(edit self, patch: Patch, tile: Size, triangle: Triangle) {
  if not triangle.can_split() { return }
  rank = rank_of(patch, triangle)
  if rank.is_before(@cutoff) {
    @ranks.push(rank)
    @frontier.push((tile, triangle))
  }
}

fn Search.keep_best(edit self, room: Int) {
  if @ranks.size <= room { return }
  sorted.select_nth(edit @ranks, room, (a, b) => a.is_before(b))
  @cutoff = @ranks[room]
  @ranks.truncate(room)
}
