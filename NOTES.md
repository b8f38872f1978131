# Notes

## Open questions about the spec
None. The owner has settled that widths may differ, that the error is a bound, that a mesh needn't be the smallest within its tolerance, and that borders that disagree are refused. It's also settled that a larger budget is only promised not to report more error, that noise at the tolerance may give a large mesh, and that a pin may raise the least budget even where the coarsest mesh passes through it.

## Rules that must always hold
1. Every sample that I gave lies within the reported error of the mesh, and within the near error times its looseness. The near error is never more than the tolerance that I asked for, and without focuses it's the error.
2. The mesh has no cracks, wherever I put the focuses: no vertex sits partway along another triangle's edge, within a tile or between tiles.
3. The triangles are right triangles that cover my tiles exactly once, and each vertex is one of my samples.
4. With the same focuses or none, loosening the tolerance never adds a triangle, and a lone flat tile gives exactly two, even with pins.
5. A mesh never has more triangles than my budget. With the same focuses or none, a larger budget never reports more of either error.
6. Heights and slopes are those of the mesh that I was given, anywhere on it, and there are none off it. Rounding never takes a height past the corners of its triangle.
7. Every mesh's height at a pin is exactly the height that I gave for that sample, at any tolerance or budget, with or without focuses.
8. Without pins, every answer is what it was before there were pins. An empty list is the same as none.
9. I can give any number of focuses, and every answer is, to the last bit, what trying each focus for each triangle would give.
10. In an optimized build, thousands of focuses take seconds at most, whether they're scattered, in a line, repeated or of mixed radiuses, in any order. README.md names the arrangements that are slower.

## Other rules
- A point's looseness is its distance from a focus over that focus's radius, for the focus that makes that least, but never less than 1. Outside every radius, bounds that use it may be off by one part in a billion. Under about 1e-314, floats are too coarse for that, so a tolerance acts as if it were up to 1e-323 tighter, and a near error may be that much too high.
- With focuses, a triangle whose longest edge is L long is split only if an ordinary mesh would split it at the tolerance times the least looseness within 2L of that edge's middle.
- The error is the smallest tolerance at which an ordinary mesh makes no split that this one leaves out. The near error is the smallest that, with the mesh's focuses, needs no more triangles than it has.
- A tolerance of 0 gives the exact mesh, and an infinite one the coarsest, wherever the focuses are. The least budget doesn't depend on them.
- The order of the focuses never changes the triangles. At one tolerance, adding a focus or widening a radius never removes a triangle. If one radius holds all the tiles, the mesh is the ordinary one.
- Focuses are checked before the tolerance or the budget. An empty list is refused, and so is the first focus whose x or y isn't finite, or whose radius isn't more than 0.
- When a budget can't pay for all the splits that are equally needed, larger triangles are split first, and then those with the lowest y and x.
- At one tolerance, with the same focuses or none, a mesh with pins makes every split that it would without them, and no more than it would take to make each pinned sample a vertex.
- A pin needn't be a vertex. If any possible triangle has a pin in it or on its edge, and passes above or below that sample, then every mesh splits it, with the splits that lead to it and those that avoid cracks. So a pin on a lone flat tile costs nothing, and a tolerance of 0 gives the same mesh with pins as without.
- The order of the pins doesn't matter, and a repeated pin counts once.
- Tiles are checked before pins. The first pin that's on no tile or border is refused, by its position in the list.
- The least budget is the number of triangles at an infinite tolerance, so pins may raise it.
