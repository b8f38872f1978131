# Notes

## Open questions about the spec
- **May tiles of one terrain differ in width?** The spec doesn't say that they match, so they may. Samples are equally far apart in every tile. A wide tile is then always split at the corners of its narrower neighbors, or there would be a crack.
- **Is the reported error the exact worst distance, or a bound on it?** It's a bound: the smallest tolerance that needs no more triangles than the mesh has. The exact distance can grow when a triangle is split, so it would sometimes rise as the tolerance is tightened.
- **Should a mesh be the smallest that's within its tolerance?** The spec has needs passed up to parents, so it isn't always. A 33-wide tile with its corners at 0, and its other samples at 1 and -1 by turns, gets 2,048 triangles at a tolerance of 1, though two are within 1. The alternative is to split a triangle only for its own error, and force its neighbors' splits while extracting, which isn't the method that the spec gives.
- **What if neighbors disagree about the heights on their border?** The tiles are refused, since no mesh could then be both free of cracks and exact.

## Rules that must always hold
1. Every sample that I gave lies within the reported error of the mesh, and that error is never more than the tolerance that I asked for.
2. The mesh has no cracks: no vertex sits partway along another triangle's edge, within a tile or between tiles.
3. The triangles are right triangles that cover my tiles exactly once, and each vertex is one of my samples.
4. Loosening the tolerance never adds a triangle, and a lone flat tile gives exactly two.
5. A mesh never has more triangles than my budget, and a larger budget never reports a larger error.
6. Heights and slopes are those of the mesh that I was given, anywhere on it, and there are none off it. Rounding never takes a height past the corners of its triangle.

## Other rules
- When a budget can't pay for all the splits that are equally needed, larger triangles are split first, and then those with the lowest y and x.
