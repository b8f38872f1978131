# Notes

## Rules that must always hold
1. Every sample that I gave lies within the reported error of the mesh, and within the near error times its looseness. The near error is never more than the tolerance that I asked for, and without focuses it's the error.
2. The mesh has no cracks, wherever I put the focuses: no vertex sits partway along another triangle's edge, within a tile or between tiles.
3. The triangles are right triangles that cover my tiles exactly once, and each vertex is one of my samples.
4. With the same focuses or none, loosening the tolerance never adds a triangle, and a lone flat tile gives exactly two, even with pins.
5. A mesh never has more triangles than my budget. With the same focuses or none, a larger budget never reports more of either error.
6. Heights and slopes are those of the mesh that I was given, anywhere on it, and there are none off it. Rounding never takes a height past the corners of its triangle.
7. Every mesh's height at a pin is exactly the height that I gave for that sample, at any tolerance or budget, with or without focuses. An empty list of pins is the same as none.
8. I can give any number of focuses, and every answer is, to the last bit, what trying each focus for each triangle would give. In an optimized build, thousands of them take seconds at most, whether they're scattered, in a line, repeated or of mixed radiuses, in any order. README.md names the arrangements that are slower.

## Other rules
- The error is the smallest tolerance at which a mesh without focuses makes no split that this one leaves out.
- When a budget can't pay for all the splits that are equally needed, larger triangles are split first, and then those with the lowest y and x.
- Under about 1e-314, floats are too coarse to keep a bound that uses looseness to one part in a billion. So a tolerance acts as if it were up to 1e-323 tighter, and a near error may be that much too high.
- If any possible triangle has a pin in it or on its edge, and passes above or below that sample, then every mesh splits it, with the splits that lead to it and those that avoid cracks. So a pin may raise the least budget even where the coarsest mesh passes through it, and a tolerance of 0 gives the same mesh with pins as without.
