# Reviews

## 2027-01-08, after pins (7b00e32)
**No bug found.** Everything was tried from a separate project that added the package.

- About 1,600 random terrains and 20,000 meshes agreed with an independent model in exact fractions. They had holes, mixed widths, ties, extreme heights and coordinates, pins, and focuses from inside a cell to 1.7e308 away. It checked cracks, cover, both errors, the use of a budget and its order of ties, what pins add and keep, heights and slopes one float from an edge, and which pin is refused.
- `height_at` was exact at 20,000 pins on a tile 16385 wide, with random 32-bit heights, at the farthest column and row.
- Nothing was unduly slow: a million tiles, a checkerboard of 17 million samples, a wide tile ringed by 16,384 tiny ones, a million different pins, or one pin a million times. No call on those took over 3 s.
- No tiles, bad tiles, and radiuses and tolerances of 5e-324 gave the documented answers.
- README.md's three examples print what it shows, the demo runs, and a caller's `stet prove` and `stet release` pass.
- Not tried: a tile 32769 wide, or the limit of 2^31 samples.

### For the owner to decide
Neither of these breaks a rule.
- **A larger budget can be farther from the ground.** Only the reported error is promised not to rise. Take one tile 5 wide, whose every row is 0, -8, 8, 0, 0. With a budget of 2, the worst sample is 8 from the mesh, and with 4 it's 12. Both report 12.
- **Noise just at the tolerance gives a huge mesh.** Take a tile 257 wide that's a checkerboard of 1 and -1, with 0 at its corners. Tolerance 1 gives 131,072 triangles, though 2 would be within it, and tolerance 2 gives those 2. README.md warns of this, and NOTES.md says that it's settled.

## 2027-01-08, a second look (77d7bd5)
**No bug found.** This tried what the first review didn't, from callers that aren't committed.

- A tile 32769 wide works, in 13 GB. test/wide.stet passes at that width. With random 32-bit heights at the farthest column and row, four meshes were exact at 20,000 pins, and within their errors at a million samples each.
- 2^31 + 1 samples are refused as too many, and so are two tiles 32769 wide. One list of exactly 2^31 is refused only for its shape.
- On about 1,600 new terrains, with cliffs, steps, saddles, spikes, holes and mixed widths:
  - Shuffling the tiles, or reversing and repeating the pins and focuses, changed no triangle, error, height or slope. Moving the tiles 2^31 away and turning the heights upside down changed no ordinary mesh's splits or error.
  - No vertex was repeated or unused, the error was at most twice the true one, and distant ground got coarser by the 2L rule. A radius that only just holds the tiles gave the ordinary mesh, even from 1e300 away.
  - `triangles_of`, `tile_count` and `steepness` were right, and so were the tiles and places that 1,250 refusals named.
  - A tolerance of -0, the least and greatest Int as budgets, and queries at NaN or infinity gave the documented answers.
  - Without pins, every answer was bit for bit that of the package before pins (4bc009e).
- That version's benchmark, on four tiles 129 wide, takes only 0.02% more instructions now.
- The optimized, development and JavaScript builds gave identical answers for 574 meshes.
- 64 tasks, and a parallel loop, got the same meshes as a plain loop, with one terrain or with their own. 30,000 frames and 1,000 new terrains never took over 13 MB.
- 200,000 tiles in a row, a column or a diagonal, touching or far apart, took about 0.4 s or less. The demo handles budgets that are tiny, huge or not numbers.
- Not tried: measuring a valid terrain of nearly 2^31 samples, which needs 26 GB.

### For the owner to decide
Neither of these breaks a rule.
- **Thousands of focuses are slow.** Take README.md's hills on a tile 4097 wide, at tolerance 2, with focuses of radius 16 at random places. 100 focuses take 0.2 s, 1,000 take 5 s, and 10,000 take 107 s, for 1.3 million triangles. The ordinary mesh has 1.4 million, and takes 0.11 s. README.md says that the time depends on the number of focuses, as the ticket allowed. It would hurt someone who lines a road or a coast with them.
- **A pin can raise the least budget even where the coarsest mesh is already exact.** Take a tile 5 wide that's 0 but for 8 at its center. Its two triangles have the right height of 0 at (1, 1), but with a pin there, a budget of 2 is refused, with a minimum of 8. NOTES.md gives this rule, and the ticket allows it.
