# Reviews

## 2027-01-08, after pins (7b00e32)
**No bug found.** Everything was tried from a separate project that added the package.

- About 1,600 random terrains and 20,000 meshes agreed with an independent model in exact fractions. They had holes, mixed widths, ties, extreme heights and coordinates, pins, and focuses from inside a cell to 1.7e308 away. It checked cracks, cover, both errors, the use of a budget and its order of ties, what pins add and keep, heights and slopes one float from an edge, and which pin is refused.
- `height_at` was exact at 20,000 pins on a tile 16385 wide, with random 32-bit heights, at the farthest column and row.
- Nothing was unduly slow: a million tiles, a checkerboard of 17 million samples, a wide tile ringed by 16,384 tiny ones, a million different pins, or one pin a million times. No call on those took over 3 s.
- No tiles, bad tiles, and radiuses and tolerances of 5e-324 gave the documented answers.
- README.md's three examples print what it shows, the demo runs, and a caller's `stet prove` and `stet release` pass.
- Not tried: a tile 32769 wide, or the limit of 2^31 samples.

### For the owner to decide
Neither of these breaks a rule.
- **A larger budget can be farther from the ground.** Only the reported error is promised not to rise. Take one tile 5 wide, whose every row is 0, -8, 8, 0, 0. With a budget of 2, the worst sample is 8 from the mesh, and with 4 it's 12. Both report 12.
- **Noise just at the tolerance gives a huge mesh.** Take a tile 257 wide that's a checkerboard of 1 and -1, with 0 at its corners. Tolerance 1 gives 131,072 triangles, though 2 would be within it, and tolerance 2 gives those 2. README.md warns of this, and NOTES.md says that it's settled.
