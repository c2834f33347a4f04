# Notes

## Open questions
- **Is the gap limit in pixels or in metres?** It's taken to be pixels, so the same limit closes wider
  real gaps far from the eye than near it.
- **How wide is a long, thin gap?** It's measured along the row, the column and both diagonals, and the
  longest counts. So a slit between two trunks stays open.
- **Is the rim of a dot a measurement?** It's taken to be one, so the mask marks only closed pinholes.
  With `--max-radius 0`, each unmarked pixel that isn't empty has a point of its own.
- **Which formats do the scans come in?** The spec doesn't say. Uncompressed LAS and plain text are read.

## Rules that must always hold
1. Each pixel shows the nearest point whose dot covers it, unless it's a closed pinhole.
2. The same points make the same picture, in any order, in any number of files and on any number of cores.
3. A gap that's wider than my limit is never filled.
4. The mask marks every pixel that was filled in, and no other.
5. Memory depends on the size of the picture, and not on the size of the scan.
6. A scan that I can't read to its end gives an error, and never a picture of part of it.
7. My scans are never overwritten, and a picture never sits beside another picture's mask.
