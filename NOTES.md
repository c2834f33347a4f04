# Notes

## Rules that must always hold
1. Each pixel shows the nearest point whose dot covers it, unless it's a closed pinhole.
2. The same points make the same grid and picture, in any order, in any number of files and on any number
   of cores.
3. No part of a gap wider than `--max-gap` is brought forward to its rim, whatever its shape.
4. Every pinhole within `--max-gap` is closed.
5. The mask marks every pixel that was filled in, and no other.
6. Memory depends on the sizes of the picture and the grid, and not on the size of the scan.
7. A scan that can't be read to its end, or that's damaged by zero bytes or an empty field, gives an error and
   never a count, a grid or a picture, from a file or a pipe, on any number of cores. README.md gives the
   damage that can go unnoticed.
8. Scans are never overwritten, even one that arrives during a run, and a picture never sits beside another
   picture's mask. README.md gives the two cases that can't be guarded.
9. A point with unknown ground is never given a height.
10. Layers that meet share no point, and lose none between them.
11. No point is outside the grid that was made to cover it, and that grid has no row or column to spare.

## Other rules

### Scans
- Each scan is read once, so it may be a pipe. A file that's still being written is read as far as it went
  when it was opened, and an input with no bytes is an error.
- A LAS scale and offset are taken as decimals, so a point is the same with any offset, and as text.
  Beyond nine places or fifteen digits, a coordinate may be off in its last digit.
- LAS points that are flagged as withheld are left out. Those classed as noise are drawn.
- A LAS file has to hold just the points and the extended records that its header counts, apart from
  padding that's shorter than a point. So two that are joined end to end are refused.
- Records of zero bytes are counted for each LAS scan by itself, so each may have one.
- In text, blanks or commas separate the columns. Blank lines, lines that start with `#` or `//` and a
  line of the names x, y and z are skipped. Any other line that isn't a point is an error, as is a line of
  over 256 KB.
- Quotes in the line of names are ignored, so a name of `""` before z is an empty field.

### Edges
- A section includes both of its faces. Its pixels include their left sides and bottoms, a grid's cells their
  west and south sides, and a layer its bottom. All of those hold to within a micrometre, or for a cell, a
  quarter of its size if that's less. So a point exactly at a section's `--to`, or on its top row's top, is
  just outside.

### Pictures
- A picture's sides are at most 65,535 pixels, and coordinates and lengths in options at most a billion.
- Depth is measured along the direction of view, from the eye or a section's front face.
- Colors, ties and gaps go by a point's height. That's its z, or with `--ground`, how far it is above the
  ground, to the nearest micrometre. A point with unknown ground is higher than any other.
- A dot is centered on the pixel that its point lands in, and always covers that pixel. All of it counts
  as measured, so the mask marks only closed pinholes.
- A section is seen with `--from` on the left, and its dots shrink to half their size at the back. Its
  rows start at the lower of `--heights`, and there are as many as it takes to reach the higher.
- A view keeps the horizon level. Straight up or down, north is at the top.
- Where `--heights` doesn't set the colors, they span the heights in the picture, apart from the top and
  bottom 1%, with or without `--layer`.
- The count `in view` includes points up to `--max-radius` pixels outside the frame. If it's 0, the
  picture is blank, and that's no error.
- An output can't be a pipe. A run that stops while it's saving may leave the mask empty. Runs that save
  the same mask take turns, by a lock on it.

### Gaps
- A gap is a patch of pixels, joined by sides or corners, each farther than every pixel on its rim. An empty
  pixel is farthest of all. Gaps may lie inside gaps, and each is judged before any filling.
- A gap's width is the number of columns or of rows that it spans, whichever is larger, however far away it is.
- Of the pinholes that hold a pixel, the largest counts. The pixel is filled if it's more than `--min-jump`
  behind the farthest pixel on that one's rim.

### Making a grid
- Given corners, a grid's cells start at `--from`, and there are as many as it takes to reach `--to`. One
  corner without the other is refused.
- A grid without corners holds even the noise, and its cells are just as if its corners had been given. Its
  corner is printed as the exact multiple of the printed `cellsize`, however many digits that takes.
- For a point that's exactly a micrometre short of a line, rounding decides the cell, and differently for each
  corner. So a grid without corners starts with an empty column if the least x is 0.999999, since the grid
  that starts at 1 would leave that point out.
- A grid without corners is refused if any of its four sides is beyond a billion metres, or if its cells are
  finer than a coordinate's sixteen digits can tell apart. A scan that can't be read is reported before any
  refusal of such a grid.
- A cell's z that rounds to zero is printed without a sign. One that rounds to -9999 reads back as unknown.

### Using a grid
- A grid's header is damaged if a name is missing, repeated or unknown (such as `dx`), or if it has both
  a corner and a center on one axis. Its counts have to be whole, and they and `cellsize` above 0.
- `nan` is only accepted where it's the `NODATA_value`. Any other word that isn't a finite number is damage.
- A point's ground is interpolated between the centers of the four cells around it, with the weights of
  those that are known scaled to add up to 1.
