# Notes

## Open questions
None.

## Rules that must always hold
1. Each pixel shows the nearest point whose dot covers it, unless it's a closed pinhole.
2. The same points make the same grid and picture, in any order, in any number of files and on any number
   of cores.
3. No part of a gap wider than my limit is brought forward to its rim, whatever its shape.
4. Every pinhole within my limit is closed.
5. The mask marks every pixel that was filled in, and no other.
6. Memory depends on the sizes of the picture and the grid, and not on the size of the scan.
7. A scan that I can't read to its end gives an error, and never a picture or a grid of part of it. Cut
   text can go unnoticed, though, if what's left is still lines of points. A scan that's damaged by zero
   bytes or an empty field, as README.md describes, never gives a count, a grid or a picture, from a file or
   a pipe, on any number of cores.
8. My scans are never overwritten, even one that arrives during a run, and a picture never sits beside
   another picture's mask. README.md gives the two cases that can't be guarded.
9. A point with unknown ground is never given a height.
10. Layers that meet share no point, and lose none between them.
11. No point is outside the grid that was made to cover it, and that grid has no row or column to spare.

## Other rules
- A point's height is its z, or with `--ground`, how far it is above the ground. "Lower" and "higher" go
  by that, and a point with unknown ground is higher than any other.
- Depth is measured along the direction of view, from the eye or a section's front face, and compared to
  about seven digits. Of two points at the same depth, the lower wins.
- A dot is centered on the pixel that its point lands in, and always covers that pixel. All of it counts
  as measured, so the mask marks only closed pinholes.
- A section is seen with `--from` on the left, and its dots shrink to half their size at the back. Its
  rows start at the lower of `--heights`, and there are as many as it takes to reach the higher.
- A section includes both of its faces, and each of its pixels includes its left side and its bottom, all
  to within a micrometre. So a point exactly at `--to`, or on the top row's top, is just outside.
- A view keeps the horizon level. Straight up or down, north is at the top.
- A gap is a patch of pixels, joined by sides or corners, each farther than every pixel on its rim. The
  rim is the other pixels that touch it. An empty pixel is farthest of all, and at equal depth the higher
  counts as farther. Gaps may lie inside gaps, and each is judged whole, before any filling.
- A gap's width is the number of columns or of rows that it spans, whichever is larger. One that reaches
  the picture's edge is too wide. The limit is in pixels, however far away the gap is.
- Of the gaps that hold a pixel and are no wider than the limit, the largest counts. The pixel takes the
  depth and the height of that gap's farthest rim pixel, if it's more than `--min-jump` behind that one.
  Nothing else is filled.
- Without `--heights`, a view's colors span the heights in the picture, apart from the top and bottom 1%.
  So do a section's with `--ground`, unless it's flattened. Gray pixels have no part in that.
- The count `in view` includes points up to `--max-radius` pixels outside the frame. If it's 0, the
  picture is blank, and that's no error.
- A LAS scale and offset are taken as decimals, so a point is the same with any offset, and as text.
  Beyond nine places or fifteen digits, a coordinate may be off in its last digit.
- LAS points that are flagged as withheld are left out. Those classed as noise are drawn. Text has no
  classes, so it adds nothing to a grid that has a LAS ground point in it.
- A LAS file has to hold just the points and the extended records that its header counts, apart from
  padding that's shorter than a point. So two that are joined end to end are refused.
- Records of zero bytes are counted for each LAS scan by itself, so each may have one.
- In text, blanks or commas separate the columns. Blank lines, lines that start with `#` or `//` and a
  line of the names x, y and z are skipped. Any other line that isn't a point is an error, as are a line
  of over 256 KB and an input with no bytes. The last line needs no line break, and a file that's still
  being written is read as far as it went when it was opened.
- Quotes in the line of names are ignored, so a name of `""` before z is an empty field.
- An output can't be a pipe. A run that stops while it's saving may leave the mask empty. Runs that save
  the same mask take turns, by a lock on it.
- A picture's sides are at most 65,535 pixels, and coordinates and lengths in options at most a billion,
  apart from `--thickness`.

## Other rules of grids
- Given corners, a grid's cells start at `--from`, and there are as many as it takes to reach `--to`, up to
  100 million. Any cell includes its west and south sides, to within a micrometre, or a quarter of a cell
  if that's less.
- With neither `--from` nor `--to`, the lines are whole multiples of the cell size, and the grid is the
  smallest that holds every point, even noise. Its cells are just as if I had given its corners, and each
  scan is still read once, so it may be a pipe. One corner without the other is refused.
- For a point that's exactly a micrometre short of a line, such as x = 0.999999, rounding decides the cell,
  and differently for each corner. A grid without corners goes by that too. So a scan whose least x is
  0.999999 starts with an empty column, since the grid that starts at 1 would leave that point out.
- Such a grid's corner is printed as the exact multiple of the printed `cellsize`, however many digits it takes.
- It's refused if there are no points, if it has over 100 million cells, or if any of its four sides is
  beyond a billion metres. A scan that can't be read is reported before any of those.
- It's also refused if its cells are finer than a coordinate's sixteen digits can tell apart. And to keep
  rule 6, it's refused if the scans have over a million different places where rounding decides the cell.
- A cell's z that rounds to zero is printed without a sign. One that rounds to -9999, or that's beyond a
  billion metres, reads back as unknown.
- A grid's header is damaged if a name is missing, repeated or unknown (such as `dx`), or if it has both
  a corner and a center on one axis. Its counts have to be whole, and they and `cellsize` above 0.
- A cell is unknown if it's the same number as `NODATA_value`, however that's spelled, or if it's beyond a
  billion metres, up or down. Exactly a billion is known. `nan` is only accepted where it's the
  `NODATA_value`. Any other word that isn't a finite number is damage.
- A point's ground is interpolated between the centers of the four cells around it, with the weights of
  those that are known scaled to add up to 1. It's unknown if the point's own cell is.
- Colors, ties and gaps take a height above the ground to the nearest micrometre.
- A layer includes its bottom and not its top, to within a micrometre. It doesn't set the colors.
