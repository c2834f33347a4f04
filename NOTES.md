# Notes

## Open questions
- **Is the gap limit in pixels or in metres?** It's taken to be pixels, so the same limit closes wider
  real gaps far from the eye than near it.
- **Is the rim of a dot a measurement?** It's taken to be one, so the mask marks only closed pinholes.
  Close up, that matters: among the demo's trunks, at 20 million points, two in five of the unmarked
  pixels that show something have no point of their own. With `--max-radius 0`, they all have one.
- **Should a text scan have to end with a line break?** It needn't, since many files don't. So one that's
  cut after the first digit of a z is drawn as if it were whole, even with `30.5` read as `3`, which falls
  short of rule 7. Asking for the line break would catch that, but not a cut between lines. Likewise, a
  text file that's still being written is read as far as it went when it was opened.
- **Which formats do the scans come in?** The spec doesn't say. Uncompressed LAS and plain text are read.

## Rules that must always hold
1. Each pixel shows the nearest point whose dot covers it, unless it's a closed pinhole.
2. The same points make the same picture, in any order, in any number of files and on any number of cores.
3. No part of a gap wider than my limit is brought forward to its rim, whatever its shape.
4. Every pinhole within my limit is closed.
5. The mask marks every pixel that was filled in, and no other.
6. Memory depends on the size of the picture, and not on the size of the scan.
7. A scan that I can't read to its end gives an error, and never a picture of part of it.
8. My scans are never overwritten, and a picture never sits beside another picture's mask.

## Other rules
- Depth is measured along the direction of view, and compared to about seven digits. Of two points at
  the same depth, the lower wins.
- A dot is centered on the pixel that its point lands in, and always covers that pixel.
- A section is seen with `--from` on the left, and its dots shrink to half their size at the back. Its
  rows start at the lower of `--heights`, and there are as many as it takes to reach the higher.
- A section includes both of its faces, and each of its pixels includes its left side and its bottom, all
  to within a micrometre. So a point exactly at `--to`, or on the top row's top, is just outside.
- A view keeps the horizon level. Straight up or down, north is at the top.
- A gap is a patch of pixels, joined by sides or corners, each farther than every pixel on its rim. The
  rim is the other pixels that touch it. An empty pixel is farthest of all, and at equal depth the higher
  counts as farther. Gaps may lie inside gaps, and each is judged whole, before any filling.
- A gap's width is the number of columns or of rows that it spans, whichever is larger. One that reaches
  the picture's edge is too wide.
- Of the gaps that hold a pixel and are no wider than the limit, the largest counts. The pixel takes the
  depth and the height of that gap's farthest rim pixel, if it's more than `--min-jump` behind that one.
  Nothing else is filled.
- Without `--heights`, a view's colors span the heights in the picture, apart from the top and bottom 1%.
- The count `in view` includes points up to `--max-radius` pixels outside the frame. If it's 0, the
  picture is blank, and that's no error.
- A LAS scale and offset are taken as decimals, so a point is the same with any offset, and as text.
  Beyond nine places or fifteen digits, a coordinate may be off in its last digit.
- LAS points that are flagged as withheld are left out. Those classed as noise are drawn.
- A LAS file has to hold just the points and the extended records that its header counts, apart from
  padding that's shorter than a point. So two that are joined end to end are refused.
- In text, blanks or commas separate the columns. Blank lines, lines that start with `#` or `//` and a
  line of the names x, y and z are skipped. Any other line that isn't a point is an error, as are a line
  of over 256 KB and an input with no bytes.
- An output only replaces a PNG file or an empty one, and can't be a pipe. A run that stops while it's
  saving may leave the mask empty. Runs that save the same mask take turns, by a lock on it.
- A picture's sides are at most 65,535 pixels, and coordinates and lengths in options at most a billion.
