# splat

splat is a command that draws pictures of laser scans of forest, even scans that are far too large for memory.
It can draw a view, which is what an eye would see, or a section, which is a thin upright slice to scale.

It stamps each point as a small dot, closes the pinholes through which the background shows, and darkens the
far side of each jump in depth. Color shows height, from brown earth through teal and green to pale crowns.
With each picture comes a mask, which is white where a pixel was filled in without a measurement.

## Try it

From the project's top folder, these commands build splat, invent a scan of 600 MB, and draw it twice.

    stet build -o tmp/splat
    stet build demo/forest.stet -o tmp/forest
    cd tmp
    ./forest 20000000 > plot.las

    ./splat info plot.las
    ./splat view plot.las --eye 50,-65,40 --target 50,25,22 --fov 75 -o view.png -m view-mask.png
    ./splat section plot.las --from 0,30 --to 100,30 --heights 0,55 --thickness 10 -o cut.png -m cut-mask.png

- `info` prints how many points there are and their bounds, which helps you to choose a view.
- `view` looks from `--eye` toward `--target`, and `--fov` is the angle from its left edge to its right.
- `section` draws the slice along the line from `--from` to `--to`, between the two `--heights`.

Both drawings save the picture at `-o` and the mask at `-m`, as PNG files. Then they print how many points were
read, how many of those were in view, and how many pixels were filled.

## Drawing your own scans

Name as many scans as you like, or `-` for standard input. Each is LAS 1.0 to 1.4, or text whose lines start
with x, y and z. Coordinates are in metres, with z up. Read [Limits](#limits) before you rely on a picture.

| Option | Default | Meaning |
|-|-|-|
| `--dot` | 0.05 m | A dot's diameter. Raise it for a sparse scan, such as one from the air. |
| `--max-radius` | 6 pixels | The largest that a near dot gets. |
| `--max-gap` | 5 pixels | The widest gap that's filled, or 0 for none. Each gap is judged whole. |
| `--min-jump` | 0.25 m | How far behind a surface a point has to be to count as its background. |
| `--shade` | 1 | How much edges are darkened, or 0 for not at all. |
| `--thickness` | 2 m | How thick a section is. |

`splat view --help` and `splat section --help` list the rest.

An output only replaces a PNG file or an empty one. If anything else has its name, even a scan that arrived
while splat was reading, the run is refused and both outputs are left alone.

The exit code is 1 for a scan or a grid that can't be read, or for no points to make a grid around. It's 2 for a
wrong command line, a grid that would be too large or a file that won't be replaced, and 3 for an output that
can't be saved.

## Heights above the ground

By itself, color shows elevation, which on a hillside says little. So make a grid of the ground first:

    ./splat ground plot.las > ground.asc
    ./splat section plot.las --from 0,30 --to 100,30 --heights -1,20 --thickness 10 \
      --ground ground.asc --flatten --layer -1,15 -o low.png -m low-mask.png

`ground` prints an ESRI ASCII grid, whose cells are 1 m square unless you give `--cell`. Each holds the z of
its lowest point, or -9999 if it has none. If any point in the grid has LAS class 2 (ground), only those count,
even if the other scans are unclassified, as text always is. Otherwise all count but noise (classes 7 and 18).

The short form, `splat ground SCANS... [--cell METRES]`, makes the smallest grid that holds every point
that `info` counts. Its lines are at whole multiples of the cell size, so the grids of neighboring plots
line up. To choose the area yourself, give both its southwest and its northeast corner:

    ./splat ground plot.las --from 0,0 --to 100,60 > ground.asc

These options draw with a grid:

| Option | Meaning |
|-|-|
| `--ground FILE` | Color shows height above this grid, which may also come from a GIS. A point outside it, or in an unknown cell, is gray, and a fourth line counts those: `no ground N`. |
| `--layer LOW,HIGH` | Draws only the heights from LOW up to but not including HIGH. |
| `--flatten` | Draws each point of a section at its height, so that the ground is level. |

A cell is unknown if it holds the grid's `NODATA_value`, or whatever the header says, a value beyond a billion
metres, up or down.

`--layer` and `--flatten` need `--ground`, and leave out the gray points. With `--ground`, a view's
`--heights` are above the ground, and so are a flattened section's. Any other section's are still the
elevations of its bottom and top, and its colors span the heights in the picture.

## Limits

### Text that's misread or refused

- **The first three columns are always x, y and z.** Row numbers, another order under a comment such as
  `//Y,X,Z`, and decimal commas as in `1,5,2,5,3,5` are misread with no warning.
- **Columns that are only lined up with tabs are refused,** so line them up with spaces. A tab ends a field, and
  an empty field before z would shift the columns. So a line is refused if it has a tab before its first column,
  or before its third, two tabs with only spaces or nothing between them. That goes for the line of names too.

### Compressed and damaged files

- splat doesn't read LAZ. Decompress it first, or pipe it in from a program that does.
- Text needn't end with a line break, so a text scan that's cut short can go unnoticed. One that's cut between
  lines looks whole, and a last z of `30.5` that's cut to `3` is read as 3.
- A grid that's cut inside its last value goes unnoticed too, so a last `-9999` that's cut to `-99` is read as
  ground.
- An unfinished download may have the right size, but zero bytes where nothing arrived. So a LAS scan is refused
  if more than one of its point records is nothing but zero bytes. **That also refuses a scan with two real
  points that are stored that way:** exactly at the header's offset, with every other field 0. Zeros that cover
  fewer than two whole records go unnoticed.
- A text scan is refused if it has a zero byte anywhere, even in a comment or an ignored column.

### Depth

- A view's seven digits of depth count from the eye, so a very distant `--eye` can't tell close points apart.
- A section is at most 10000 m thick. Within that limit, a point that's 2 mm nearer always wins.

### Grids

- **In an unclassified scan, a cell's lowest point may be a plant,** wherever the laser didn't reach the earth.
  Heights there come out too low. Larger cells make that rarer, but on a slope the lowest point is at a cell's
  downhill side, so they make heights too high: by 15 cm for cells of 1 m on a 30% slope.
- **Crowns that overhang the edge of an unclassified scan are taken for ground,** since there's no earth in the
  cells under them. Give corners that leave them out, and they're gray instead.
- A no-data value within a billion has to be the same number in the cells as in the header. So under
  `NODATA_value -9999.99`, a cell of `-9999.990234375` is read as ground.
- A grid has at most 100 million cells.
- A scan needs `--from` and `--to` if it has points at over a million places that are a micrometre short of a
  cell's side, give or take rounding.

### Saving

A scan that arrives at an output's name during the saving survives, but the mask may be left empty, or if the
scan took the mask's name, the picture may be new. Two cases can't be guarded:

- A scan is lost if it arrives in the instant between splat's last look at the name and the rename that replaces
  it. If the output is a symbolic link, that instant includes a wait for the disk.
- A job may have an output open, but have written nothing by the time it's replaced. What it writes later is lost.

## Speed

These are for a plot of 200 million points in eight LAS files (6 GB), on four cores with AVX-512 and
with the files in the system's cache. The machine was a shared one, and in its quiet spells runs took
up to 40% less. With AVX2 alone they take up to a fifth longer. `demo/time.py` makes the plot and
times them.

| Drawing | Seconds | MB |
|-|-|-|
| The whole plot at 1920 by 1080 | 1.0 | 41 |
| Among the trunks at 1920 by 1080 | 1.0 | 43 |
| The same at 7680 by 4320, with `--max-radius 16 --max-gap 15` | 1.9 | 320 |
| A section 2 m thick and 3840 pixels wide | 0.6 | 70 |
| 25 million of the points as text, at 1920 by 1080 | 0.4 | 40 |
| The same as LAS through a pipe | 0.6 | 43 |

These were timed by hand on the same plot, in a quiet spell:

| With the ground | Seconds | MB |
|-|-|-|
| Making a grid of 1 m cells | 0.8 | 4 |
| The same without its corners | 1.6 | 6 |
| The whole plot above that grid | 1.9 | 42 |
| Making a grid of 100 million cells | 7 | 770 |
| The same without its corners | 8 | 1170 |
| The whole plot above that one | 8 | 810 |

## Memory

Memory is bounded by the picture and the grid, however many points there are. These bounds are measured, and
test/memory.py checks them on the worst pictures that we could make, as test/ground.py does on the largest
grid.

- A grid takes 8 bytes a cell, to make or to use. The cores share it.
- Without its corners, it takes up to 12.5 bytes a cell to make, since it grows as the scans are read.
  Points that are a micrometre short of a cell's side, give or take rounding, wait for the corner. They're
  rare, and add under 200 MB.
- The picture takes up to 10 bytes a pixel, counting a margin of `--max-radius` on each side.
- Each core takes up to 8 MB, 512 bytes a column and 256 bytes a row. In a picture of up to 4 million
  pixels, it takes 2 bytes a pixel too.
- Closing pinholes adds under 100 bytes a pixel, 2 KB a row and 4 MB a core, whatever `--max-gap` is.
  Most of that is only needed where pixels are filled, at about 30 bytes each:

| Picture | `--max-gap` | Filled | Added bytes a pixel |
|-|-|-|-|
| The demo among the trunks, at 7680 by 4320 | 5 | 1% | under 1 |
| The same | 300 | 12% | 4 |
| The same | 65535 | 59% | 19 |
| A mesh with holes 5 pixels wide | 5 | 69% | 20 |
| One flat gap | 65535 | nearly all | 30 to 45 |
| One gap that winds deeper at each pixel, the worst that we know | 65535 | nearly all | 50 to 65 |

## What's proved

Each rule is proved of one step of the program, for every run that doesn't panic. That the steps are joined
up rightly is only tested, as the next section says. Depths are compared to about seven digits, and of two
points at the same depth, the lower counts as nearer. The names in parentheses are where the claims are in src/.

**Pictures**

- **No point is lost or made up.** Each point in view competes for its pixel, unless one that's no farther
  does. Nothing else competes (`render.no_point_is_lost`).
- **The nearest point wins,** in any order (`depth_buffer.keep_nearest`).
- **In a section of any allowed thickness, a point that's 1.5 mm nearer counts as nearer,** going by the
  depths that are worked out for them (`camera.nearer_wins_in_a_section`). That rounding in those depths never
  loses a lead of 2 mm is only tested.
- **Each pixel that isn't filled shows the nearest dot that covers it,** or nothing if none does
  (`render.stamp_and_close`).
- **No part of a gap wider than `--max-gap` is brought forward to its rim,** whatever its shape. The rim is
  the pixels around the gap (`pinholes.close`, as are the next two).
- **Every pinhole is closed,** where it's more than `--min-jump` behind its rim. A pinhole is a gap that's
  no wider than `--max-gap` and doesn't touch the picture's edge.
- **Nothing else is filled.** A filled pixel takes the depth and height of the farthest pixel on the rim.
- **The mask is white for every pixel that was filled, and black for every other,** before it's
  compressed (`render.add_mask_rows`).

**The ground**

- **A point with unknown ground is never given a height.** That's one outside the grid or in an unknown
  cell. It's kept without a height, or with `--layer` or `--flatten` it's left out (`ground.measure`, as
  is the next).
- **Any other point is kept unless it's outside `--layer`,** and only `--flatten` moves it.
- **No cell that's read is taken for ground beyond a billion metres,** up or down (`asc.read_file`). That the
  other cells keep their values is only tested.
- **Layers that meet share no point, and lose none between them** (`ground.layers_meet`).
- **A cell keeps the lowest of the points that it's given,** in any order. If any point in the grid is
  classed as ground, only those count (`lowest.keep_lowest`).
- **A grid without corners holds every point, with no row or column to spare.** The proved part is that,
  given the least and greatest x and y, the grid holds everything between them, and wouldn't if any side
  moved in by a cell (`ruler.Ruler.cover`). Finding those four bounds in your scans is only tested. A point
  that's exactly a micrometre short of a line can leave the first row or column empty, as NOTES.md explains.

**Files**

- **Nothing is saved if reading a scan or a grid failed,** and no grid is printed either (`main.draw`,
  `main.print_grid`). Noticing that a file is damaged is only tested.
- **Nothing is saved until both outputs have been checked,** and only that check and that save can write
  a file (`main.draw`, `main.main`). That neither of them replaces a scan is only tested, with one that
  arrives at each step of a run.
- **No LAS header can crash the code that parses it.** If that code finds extended records after the
  points, it only accepts a header whose count is the number of points that fit before them
  (`las.parse_header`).

## What's only tested

The tests check the following, and no proof covers them.

- That the proved code is handed your own options, such as `--max-gap`, and each of your scans.
- That each step hands all of its work to the next, on every core, from the points that are read to the
  rows that are saved. Whole runs are compared with a plain way of filling gaps, and with each other in
  any order, format and number of cores.
- The formulas for which points are in view, where they land and how large their dots are. The proofs
  take those as given. A section's landings are compared with exact ones.
- Which cell a point is in, which is compared with whole centimetres, and the height that's interpolated
  for it, which is compared with a plain version. The proofs take those as given too.
- That the points with their heights are what's drawn, and that one with no height is gray, loses ties
  and has no part in the colors' range.
- That each point in the grid reaches its cell with its own class, unless it's noise. Whole grids are
  compared with plain ones, in any order and on several cores.
- For a grid without corners: that its lines are at multiples of the cell size, that the right corner is
  printed, that it's only refused when it should be, and that its cells keep their points as it grows.
  Whole grids are compared with those that their corners give.
- Reading and writing a grid's text, including which cells are `NODATA_value`. The tests' grids imitate
  a GIS's, and none came from one.
- Compressing the picture and the mask, and writing them as PNG. The files are compared with a plain
  encoder's, and read back by two decoders, one of which is zlib.
- Reading LAS and text, colors and shading. The vector code for each is compared with a plain version,
  and LAS coordinates with the same decimals as text. The LAS files were all made by the tests, and
  none came from a real scanner.
- That a scan with zero bytes or an empty field is refused. Zeros are tried with every command, from files
  and pipes, and on several cores.
- The counts that are printed, and the exit codes.
- That memory doesn't grow with the scan, and keeps to the bounds above.
- That no crash, failing disk or second run leaves a picture beside the wrong mask.
- That a drawing ends, and doesn't panic.

Indexes, arithmetic and sizes are checked as the program runs, where they aren't proved safe.

## A map of src/

A point goes through these modules in this order.

1. **The command.** `main` runs it and gives each failure its exit code, and `options` checks the command line.
2. **Reading.** `scan` opens a scan and finds its format. `las_stream` or `xyz_stream` cuts it into pieces, and
   `tallies` shares those among the cores. `las` or `xyz` decodes each piece into blocks of `points`, and says
   what's damage. `decimals` reads the usual lines of text quickly. `info` ends here, in `extent`.
3. **Making a grid,** for `ground` alone. `cornered` makes one whose corners are given. `covering` makes one
   without, by the lines of a `ruler` on a `sheet` that grows. Both keep points by the rule in `lowest`, and
   `asc` prints the result.
4. **Heights,** with `--ground`. `asc` reads a `grid`, and `ground` gives each point its height above that.
5. **The depth test.** `render` leads this step and the next three, and keeps the `counts`. `camera` finds where
   a point lands, `sieve` drops most hidden ones, and `depth_buffer` keeps each pixel's nearest `sample`.
6. **Dots.** `disks` stamps them on the `tiles` of an `image`, in the order that `dot_sizes` gives.
7. **Pinholes.** `pinholes` closes them. `suspects` finds where they may be, `flood` measures each with the help
   of `pools` and `states`, and `fills` says what's due. `gaps` and `flood_theory` define the proofs' terms.
8. **Color.** `heights` finds the colors' range, `shading` defines the colors, and `painter` paints them quickly.
9. **Saving.** `png` and `deflate` encode the picture and the mask, and `outputs` saves them safely.

The longer proofs are in src/proofs/. A module's tests are beside it in a .tests file, and the tests of the whole
program are in src/scenes/, by subject. The scripts in test/ run the built program on large scans. To check a
change, run `stet prove --thorough`, and then `stet test --thorough --scripts`. NOTES.md has the program's rules.
