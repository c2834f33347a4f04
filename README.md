# splat

Draws laser scans of forest that are far too large for memory. It streams the points through a view or
a thin cross-section, stamps each as a small disk, closes pinholes, and darkens the far side of each
jump in depth. Color shows height, from brown earth through teal and green to pale crowns. With each
picture comes a mask, which is white where a pixel was filled in without a measurement.

## Try it

    stet build -o tmp/splat
    stet build demo/forest.stet -o tmp/forest
    cd tmp
    ./forest 20000000 > plot.las    # an invented forest, of 600 MB

    ./splat info plot.las           # the bounds, to choose a view by
    ./splat view plot.las --eye 50,-65,40 --target 50,25,22 --fov 75 -o view.png -m view-mask.png
    ./splat section plot.las --from 0,30 --to 100,30 --heights 0,55 --thickness 10 -o cut.png -m cut-mask.png

Name as many scans as you like, or `-` for standard input. Each is LAS 1.0 to 1.4, or text whose lines
start with x, y and z. Decompress LAZ first, or pipe it in. Coordinates are in metres, with z up.

| Option | Default | Meaning |
|-|-|-|
| `--dot` | 0.05 m | A dot's diameter. Raise it for a sparse scan, such as one from the air. |
| `--max-radius` | 6 pixels | The largest that a near dot gets. |
| `--max-gap` | 5 pixels | The widest gap that's filled, or 0 for none. Each gap is judged whole. |
| `--min-jump` | 0.25 m | How far behind a surface a point has to be to count as its background. |
| `--shade` | 1 | How much edges are darkened, or 0 for not at all. |

`splat view --help` and `splat section --help` list the rest. The exit code is 1 for a scan that can't
be read, 2 for a wrong command line, and 3 for an output that can't be saved.

## Speed

These are for a plot of 200 million points in eight LAS files (6 GB), on four cores with AVX-512 and
with the files in the system's cache. The machine was a shared one, and in its quiet spells runs took
up to 40% less. With AVX2 alone they take up to a fifth longer. `demo/time.py` makes the plot and
times them.

| Drawing | Seconds | MB |
|-|-|-|
| The whole plot at 1920 by 1080 | 1.0 | 41 |
| Among the trunks at 1920 by 1080 | 1.0 | 43 |
| The same at 7680 by 4320, with `--max-radius 16 --max-gap 15` | 1.9 | 320 |
| A section 2 m thick and 3840 pixels wide | 0.6 | 70 |
| 25 million of the points as text, at 1920 by 1080 | 0.4 | 40 |
| The same as LAS through a pipe | 0.6 | 43 |

Memory is bounded by the picture, however many points there are. It's 8 bytes a pixel, counting a
margin of `--max-radius` on each side, and a few megabytes a core. A picture of up to 4 million pixels
takes 2 more bytes a pixel for each core. A `--max-gap` in the hundreds, or a picture that's mostly
pinholes, can add about 10 bytes a pixel.

## What's proved

- The depth test leaves each pixel with the nearest of the points that were centered on it, and the
  same points leave the same result in any order.
- Filling never moves a pixel farther away.
- The mask marks every pixel that filling changed, and no other.
- No LAS header can crash the code that parses it.

The first three are about numbers that stand for a depth and a height. That those are ordered by depth
is only tested. The first is about the points that reach the depth test. Dropping points before it,
because they're hidden or out of view, and carrying the others from each core to it, are only tested.

## What's only tested

- That no part of a gap wider than `--max-gap` is brought forward to its rim, whatever its shape, and
  that every pinhole within the limit is closed. Small walls with winding and nested holes are compared
  with a plain version of the rule in NOTES.md, and longer ones with a flood of the whole picture.
- Where a point lands, and which pixels its dot covers. Each is compared with a plain version.
- That the saved files are the same for any order, format and number of cores.
- Reading LAS and text, colors, shading, and writing the picture and the mask as PNG. The vector code
  for each is compared with a plain version. The LAS files were all made by the tests, and none came
  from a real scanner.
- That memory doesn't grow with the scan, and that the largest `--max-gap` adds under 16 bytes a pixel.
- That a damaged scan saves nothing, that a scan is never overwritten, and that no crash or failing disk
  leaves a picture beside the wrong mask.

Indexes and arithmetic that aren't proved safe are checked as the program runs.
