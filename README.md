# splat

Draws laser scans of forest that are far too large for memory. It streams the points through a view or
a thin cross-section, stamps each as a small disk, closes pinholes, and darkens the far side of each
jump in depth. Color shows height, from brown earth through teal and green to pale crowns. With each
picture comes a mask, which is white where a pixel was filled in without a measurement.

## Try it

    stet build -o tmp/splat
    stet build demo/forest.stet -o tmp/forest
    cd tmp
    ./forest 20000000 > plot.las    # an invented forest, of 400 MB

    ./splat info plot.las           # the bounds, to choose a view by
    ./splat view plot.las --eye 50,-65,40 --target 50,25,22 --fov 75 -o view.png -m view-mask.png
    ./splat section plot.las --from 0,30 --to 100,30 --heights 0,55 --thickness 10 -o cut.png -m cut-mask.png

Name as many scans as you like, or `-` for standard input. Each is LAS 1.0 to 1.4, or text whose lines
start with x, y and z. Decompress LAZ first, or pipe it in. Coordinates are in metres, with z up.

| Option | Default | Meaning |
|-|-|-|
| `--dot` | 0.05 m | A dot's diameter. Raise it for a sparse scan, such as one from the air. |
| `--max-radius` | 6 pixels | The largest that a near dot gets. |
| `--max-gap` | 5 pixels | The widest gap that's filled, or 0 for none. Hundreds take seconds. |
| `--min-jump` | 0.25 m | How far behind a surface a point has to be to count as its background. |
| `--shade` | 1 | How much edges are darkened, or 0 for not at all. |

`splat view --help` and `splat section --help` list the rest. The exit code is 1 for a scan that can't
be read, 2 for a wrong command line, and 3 for an output that can't be saved.

On four cores, with the file in the system's cache, a 1920 by 1080 view of 300 million LAS points
(6 GB) takes 2 to 3 seconds and about 40 MB. Ten times the points take the same memory, which is about
17 bytes a pixel. Text is read at about 25 million points a second.

## What's proved

- The depth test leaves each pixel with the nearest of the points that were centered on it, and the
  same points leave the same result in any order.
- A gap that's wider than the limit is never filled. That is, if a straight run of more than `--max-gap`
  pixels (across, down or diagonal) has nothing nearer than some depth, then filling puts nothing nearer
  there. Filling never moves a pixel farther away.
- The mask marks every pixel that filling changed, and no other.
- No LAS header can crash the code that parses it.

The first three are about numbers that stand for a depth and a height. That those are ordered by depth
is only tested.

## What's only tested

- Where a point lands, which pixels its dot covers, and that every pinhole is closed. Each is compared
  with a plain version.
- That the saved files are the same for any order, format and number of cores.
- Reading LAS and text, colors, shading, and writing the picture and the mask as PNG. The LAS files were
  all made by the tests, and none came from a real scanner.
- That memory doesn't grow with the scan.
- That a damaged scan saves nothing, that a scan is never overwritten, and that no crash or failing disk
  leaves a picture beside the wrong mask.

Indexes and arithmetic that aren't proved safe are checked as the program runs.
