# Reviews

## 2027-01-07, at fff1d8b

One bug was found. It loses data, but takes unlucky timing. No grid, picture or mask differed from a model's.

### Bug: a scan that arrives at an output's name during a run is overwritten

    printf '1 2 3\n' > a.xyz
    (sleep 1; cp a.xyz b.xyz; cat a.xyz) |
      splat view - --eye 0,0,50 --target 0,0,0 -o b.xyz -m m.png

The pipe stands for a scan that takes a while to read, and the `cp` for another job that ends meanwhile.

- **Right answer:** exit 2 with `b.xyz isn't a PNG file, so it won't be replaced`, as when b.xyz is there
  from the start. NOTES.md says "My scans are never overwritten" (rule 8), and "An output only replaces a
  PNG file or an empty one".
- **What it did:** it exited 0 with no warning, and b.xyz is now a PNG.

The same happened, with `-o` and with `-m`, to a LAS file that was empty when the run began and was filled
during it, as a decompression or a download that has just started would be.

### For the owner to decide

Each of these was seen, and each is within what NOTES.md or README.md says.

1. **A grid that's cut inside its last value is accepted.** Make one from the points `0.5 0.5 100`,
   `0.5 1.5 100` and `1.5 1.5 100`, and drop its last three bytes, so that it ends in `-99` and not `-9999`.
   The point `1.5 0.5 120` then goes from `no ground 1` to `no ground 0`, and is drawn in `--layer 200,300`.
   You accepted this for text scans, but nothing says it of grids. Should a grid have to end with a line break?
2. **An empty field between tabs shifts the columns.** `5<tab>6<tab><tab>4000`, which has an intensity but
   no z, is read as z = 4000 with no warning. `5,6,,4000` is refused. Should the first be refused too?
3. **Decimal commas in a CSV are misread.** `1,5,2,5,3,5` is the point (1, 5, 2). It can't be told from six
   columns, so a warning in README.md may be all that can be done.
4. **The short form can refuse an ordinary LAS file for its offset.** Seven million random points on 200 m
   by 200 m, with a scale of 0.01, an x offset of 712000.009999 and `--cell 0.05`, exit 2 with "over a million
   points are a micrometre short". With an offset of 712000.01 they make a grid. Such offsets should be rare.
5. **A covering grid can have an empty first column.** The one point `0.999999 0.5 1` gives two columns,
   while `1.999999 0.5 1` gives one. This is the open question in NOTES.md.
6. **Color can vanish over level ground.** With 9,919 points at z = 0 and a crown of 81 at z = 30, seen from
   above without `--heights`, ground and crown are the same green, since the ramp leaves out the top 1%.

### What was tried

- 1,781 grids without corners, against a model in whole numbers: all were the same to the byte. They had 16
  cell sizes, negative and survey coordinates, points on the lines, every LAS point format, noise, withheld
  points, sorted scans, pipes, and one or four cores.
- 1,197 views and sections, with and without `--ground`, `--layer` and `--flatten`, against a separate model
  of dots, gaps and colors. All counts, masks and colors agreed. Shading was off, so it wasn't compared.
- 120 text scans with mixed separators, comments and bad lines, as files and through pipes, and some 25 odd
  lines by hand. 3,000 LAS files with damaged headers caused no panic.
- Scans that were cut, joined, named twice, or truncated or replaced while in use, and a grid piped back in.
- Outputs that were scans, links, pipes, folders or each other, and four runs at once on the same pair.
  With standard output on a full disk, `ground` exits 3, and `info` and `view` exit 101.
- Cells from 1e-320 to 1e9 m, a grid of 82 million cells, 5,000 files, and the largest dots and gaps on
  20 million points. None took over 4 s. The largest picture, 65,535 pixels square, took 71 s for one point.

No file came from a real scanner or a GIS.
