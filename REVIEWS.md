# Reviews

## 2027-01-07, second review, at 65ecedc

No new bug was found. The bug in the first review, below, is still there.

### For the owner to decide

Each of these was seen, with exit 0 and no warning. None breaks the words of NOTES.md or README.md.

1. **A LAS file of the right size whose end was never written is accepted.** A download that reserves its
   space first leaves one. With the second half of `forest 100000 --survey` set to zeros, `info` still says
   `points 100000`, though half of them are gone. Each zero record is a point at the header's offset, so
   `ground` gets a false cell of `0.000`. That's so even if the header's least z is above 0. Rule 7 is meant to
   prevent a grid of part of a scan. Should points outside the header's bounds, or a run of zeros, be refused?
2. **So is text with a block of zero bytes, if that starts in a column that's ignored.** In
   `forest 100000 --text`, 54 of 213 blocks of 4 KB could be zeroed with no error. The last of those left
   `points 99844`. Should a zero byte always be an error?
3. **A no-data value that's printed to fewer digits in the cells is taken for ground.** Take a grid with
   `NODATA_value -3.4028234663852886e+38` and cells of `-3.4028235e+38`, which are one number in single
   precision. A point in such a cell gets a height, and `no ground` is 0. Points in the known cell beside it
   get heights near 1e38 too, and drop out of `--layer 0,2`. With the demo's grid written that way, nearly the
   whole forest is brown. This grid was made by hand. Should an elevation beyond a billion metres be damage?
4. **Row numbers are read as x, even under a header of three names.** The line `X Y Z` and then
   `1 712000.1 9650000.2 30` give the point (1, 712000.1, 9650000.2). A header of `//Y,X,Z` is skipped as a
   comment, so its columns are swapped. Should rows with more columns than their header be refused?
5. **In a very thick section, the farther point can win.** Give the points `0.5 -10 0.9` and `0.5 5 0.1` to
   `section --from 0,0 --to 1,0 --heights 0,1 --width 1`. The first is 15 m nearer and shows, but with
   `--thickness 1e9`, meant as "everything", the second does. The seven digits of a depth count from the front
   face, which NOTES.md doesn't say. On the demo, `--thickness 9999999` visibly changes 2,902 of 550,000 pixels,
   and 1e9 a quarter of them. Should the limit on `--thickness` be lower?
6. **The largest dots are slow on a dense scan.** 20 million random points on 100 m by 100 m, seen from 1 km
   above at 7680 by 4320 with `--fov 5.5 --dot 5 --max-radius 255`, took 79 s. With `--dot 1 --max-radius 50`
   they took 4 s. Few would want such dots on such a scan.

### What was tried

- Shading, which the first review left out: 1,500 views and sections against a separate model of dots, gaps,
  colors and light, with `--shade` from 0 to 1e9, `--fov` from 0.01 to 179 and depths up to 3,000 km. All masks
  agreed, and all but seven pictures. Those were sections at survey coordinates, either 100 km thick or with
  `--shade 1e9`, which magnifies rounding. They agreed when moved to the origin.
- 60 drawings of the demo, built with and without AVX-512, on 1, 3, 4 and 48 cores: the same to the byte.
- 6,000 odd lines of text, each read both by the quick reader and by the plain one: the same answers.
- 400 rounds of one or three runs on one pair of outputs, most of them sent a signal, and a save that hit a
  limit on file size. A picture was never beside another's mask, and the next run cleared what they left.
- Outputs that were hard links, dangling links or /dev/stdout, or had very long or non-UTF-8 names, and closed
  standard streams.
- A grid of over a megabyte in 30 layouts, with other line ends, header orders and no-data values: the same
  picture. Infinite and huge values in a grid, and extreme angles and lengths, caused no panic.
- A LAS file of 86 GB and over 2^32 points, nearly all zeros, which was counted rightly in 13 MB. Covering grids
  of over 90 million cells that grew in a spiral, as one row and as one column kept to README.md's bounds.

Again, no file came from a real scanner or a GIS.

## 2027-01-07, at fff1d8b

One bug was found. It loses data, but takes unlucky timing. No grid, picture or mask differed from a model's.

### Bug: a scan that arrives at an output's name during a run is overwritten

    printf '1 2 3\n' > a.xyz
    (sleep 1; cp a.xyz b.xyz; cat a.xyz) |
      splat view - --eye 0,0,50 --target 0,0,0 -o b.xyz -m m.png

The pipe stands for a scan that takes a while to read, and the `cp` for another job that ends meanwhile.

- **Right answer:** exit 2 with `b.xyz isn't a PNG file, so it won't be replaced`, as when b.xyz is there
  from the start. NOTES.md says "My scans are never overwritten" (rule 8), and "An output only replaces a
  PNG file or an empty one".
- **What it did:** it exited 0 with no warning, and b.xyz is now a PNG.

The same happened, with `-o` and with `-m`, to a LAS file that was empty when the run began and was filled
during it, as a decompression or a download that has just started would be.

### For the owner to decide

Each of these was seen, and each is within what NOTES.md or README.md says.

1. **A grid that's cut inside its last value is accepted.** Make one from the points `0.5 0.5 100`,
   `0.5 1.5 100` and `1.5 1.5 100`, and drop its last three bytes, so that it ends in `-99` and not `-9999`.
   The point `1.5 0.5 120` then goes from `no ground 1` to `no ground 0`, and is drawn in `--layer 200,300`.
   You accepted this for text scans, but nothing says it of grids. Should a grid have to end with a line break?
2. **An empty field between tabs shifts the columns.** `5<tab>6<tab><tab>4000`, which has an intensity but
   no z, is read as z = 4000 with no warning. `5,6,,4000` is refused. Should the first be refused too?
3. **Decimal commas in a CSV are misread.** `1,5,2,5,3,5` is the point (1, 5, 2). It can't be told from six
   columns, so a warning in README.md may be all that can be done.
4. **The short form can refuse an ordinary LAS file for its offset.** Seven million random points on 200 m
   by 200 m, with a scale of 0.01, an x offset of 712000.009999 and `--cell 0.05`, exit 2 with "over a million
   points are a micrometre short". With an offset of 712000.01 they make a grid. Such offsets should be rare.
5. **A covering grid can have an empty first column.** The one point `0.999999 0.5 1` gives two columns,
   while `1.999999 0.5 1` gives one. This is the open question in NOTES.md.
6. **Color can vanish over level ground.** With 9,919 points at z = 0 and a crown of 81 at z = 30, seen from
   above without `--heights`, ground and crown are the same green, since the ramp leaves out the top 1%.

### What was tried

- 1,781 grids without corners, against a model in whole numbers: all were the same to the byte. They had 16
  cell sizes, negative and survey coordinates, points on the lines, every LAS point format, noise, withheld
  points, sorted scans, pipes, and one or four cores.
- 1,197 views and sections, with and without `--ground`, `--layer` and `--flatten`, against a separate model
  of dots, gaps and colors. All counts, masks and colors agreed. Shading was off, so it wasn't compared.
- 120 text scans with mixed separators, comments and bad lines, as files and through pipes, and some 25 odd
  lines by hand. 3,000 LAS files with damaged headers caused no panic.
- Scans that were cut, joined, named twice, or truncated or replaced while in use, and a grid piped back in.
- Outputs that were scans, links, pipes, folders or each other, and four runs at once on the same pair.
  With standard output on a full disk, `ground` exits 3, and `info` and `view` exit 101.
- Cells from 1e-320 to 1e9 m, a grid of 82 million cells, 5,000 files, and the largest dots and gaps on
  20 million points. None took over 4 s. The largest picture, 65,535 pixels square, took 71 s for one point.

No file came from a real scanner or a GIS.
