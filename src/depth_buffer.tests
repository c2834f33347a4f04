import cores

type Cell = Int where 0 <= it < 3

test "each cell keeps its nearest hit" (landings: List<(Cell, Sample)>) {
  var cells = List<Sample>.filled(3, sample.empty)
  keep_nearest(edit cells, landings.map(((cell, sample)) => Hit { cell, sample }))
  for cell in 0..3 {
    nearest = landings.filter(landing => landing.0 == cell).map(landing => landing.1).min()
    expect cells[cell] == (nearest else sample.empty)
  }
}

test "of two points at the same depth, the lower wins in either order" {
  low = Hit { cell: 0, sample: sample.of(5.0, -1.0) }
  high = Hit { cell: 0, sample: sample.of(5.0, 2.0) }
  var cells: List<Sample> = [sample.empty]
  keep_nearest(edit cells, each([low, high], [high, low]))
  expect cells == [low.sample]
}

// Each of three cores lands on every cell of two bands, and is the nearest on a third of them.
fn land_everywhere(core: Int, width: Size, height: Size) -> Bool {
  var bins = Bins.new(width, height), landings = Landings { marks: [0xff; block_size / 8] }
  for first in 0..width * height by block_size {
    for i in 0..block_size {
      (landings.columns[i], landings.rows[i]) = (u32((first + i) % width), u32((first + i) / width))
      landings.depths[i] = F32((first + i + core) % 3).bits()
      landings.heights[i] = F32(first + i).ordered_bits()
    }

    bins.add(landings)
  }

  bins.flush()
  true
}

test "no hit is lost when several cores overflow their bins" with Buffer = new(72, 2 * band_rows) {
  _ = cores.map([0, 1, 2], core => land_everywhere(core, 72, 2 * band_rows))
  expect Buffer.remove(0) + Buffer.remove(1)
    == List.filled_by(144 * band_rows, cell => sample.of(0.0, F32(cell)))
}
