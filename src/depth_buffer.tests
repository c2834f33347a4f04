type Cell = Int where 0 <= it < 3

test "each cell keeps its nearest hit" (landings: List<(Cell, Sample)>) {
  var cells = List<Sample>.filled(3, sample.empty)
  keep_nearest(edit cells, landings.map(((cell, sample)) => Hit { cell, sample }))
  for cell in 0..3 {
    nearest = landings.filter(landing => landing.0 == cell).map(landing => landing.1).min()
    expect cells[cell] == (nearest else sample.empty)
  }
}

test "of two points at the same depth, the lower wins in either order" {
  low = Hit { cell: 0, sample: sample.of(5.0, -1.0) }
  high = Hit { cell: 0, sample: sample.of(5.0, 2.0) }
  var cells: List<Sample> = [sample.empty]
  keep_nearest(edit cells, each([low, high], [high, low]))
  expect cells == [low.sample]
}
