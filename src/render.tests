import random
import vectors { vec3 }
import ./camera { Dots }
import ./points { block_size }
import ./sample { Sample }

test "blocks of any size leave the nearest point in each cell" (seed: u64) {
  // A cell is a metre square, and the slab is the 8 m from y = 0.
  dots = Dots { diameter: 0.1, max_radius: 0 }
  camera = Camera.section(vec3(0.0, 4.0, 40.0), vec3(4.0, 4.0, 0.0), 8.0, 4, dots)
  var rng = random.new(seed), exposure = Exposure.new(camera), in_view = 0
  var expected = List<Sample>.filled(2 * band_rows * 4, sample.empty)
  with Buffer = depth_buffer.new(4, 40) {
    for _ in 0..24 {
      var block = Points { has_heights: rng.below(2) == 0 }
      (count, spread) =
        ([block_size, rng.below(block_size)][rng.below(2)], [12, 70, 90][rng.below(3)])
      for _ in 0..count {
        (column, row) = (rng.below(5), rng.below(41))
        (depth, height) = (F64(rng.below(spread) - 1), 39.75 - F64(row) - F64(rng.below(2)) / 2.0)
        block.heights[block.count] = [F32(-1.0), 2.0, sample.no_height][rng.below(3)]
        shown = if block.has_heights { block.heights[block.count] } else { F32(height) }
        block.push(vec3(F64(column) + 0.5, depth, height))
        if column < 4 and row < 40 and 0.0 <= depth <= 8.0 {
          edit cell = expected[4 * row + column]
          cell = min(cell, sample.of(F32(depth), shown))
          in_view += 1
        }
      }

      exposure.add(block)
    }

    expect exposure.finish().in_view == in_view
    for band in 0..2 {
      var cells = Buffer.remove(band)
      cells.grow_to(band_rows * 4, sample.empty)
      expect cells[..] == expected.chunk(band, band_rows * 4)
    }
  }
}
