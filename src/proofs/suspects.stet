// Why every pixel that needs a fill is a suspect.
part of suspects

import ../fills { Limits, is_background }
import ../gaps { is_pinhole }
import ../sample { Sample }

spec fn depth_at(measured: Image, x: Int, y: Int) -> F32 {
  opaque

  claim result >= 0.0

  if not (0 <= x < measured.frame.width and 0 <= y < measured.frame.height) { return 0.0 }
  sample.depth(measured.sample_at(Pixel { x: u16(x), y: u16(y) }))
}

spec fn depth_in(samples: [Sample], x: Int) -> F32 {
  if 0 <= x < samples.size { sample.depth(samples[x]) } else { 0.0 }
}

// Whether neither the pixel nor the rim of any pinhole that holds it is nearer than `floor`.
spec fn is_floor(measured: Image, max_gap: Int, x: Int, y: Int, floor: F32) -> Bool {
  opaque
  0.0 <= floor <= depth_at(measured, x, y) and every hole: List<Pixel>, rim: Sample {
    if is_pinhole(measured, hole, rim, max_gap) {
      every pixel in hole {
        if pixel.x == x and pixel.y == y { floor <= sample.depth(rim) }
      }
    }
  }
}

spec fn are_depths(measured: Image, panel: Panel, row: Int, depths: Depths) -> Bool {
  opaque
  every x in 0..panel_width {
    identical(depths[x], depth_at(measured, panel.left + x, panel.top + row))
  }
}

spec fn are_floors(measured: Image, panel: Panel, row: Int, floors: Floors) -> Bool {
  opaque
  every x in 0..panel_width + 2 {
    is_floor(measured, panel.max_gap, panel.left + x - 1, panel.top + row, floors[x])
  }
}

// Whether the panel's first `rows` rows have their depths and floors.
spec fn are_known(
  measured: Image,
  panel: Panel,
  depths: [Depths],
  floors: [Floors],
  rows: Int,
) -> Bool {
  rows <= depths.size and rows <= floors.size and every row in 0..rows {
    are_depths(measured, panel, row, depths[row]) and are_floors(measured, panel, row, floors[row])
  }
}

spec fn are_nearest(measured: Image, panel: Panel, first: Int, end: Int, nearest: Depths) -> Bool {
  opaque
  every x in 0..panel_width {
    nearest[x] >= 0.0 and every row in first..end {
      nearest[x] <= depth_at(measured, panel.left + x, panel.top + row)
    }
  }
}

spec fn from_beside(beside: Floors, depths: Depths, x: Int) -> F32 {
  if not 0 <= x < panel_width { return 0.0 }
  nearer(farther(farther(beside[x], beside[x + 1]), beside[x + 2]), depths[x])
}

// Whether the first `count` columns have been raised, and nothing else has changed.
spec fn is_raised(
  before: Floors,
  beside: Floors,
  depths: Depths,
  after: Floors,
  count: Int,
) -> Bool {
  every x in 0..panel_width + 2 {
    identical(
      after[x],
      if 1 <= x <= count {
        farther(before[x], from_beside(beside, depths, x - 1))
      } else {
        before[x]
      },
    )
  }
}

spec fn has_column(words: [u64; panel_width / 64], x: Int) -> Bool {
  0 <= x < panel_width and has_bit(words[x / 64], x % 64)
}

// A run that's too long for a pinhole, and has a pixel in it, has one on its rim.
proof fn run_leaves(
  measured: Image,
  hole: [Pixel],
  rim: Sample,
  max_gap: Int,
  inside: Pixel,
  first: Int,
  end: Int,
  nearest: F32,
) {
  require is_pinhole(measured, hole, rim, max_gap),
    hole.has(inside),
    0 <= first <= inside.y < end <= measured.frame.height
  require end - first > max_gap or end == measured.frame.height
  require every y in first..end { nearest <= depth_at(measured, inside.x, y) }
  claim nearest <= sample.depth(rim)

  if not nearest <= sample.depth(rim) {
    follows_column(measured, hole, rim, max_gap, inside, first, end, first)
    follows_column(measured, hole, rim, max_gap, inside, first, end, end - 1)
  }
}

proof fn follows_column(
  measured: Image,
  hole: [Pixel],
  rim: Sample,
  max_gap: Int,
  inside: Pixel,
  first: Int,
  end: Int,
  y: Int,
) {
  require is_pinhole(measured, hole, rim, max_gap), hole.has(inside)
  require 0 <= first <= inside.y < end <= 65_535, first <= y < end
  require every row in first..end { measured.sample_at(Pixel { x: inside.x, y: u16(row) }) > rim }
  decreases max(y - inside.y, inside.y - y)
  claim hole.has(Pixel { x: inside.x, y: u16(y) })

  if y != inside.y {
    closer = if y < inside.y { y + 1 } else { y - 1 }
    follows_column(measured, hole, rim, max_gap, inside, first, end, closer)
  }
}

proof fn run_is_a_floor(
  measured: Image,
  panel: Panel,
  first: Int,
  end: Int,
  nearest: Depths,
  row: Int,
  floors: Floors,
) {
  require are_nearest(measured, panel, first, end, nearest), 0 <= first <= row < end
  require end == min(first + panel.max_gap + 1, measured.frame.height - panel.top)
  require identical(floors[0], 0.0), identical(floors[panel_width + 1], 0.0)
  require every x in 1..panel_width + 1 { identical(floors[x], nearest[x - 1]) }
  claim are_floors(measured, panel, row, floors)

  prove every x in 0..panel_width {
    is_floor(measured, panel.max_gap, panel.left + x, panel.top + row, nearest[x])
  } by {
    prove every hole: List<Pixel>, rim: Sample {
      if is_pinhole(measured, hole, rim, panel.max_gap) {
        every pixel in hole {
          if pixel.x == panel.left + x and pixel.y == panel.top + row {
            nearest[x] <= sample.depth(rim)
          }
        }
      }
    } by {
      prove every pixel in hole {
        if pixel.x == panel.left + x and pixel.y == panel.top + row {
          nearest[x] <= sample.depth(rim)
        }
      } by {
        run_leaves(
          measured,
          hole,
          rim,
          panel.max_gap,
          pixel,
          panel.top + first,
          panel.top + end,
          nearest[x],
        )
      }
    }
  }
}

// A neighbor is in the same pinhole or on its rim.
proof fn floor_spreads(
  measured: Image,
  max_gap: Int,
  from_x: Int,
  from_y: Int,
  x: Int,
  y: Int,
  floor: F32,
) {
  spec spread = nearer(floor, depth_at(measured, x, y))

  require is_floor(measured, max_gap, from_x, from_y, floor),
    -1 <= x - from_x <= 1,
    -1 <= y - from_y <= 1

  claim is_floor(measured, max_gap, x, y, spread)
}

proof fn stay_floors(
  measured: Image,
  panel: Panel,
  row: Int,
  other: Int,
  depths: Depths,
  before: Floors,
  beside: Floors,
  after: Floors,
) {
  require are_depths(measured, panel, row, depths), are_floors(measured, panel, row, before)
  require are_floors(measured, panel, other, beside), -1 <= row - other <= 1
  require is_raised(before, beside, depths, after, panel_width)
  claim are_floors(measured, panel, row, after)

  prove every x in 0..panel_width {
    is_floor(
      measured,
      panel.max_gap,
      panel.left + x,
      panel.top + row,
      from_beside(beside, depths, x),
    )
  } by {
    pair = if beside[x] > beside[x + 1] { x } else { x + 1 }
    best = if beside[pair] > beside[x + 2] { pair } else { x + 2 }
    floor_spreads(
      measured,
      panel.max_gap,
      panel.left + best - 1,
      panel.top + other,
      panel.left + x,
      panel.top + row,
      beside[best],
    )
  }
}

proof fn is_suspected(
  measured: Image,
  limits: Limits,
  panel: Panel,
  row: Int,
  depths: Depths,
  floors: Floors,
  pixel: Pixel,
) {
  spec x = pixel.x - panel.left

  require are_depths(measured, panel, row, depths), are_floors(measured, panel, row, floors)
  require panel.max_gap == limits.max_gap, 0 <= x < panel_width, pixel.y == panel.top + row
  require needs_fill(measured, limits, pixel)

  claim depths[x] - floors[x + 1] > short_of(limits.min_jump)

  prove every hole: List<Pixel>, rim: Sample {
    if is_pinhole(measured, hole, rim, limits.max_gap)
        and hole.has(pixel)
        and is_background(measured.sample_at(pixel), rim, limits.min_jump) {
      depths[x] - floors[x + 1] > short_of(limits.min_jump)
    }
  } by {
    rounding_adds_suspects(depths[x], sample.depth(rim), floors[x + 1], limits.min_jump)
  }
}

proof fn rounding_adds_suspects(depth: F32, rim: F32, floor: F32, min_jump: Jump) {
  require 0.0 <= floor <= rim, F64(rim) + min_jump < F64(depth)
  claim depth - floor > short_of(min_jump)

  prove rim <= F32.max_value()

  if depth <= F32.max_value() {
    prove F64(rim) < F64(depth)
    prove floor < depth
    prove depth - floor > 0.0
    prove F64(depth) - F64(floor) >= min_jump
  }
}
