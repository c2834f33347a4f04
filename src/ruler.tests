import random
import ./centimetres { metres }

fn at(coordinate: F64) -> Range { Range { low: coordinate, high: coordinate } }

test "a line's decimals are exact, however many there are" {
  expect Ruler { cell_size: 0.1 }.decimals(7_120_007) == "712000.7"
  expect [0, 1, -1, 4, -40].map(line => Ruler { cell_size: 0.025 }.decimals(line))
    == ["0", "0.025", "-0.025", "0.1", "-1"]
  expect [0, -3, 10].map(line => Ruler { cell_size: 200.0 }.decimals(line)) == ["0", "-600", "2000"]
  expect Ruler { cell_size: 1e-9 }.decimals(12) == "0.000000012"
  expect Ruler { cell_size: 0.3333333333333333 }.decimals(2_136_001) == "712000.3333333332621333"
}

test "a cover runs from the cell of the least coordinate to that of the greatest" (seed: u64) {
  var rng = random.new(seed)
  cell = 1 + rng.below(10.pow(1 + rng.below(4)))
  (west, south) = (rng.below(10.pow(rng.below(11))) - 50, 50 - rng.below(10.pow(rng.below(11))))
  (east, north) = (west + rng.below(5 * cell), south + rng.below(5 * cell))
  cover = Ruler { cell_size: metres(cell) }.cover(
    Range { low: metres(west), high: metres(east) },
    Range { low: metres(south), high: metres(north) },
  )

  (first_column, first_row) = (west.floor_div(cell), south.floor_div(cell))
  expect cover == Cover {
    lattice: Lattice {
      west: metres(first_column * cell),
      south: metres(first_row * cell),
      cell_size: metres(cell),
      columns: east.floor_div(cell) - first_column + 1,
      rows: north.floor_div(cell) - first_row + 1,
    },
    first_column,
    first_row,
  }
}

test "a cover holds a point that's a micrometre short of a line, and a smaller one doesn't" {
  ruler = Ruler { cell_size: each(1.0, 0.1, 0.3, 5000.0) }
  for line in -20..20 {
    x = ruler.metres(line) - 1e-6
    for nearby in [x.nextafter(-1e9), x, x.nextafter(1e9)] {
      cover = ruler.cover(at(nearby), at(0.0))
      lattice = cover.lattice
      expect lattice.cell_at(nearby, 0.0) == lattice.columns - 1
      narrower = Lattice { ..lattice, west: ruler.metres(cover.first_column + 1) }
      expect narrower.cell_at(nearby, 0.0) is none
    }
  }
}

test "a cover has at most 100 million cells, and no side beyond a billion metres" {
  ruler = Ruler { cell_size: 1.0 }
  side = Range { low: 0.0, high: 9999.9 }
  expect ruler.cover(side, side).lattice.size() == 100_000_000
  expect ruler.cover(side, Range { low: 0.0, high: 10_000.0 }) fails Problem.too_large

  expect ruler.cover(at(-1e9), at(999_999_999.9)).lattice.size() == 1
  far = at(each(1e9, -1_000_000_000.1, 1e300, -1e300))
  expect ruler.cover(far, at(0.0)) fails Problem.too_far
  expect ruler.cover(at(0.0), far) fails Problem.too_far
}

test "cells can be as small as a coordinate can tell apart" {
  expect Ruler { cell_size: 1e-9 }.cover(at(712000.5), at(0.0)).first_column == 712_000_500_000_000
  expect Ruler { cell_size: 1e-12 }.cover(at(712000.5), at(0.0)) fails Problem.too_fine
  expect Ruler { cell_size: 1e-320 }.cover(at(0.0), at(0.0)) fails Problem.too_fine
}

test "a place is in the cell that a grid puts it in, however far away the corner is" (seed: u64) {
  var rng = random.new(seed)
  cell_size = F64.from_decimal(1 + rng.below(10.pow(rng.below(6))), rng.below(10) - 7)
  ruler = Ruler { cell_size }
  lines = min(1e9 / cell_size, 1e14).to_int_clamped() - 1
  for _ in 0..100 {
    line = (rng.below(2 * lines) - lines) / 10.pow(rng.below(3) * rng.below(7))
    first = max(line - 2 - rng.below(10.pow(rng.below(9)) * 9 / 10 + 1), -lines)
    nudge = (rng.float() - 0.5) * 0.1.powi(rng.below(14)) * min(cell_size, 1.0)
    x = ruler.metres(line) - slack_for(cell_size) + nudge
    if line <= first { continue }

    range = Range { low: ruler.metres(first) + cell_size / 2.0, high: x }
    across = ruler.cover(range, at(0.0))
    expect across.column_of(ruler.place(x)) == first + (try across.lattice.cell_at(x, 0.0))
    expect ruler.cover(at(0.0), range).row_of(ruler.place(x)) == across.column_of(ruler.place(x))
  }
}

test "a survey's point that's on a line is settled at once" {
  ruler = Ruler { cell_size: each(0.001, 0.3, 1.0, 25.0, 1e6) }
  line = (each(0.0, -712e3, 9650e3) / ruler.cell_size).to_int_clamped()
  expect ruler.place(ruler.metres(line)) == :cell(line)
  expect ruler.place(ruler.metres(line) - 1e-6) is :unsettled(_)
}
