// The depth test, which is all that's remembered of a scan as it streams past.
import ./sample { Sample }

// A point that has landed on a cell of the buffer.
pub data Hit { cell: Size, sample: Sample }

// How many hits ahead a cell is fetched. A scan can land anywhere, and the buffer outgrows the
// cache.
const prefetch_distance = 24

// Leaves the nearest sample in each cell.
pub fn keep_nearest(edit cells: [Sample], hits: [Hit]) {
  claim cells.size == old cells.size
  claim every cell in 0..cells.size { is_nearest(cells[cell], cell, (old cells)[cell], hits) }

  for index, hit in hits {
    if hits.get(index + prefetch_distance) is some(later) { cells.prefetch(later.cell) }

    // Most hits lose, and not storing those lets the cores share the cache line.
    if hit.sample < cells[hit.cell] { cells[hit.cell] = hit.sample }
  }
}

// Whether `winner` is the nearest of what the cell held before and the hits on that cell.
spec fn is_nearest(winner: Int, cell: Int, before: Int, hits: [Hit]) -> Bool {
  winner <= before
    and every hit in hits {
      if hit.cell == cell { winner <= hit.sample }
    }
    and (winner == before or any hit in hits { hit.cell == cell and hit.sample == winner })
}

// The same hits leave the same buffer, in any order and however they're split into two batches.
pub fn order_is_ignored(start: [Sample], hits: [Hit], first: [Hit], second: [Hit]) -> Bool {
  proved require every hit in hits { first.has(hit) or second.has(hit) }
  proved require every hit in first { hits.has(hit) }
  proved require every hit in second { hits.has(hit) }
  claim result

  var at_once = copy start, in_batches = copy start
  keep_nearest(edit at_once, hits)
  keep_nearest(edit in_batches, first)
  keep_nearest(edit in_batches, second)
  at_once == in_batches
}
