// The depth test, which is all that's remembered of a scan as it streams past.
//
// The cores share one buffer, which is cut into bands of rows that each have a lock. A core sorts
// its hits into a bin for each band, and takes a band's lock only when that bin is full.
import masks
import ./image { band_rows }
import ./points { Count, block_size }
import ./sample { Sample }

// Where a block of points has landed. `marks` has a bit for each point that's to be drawn, and the
// numbers of the others mean nothing. The depths and the heights are the halves of their samples.
pub data Landings {
  columns: [u32; block_size] = [0; block_size],
  rows: [u32; block_size] = [0; block_size],
  depths: [u32; block_size] = [0; block_size],
  heights: [u32; block_size] = [0; block_size],
  marks: [u8; block_size / 8] = [0; block_size / 8],
}

// Vectors work on groups of 16 points.
pub type GroupStart = Int where 0 <= it <= block_size - 16

pub simd fn Landings.count(self) -> Int {
  var count = 0
  for word in 0..block_size / 64 { count += @marks.load_le64(8 * word).count_ones() }
  count
}

pub inline fn Landings.unmark_from(edit self, first: Count) {
  if first == block_size { return }
  @marks[first / 8] &= (u8(1) << (first % 8)) - 1
  @marks[first / 8 + 1..].fill(0)
}

pub inline fn Landings.each_marked(self, visit: fn(Int)) {
  for word in 0..block_size / 64 {
    var left = @marks.load_le64(8 * word)
    while left != 0 {
      visit(64 * word + masks.first_set_bit(left))
      left = masks.clear_first_set_bit(left)
    }
  }
}

// A point that has landed on a cell of a band.
pub data Hit { cell: Size, sample: Sample }

pub port Buffer {
  add(band: Int, hits: [Hit])
  remove(band: Int) -> List<Sample>
}

// A band has no cells until something lands on it.
pub locked type Band { size: Size, cells: List<Sample> = [] }

pub fn new(width: Size, height: Size) -> List<Band> {
  List.filled_by(height.ceil_div(band_rows), _ => Band { size: band_rows * width })
}

pub Band is Buffer {
  fn add(edit self, _band: Int, hits: [Hit]) {
    if @cells.is_empty() { @cells = List<Sample>.filled(@size, sample.empty) }
    keep_nearest(edit @cells, hits)
  }

  fn remove(edit self, _band: Int) -> List<Sample> { @cells.take() }
}

const bin_size = 512

// The hits that one core has yet to add to the buffer. `ends` is where each bin's next one goes.
pub type Bins { width: u32, hits: List<Hit>, ends: List<u32> }

pub fn Bins.new(width: Size, height: Size) -> Bins {
  count = height.ceil_div(band_rows)
  Bins {
    width: u32(width),
    hits: List.filled(count * bin_size, Hit { cell: 0, sample: 0 }),
    ends: List.filled_by(count, band => u32(band * bin_size)),
  }
}

pub simd fn Bins.add(edit self, landings: Landings) {
  width = Int(@width)
  edit hits = @hits[..]
  edit ends = @ends[..]
  landings.each_marked(i => {
    row = Int(landings.rows[i])
    band = row / band_rows
    end = Int(ends[band]) + 1
    hits[end - 1] = Hit {
      cell: row % band_rows * width + landings.columns[i],
      sample: sample.of_bits(landings.depths[i], landings.heights[i]),
    }

    ends[band] = u32(end)
    hits.prefetch(end + 4)
    if end % bin_size == 0 {
      Buffer.add(band, hits[end - bin_size..end])
      ends[band] -= bin_size
    }
  })
}

pub fn Bins.flush(self) {
  for band, end in @ends {
    if end > band * bin_size { Buffer.add(band, @hits[band * bin_size..end]) }
  }
}

// How many hits ahead a cell is fetched. A scan can land anywhere, and the buffer outgrows the
// cache.
const prefetch_distance = 48

// Leaves the nearest sample in each cell.
pub fn keep_nearest(edit cells: [Sample], hits: [Hit]) {
  claim cells.size == old cells.size
  claim every cell in 0..cells.size { is_nearest(cells[cell], cell, (old cells)[cell], hits) }

  for hit in hits.first_items(prefetch_distance) { cells.prefetch(hit.cell) }
  for index, hit in hits {
    if hits.get(index + prefetch_distance) is some(later) { cells.prefetch(later.cell) }
    cells[hit.cell] = min(cells[hit.cell], hit.sample)
  }
}

// Whether `winner` is the nearest of what the cell held before and the hits on that cell.
spec fn is_nearest(winner: Int, cell: Int, before: Int, hits: [Hit]) -> Bool {
  winner <= before
    and every hit in hits {
      if hit.cell == cell { winner <= hit.sample }
    }
    and (winner == before or any hit in hits { hit.cell == cell and hit.sample == winner })
}

// The same hits leave the same buffer, in any order and however they're split into two batches.
pub fn order_is_ignored(start: [Sample], hits: [Hit], first: [Hit], second: [Hit]) -> Bool {
  proved require every hit in hits { first.has(hit) or second.has(hit) }
  proved require every hit in first { hits.has(hit) }
  proved require every hit in second { hits.has(hit) }
  claim result

  var at_once = copy start, in_batches = copy start
  keep_nearest(edit at_once, hits)
  keep_nearest(edit in_batches, first)
  keep_nearest(edit in_batches, second)
  at_once == in_batches
}
