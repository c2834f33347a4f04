// The depth test, which is all that's remembered of a scan as it streams past.
//
// The cores share one buffer, which is cut into bands of rows that each have a lock. A core sorts
// its hits into a bin for each band, and takes a band's lock only when that bin is full.
import masks
import ./image { band_rows }
import ./points { Count, block_size }
import ./sample { Sample }

// Where a block of points has landed. `marks` has a bit for each point that's to be drawn, and the
// numbers of the others mean nothing. The depths and the heights are the halves of their samples.
pub data Landings {
  columns: [u32; block_size] = [0; block_size],
  rows: [u32; block_size] = [0; block_size],
  depths: [u32; block_size] = [0; block_size],
  heights: [u32; block_size] = [0; block_size],
  marks: [u8; block_size / 8] = [0; block_size / 8],
}

// Vectors work on groups of 16 points.
pub type GroupStart = Int where 0 <= it <= block_size - 16

// Where one point has landed, as the claims see it.
pub spec data Landing { band: Int, cell: Int, sample: Int }

pub spec fn Landing.of(width: Int, column: u32, row: u32, depth: u32, height: u32) -> Landing {
  Landing {
    band: row / band_rows,
    cell: row % band_rows * width + column,
    sample: depth * (1 << 32) + height,
  }
}

// Whether `other` can't win its cell without this one winning too.
pub spec fn Landing.covers(self, other: Landing) -> Bool {
  @band == other.band and @cell == other.cell and @sample <= other.sample
}

pub spec fn is_set(marks: [u8; block_size / 8], i: Int) -> Bool {
  opaque
  0 <= i < block_size and (marks[i / 8] >> (i % 8)) & 1 == 1
}

// The landing of point `i` in a buffer of that width, if it's marked.
pub spec fn Landings.at(self, width: Int, i: Int) -> Landing? {
  if not (0 <= i < block_size and is_set(@marks, i)) { return none }
  Landing.of(width, @columns[i], @rows[i], @depths[i], @heights[i])
}

pub spec fn Landings.has(self, width: Int, landing: Landing) -> Bool {
  any i in 0..block_size { @at(width, i) == landing }
}

pub spec fn Landings.has_same_numbers(self, other: Landings) -> Bool {
  @columns == other.columns
    and @rows == other.rows
    and @depths == other.depths
    and @heights == other.heights
}

pub spec fn Landings.is_same_at(self, other: Landings, i: Int) -> Bool {
  0 <= i < block_size
    and is_set(@marks, i) == is_set(other.marks, i)
    and @columns[i] == other.columns[i]
    and @rows[i] == other.rows[i]
    and @depths[i] == other.depths[i]
    and @heights[i] == other.heights[i]
}

pub simd fn Landings.count(self) -> Int {
  claim (result == 0) == every i in 0..block_size { not is_set(@marks, i) }

  var count = 0
  for word in 0..block_size / 64 {
    invariant count >= 0
    invariant (count == 0) == every i in 0..64 * word { not is_set(@marks, i) }

    bits = word_of(@marks, word)
    prove (bits.count_ones() == 0) == (bits == 0)
    prove bits == 0 or is_set(@marks, 64 * word + masks.first_set_bit(bits))
    count += bits.count_ones()
  }

  count
}

inline fn word_of(marks: [u8; block_size / 8], word: Int) -> u64 {
  require 0 <= word < block_size / 64
  claim every i in 64 * word..64 * word + 64 { is_set(marks, i) == has_bit(result, i - 64 * word) }

  bits = marks.load_le64(8 * word)

  prove every k in 0..64 {
    has_bit(bits, k) == ((u8.wrap(bits >> (8 * (k / 8))) >> (k % 8)) & 1 == 1)
  } by bits

  bits
}

// Sets the marks of the eight points from `first` on.
pub inline fn set_eight(edit marks: [u8; block_size / 8], first: Int, is_marked: fn(Int) -> Bool) {
  require 0 <= first < block_size, first % 8 == 0
  claim every i in 0..block_size {
    is_set(marks, i)
      == if first <= i < first + 8 { is_marked(i - first) } else { is_set(old marks, i) }
  }

  var bits: u8 = 0
  for k in 0..8 {
    invariant every j in 0..8 { ((bits >> j) & 1 == 1) == (j < k and is_marked(j)) }

    bits |= if is_marked(k) { u8(1) << k } else { 0 }
  }

  marks[first / 8] = bits
}

// The marks of the group from `first` on.
pub inline fn sixteen(marks: [u8; block_size / 8], first: GroupStart) -> u16 {
  require first % 16 == 0
  claim every i in first..first + 16 { is_set(marks, i) == has_bit(result, i - first) }

  bits = marks.load_le16(first / 8)
  prove every byte in 0..2 { marks[first / 8 + byte] == u8.wrap(bits >> (8 * byte)) }

  bits
}

// Unmarks those of the group that have no bit in `kept`.
pub inline fn keep_sixteen(edit marks: [u8; block_size / 8], first: GroupStart, kept: u16) {
  require first % 16 == 0
  claim every i in 0..block_size {
    is_set(marks, i)
      == (is_set(old marks, i) and (not first <= i < first + 16 or has_bit(kept, i - first)))
  }

  bits = sixteen(marks, first) & kept
  marks.store_le16(first / 8, bits)
}

pub inline fn Landings.unmark_from(edit self, first: Count) {
  claim @has_same_numbers(old self)
  claim every i in 0..block_size { is_set(@marks, i) == (i < first and is_set(old @marks, i)) }

  if first == block_size { return }
  @marks[first / 8] &= (u8(1) << (first % 8)) - 1
  @marks[first / 8 + 1..].fill(0)
}

// Goes through the marked points. `bits` is those that are left of one word's.
pub type Cursor { word: Int where 0 <= it < block_size / 64, bits: u64 }

pub inline fn Cursor.new(marks: [u8; block_size / 8]) -> Cursor {
  claim every i: Int { result.has(marks, i) == is_set(marks, i) }

  Cursor { word: 0, bits: word_of(marks, 0) }
}

// Whether point `i` is still to come.
pub spec fn Cursor.has(self, marks: [u8; block_size / 8], i: Int) -> Bool {
  opaque
  has_bit(@bits, i - 64 * @word) or i >= 64 * @word + 64 and is_set(marks, i)
}

pub inline fn Cursor.next(edit self, marks: [u8; block_size / 8]) -> Int? {
  claim if result is some(found) {
    0 <= found < block_size and (old self).has(marks, found)
  } else {
    every i in 0..block_size { not (old self).has(marks, i) }
  }

  claim every i in 0..block_size { @has(marks, i) == ((old self).has(marks, i) and result != i) }

  while @bits == 0 {
    invariant every i in 0..block_size { @has(marks, i) == (old self).has(marks, i) }

    if @word == block_size / 64 - 1 { return none }
    @word += 1
    @bits = word_of(marks, @word)
  }

  found = 64 * @word + masks.first_set_bit(@bits)
  @bits = masks.clear_first_set_bit(@bits)
  found
}

// A point that has landed on a cell of a band.
pub data Hit { cell: Size, sample: Sample }

pub port Buffer {
  add(band: Int, hits: [Hit])
  remove(band: Int) -> List<Sample>
}

pub spec fn is_among(landing: Landing, hits: [Hit]) -> Bool {
  any hit in hits { hit.cell == landing.cell and hit.sample == landing.sample }
}

pub spec fn was_sent(landing: Landing) -> Bool {
  any Buffer.add(band, hits) returned _ { band == landing.band and is_among(landing, hits) }
}

// A band has no cells until something lands on it.
pub locked type Band { size: Size, cells: List<Sample> = [] }

pub fn new(width: Size, height: Size) -> List<Band> {
  List.filled_by(height.ceil_div(band_rows), _ => Band { size: band_rows * width })
}

pub Band is Buffer {
  fn add(edit self, _band: Int, hits: [Hit]) {
    claim every cell in 0..@cells.size {
      is_nearest(@cells[cell], cell, (old @cells).get(cell) else sample.empty, hits)
    }

    claim @cells.size >= old @cells.size, every hit in hits { hit.cell < @cells.size }

    if @cells.is_empty() { @cells = List<Sample>.filled(@size, sample.empty) }
    keep_nearest(edit @cells, hits)
  }

  fn remove(edit self, _band: Int) -> List<Sample> {
    claim result == old @cells

    @cells.take()
  }
}

const bin_size = 512

// The hits that one core has yet to add to the buffer. `ends` is where each bin's next one goes.
pub type Bins { pub readonly width: u32, hits: List<Hit>, ends: List<u32> }
  claim are_bins(@hits, @ends)

spec fn are_bins(hits: [Hit], ends: [u32]) -> Bool {
  hits.size == ends.size * bin_size
    and every band, end in ends { band * bin_size <= end < (band + 1) * bin_size }
}

spec fn is_binned(hits: [Hit], ends: [u32], landing: Landing) -> Bool {
  opaque
  0 <= landing.band < ends.size and any k in landing.band * bin_size..ends[landing.band] {
    0 <= k < hits.size and hits[k].cell == landing.cell and hits[k].sample == landing.sample
  }
}

pub spec fn Bins.holds(self, landing: Landing) -> Bool { is_binned(@hits, @ends, landing) }

pub fn Bins.new(width: Size, height: Size) -> Bins {
  claim result.width == width, every landing: Landing { not result.holds(landing) }

  count = height.ceil_div(band_rows)
  Bins {
    width: u32(width),
    hits: List.filled(count * bin_size, Hit { cell: 0, sample: 0 }),
    ends: List.filled_by(count, band => u32(band * bin_size)),
  }
}

pub simd fn Bins.add(edit self, landings: Landings) {
  claim @width == old @width

  // Nothing is lost or made up.
  claim every landing: Landing {
    (@holds(landing) or was_sent(landing))
      == ((old self).holds(landing) or landings.has(@width, landing))
  }

  width = Int(@width)
  edit hits = @hits[..]
  edit ends = @ends[..]
  var cursor = Cursor.new(landings.marks)
  while cursor.next(landings.marks) is some(i) {
    invariant every k in 0..block_size {
      if cursor.has(landings.marks, k) { is_set(landings.marks, k) }
    }

    invariant every landing: Landing {
      (is_binned(hits, ends, landing) or was_sent(landing))
        == ((old self).holds(landing) or any k in 0..block_size {
          not cursor.has(landings.marks, k) and landings.at(width, k) == landing
        })
    }

    row = Int(landings.rows[i])
    hit = Hit {
      cell: row % band_rows * width + landings.columns[i],
      sample: sample.of_bits(landings.depths[i], landings.heights[i]),
    }

    prove landings.at(width, i)
      == Landing { band: row / band_rows, cell: hit.cell, sample: hit.sample }
    add_to_bin(edit hits, edit ends, row / band_rows, hit)
  }
}

inline fn add_to_bin(edit hits: [Hit], edit ends: [u32], band: Size, hit: Hit) {
  proved require are_bins(hits, ends)
  claim are_bins(hits, ends)
  claim every landing: Landing {
    (is_binned(hits, ends, landing) or was_sent(landing))
      == (is_binned(old hits, old ends, landing)
        or landing == Landing { band, cell: hit.cell, sample: hit.sample })
  }

  end = Int(ends[band]) + 1
  hits[end - 1] = hit
  ends[band] = u32(end)
  hits.prefetch(end + 4)

  if end % bin_size == 0 {
    Buffer.add(band, hits[end - bin_size..end])
    ends[band] -= bin_size
  }
}

pub fn Bins.flush(self) {
  claim every landing: Landing { was_sent(landing) == @holds(landing) }

  for band, end in @ends {
    if end > band * bin_size { Buffer.add(band, @hits[band * bin_size..end]) }
  }
}

// How many hits ahead a cell is fetched. A scan can land anywhere, and the buffer outgrows the
// cache.
const prefetch_distance = 48

// Leaves the nearest sample in each cell.
pub fn keep_nearest(edit cells: [Sample], hits: [Hit]) {
  claim cells.size == old cells.size, every hit in hits { hit.cell < cells.size }
  claim every cell in 0..cells.size { is_nearest(cells[cell], cell, (old cells)[cell], hits) }

  for hit in hits.first_items(prefetch_distance) { cells.prefetch(hit.cell) }
  for index, hit in hits {
    if hits.get(index + prefetch_distance) is some(later) { cells.prefetch(later.cell) }
    cells[hit.cell] = min(cells[hit.cell], hit.sample)
  }
}

// Whether `winner` is the nearest of what the cell held before and the hits on that cell.
spec fn is_nearest(winner: Int, cell: Int, before: Int, hits: [Hit]) -> Bool {
  winner <= before
    and every hit in hits {
      if hit.cell == cell { winner <= hit.sample }
    }
    and (winner == before or any hit in hits { hit.cell == cell and hit.sample == winner })
}

// The same hits leave the same buffer, in any order and however they're split into two batches.
pub fn order_is_ignored(start: [Sample], hits: [Hit], first: [Hit], second: [Hit]) -> Bool {
  proved require every hit in hits { first.has(hit) or second.has(hit) }
  proved require every hit in first { hits.has(hit) }
  proved require every hit in second { hits.has(hit) }
  claim result

  var at_once = copy start, in_batches = copy start
  keep_nearest(edit at_once, hits)
  keep_nearest(edit in_batches, first)
  keep_nearest(edit in_batches, second)
  at_once == in_batches
}
