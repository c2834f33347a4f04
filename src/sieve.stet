// Drops most hidden points before they cost a trip to the shared depth buffer.
//
// Each core has a sieve, which remembers for each cell roughly how near the nearest point that it
// has passed is. In a large scan, nine points in ten are plainly behind that one.
import masks
import ./camera { Camera }
import ./depth_buffer { Cursor, GroupStart, Landing, Landings, is_set }
import ./image { band_rows }
import ./points { Points, block_size }

// In a larger picture, too few points share a cell to pay for a sieve.
const max_cells = 1 << 22

// `cells` and `own` are the cell and the grade of each point in the latest block.
pub type Sieve {
  width: u32,
  grades: List<u16>,
  cells: [u32; block_size] = [0; block_size],
  own: [u16; block_size] = [0; block_size],
}

pub fn Sieve.new(camera: Camera) -> Sieve? {
  claim if result is some(sieve) {
    sieve.fits(camera) and every landing: Landing { not sieve.hides(landing) }
  }

  (width, height) = (camera.buffer_width(), camera.buffer_height())
  if width * height > max_cells { return none }
  Sieve { width: u32(width), grades: List<u16>.filled(width * height, 0) }
}

pub spec fn Sieve.fits(self, camera: Camera) -> Bool {
  @width == camera.buffer_width() and @width * camera.buffer_height() <= max_cells
}

// Whether it would drop a point that lands there.
pub spec fn Sieve.hides(self, landing: Landing) -> Bool { is_behind(@grades, @width, landing) }

spec fn is_behind(grades: [u16], width: Int, landing: Landing) -> Bool {
  opaque
  0 <= landing.cell < band_rows * width
    and (grades.get(index_of(width, landing)) else 0) > grade_of(landing.sample >> 32)
}

spec fn index_of(width: Int, landing: Landing) -> Int {
  landing.band * band_rows * width + landing.cell
}

// Does what `Camera.project` does, and then unmarks the points that are sure to be hidden. Returns
// how many were in view. The caller has to draw all that are still marked.
pub fn Sieve.project(edit self, camera: Camera, points: Points, edit landings: Landings) -> Int {
  proved require @fits(camera)
  claim @fits(camera)
  claim if result == 0 {
    every landing: Landing { not landings.has(camera.buffer_width(), landing) }
  }

  claim every landing: Landing {
    if landings.has(@width, landing) { camera.sees(points, landing) }
  }

  claim every landing: Landing {
    if camera.sees(points, landing) { landings.has(@width, landing) or (old self).hides(landing) }
  }

  // It only comes to hide a point when it passes one that covers it.
  claim every landing: Landing {
    if @hides(landing) {
      (old self).hides(landing)
        or any passed: Landing { landings.has(@width, passed) and passed.covers(landing) }
    }
  }

  @look_up_all(camera, points, edit landings)
  in_view = landings.count()
  if in_view != 0 { @sift(edit landings) }

  in_view
}

simd fn Sieve.look_up_all(edit self, camera: Camera, points: Points, edit landings: Landings) {
  proved require @fits(camera)
  claim @width == old @width, @grades == old @grades, camera.has_projected_all(points, landings)
  claim every i in 0..block_size { @has_looked_up(landings, i) }

  for group in 0..(points.count + 15) / 16 {
    invariant every i in 0..16 * group {
      camera.has_projected(points, landings, i) and @has_looked_up(landings, i)
    }

    camera.project_group(points, 16 * group, edit landings)
    @look_up(landings, 16 * group, proof_only(camera.buffer_height()))
  }

  landings.unmark_from(points.count)
}

spec fn Sieve.has_looked_up(self, landings: Landings, i: Int) -> Bool {
  0 <= i < block_size
    and if is_set(landings.marks, i) {
      landings.columns[i] < @width
        and @cells[i] == landings.rows[i] * @width + landings.columns[i]
        and @own[i] == grade_of(landings.depths[i])
    }
}

// The sieve outgrows the cache, so this starts to fetch the grades for a group of points, which
// then arrive while the next groups are being projected.
inline fn Sieve.look_up(edit self, landings: Landings, first: GroupStart, height: ProofOnly<Int>) {
  require first % 16 == 0
  proved require @width * height <= max_cells,
    every i in first..first + 16 {
      if is_set(landings.marks, i) { landings.columns[i] < @width and landings.rows[i] < height }
    }

  claim @width == old @width, @grades == old @grades
  claim every i in 0..first { @cells[i] == (old @cells)[i] and @own[i] == (old @own)[i] }
  claim every i in first..first + 16 { @has_looked_up(landings, i) }

  marks = depth_buffer.sixteen(landings.marks, first)
  var cells = [u32(0); 16]

  // This only wraps for a point that isn't marked.
  for k in 0..16 {
    cells[k] = landings.rows[first + k] *% @width +% landings.columns[first + k]
  }

  for k in 0..16 {
    @cells[first + k] = if (u32(marks) & (u32(1) << k)) != 0 { cells[k] } else { 0 }
  }

  for k in 0..16 { @own[first + k] = grade(landings.depths[first + k]) }

  // This runs a group behind, so that it needn't wait for the stores above.
  grades = @grades[..]
  for k in 0..16 { grades.prefetch(@cells[max(first - 16, 0) + k]) }
}

simd fn Sieve.sift(edit self, edit landings: Landings) {
  proved require every i in 0..block_size { @has_looked_up(landings, i) }
  claim @width == old @width, landings.has_same_numbers(old landings)
  claim every i in 0..block_size {
    if (old landings).at(@width, i) is some(landing) {
      is_set(landings.marks, i) or (old self).hides(landing)
    } else {
      not is_set(landings.marks, i)
    }
  }

  claim every landing: Landing {
    if @hides(landing) {
      (old self).hides(landing)
        or any passed: Landing { landings.has(@width, passed) and passed.covers(landing) }
    }
  }

  edit grades = @grades[..]
  for group in 0..block_size / 16 {
    invariant every i in 0..block_size {
      is_set(landings.marks, i)
        == (is_set((old landings).marks, i)
          and (i >= 16 * group or @own[i] >= (grades.get(@cells[i]) else 0)))
    }

    first = 16 * group
    var best = [u16(0); 16]
    for k in 0..16 {
      invariant every j in 0..k { best[j] == (grades.get(@cells[first + j]) else 0) }

      best[k] = grades[@cells[first + k]]
    }

    depth_buffer.keep_sixteen(
      edit landings.marks,
      first,
      masks.bitmask_x16(k => @own[first + k] >= best[k]),
    )
  }

  var cursor = Cursor.new(landings.marks)
  while cursor.next(landings.marks) is some(i) {
    invariant every k in 0..block_size {
      if cursor.has(landings.marks, k) { is_set(landings.marks, k) }
    }

    spec before = grades
    grades[@cells[i]] = @own[i]
    proof hides_only_covered(
      before,
      grades,
      @width,
      landings.columns[i],
      landings.rows[i],
      landings.depths[i],
      landings.heights[i],
    )
  }
}

proof fn hides_only_covered(
  before: [u16],
  after: [u16],
  width: Int,
  column: u32,
  row: u32,
  depth: u32,
  height: u32,
) {
  spec (passed, at) = (Landing.of(width, column, row, depth, height), row * width + column)

  require column < width, at < after.size, after.size == before.size, after[at] == grade_of(depth)
  require every other in 0..after.size { other == at or after[other] == before[other] }

  claim every landing: Landing {
    if is_behind(after, width, landing) {
      is_behind(before, width, landing) or passed.covers(landing)
    }
  }
}

// A grade never rises with depth. It falls by 4,096 for each doubling, from 12.5 cm to 8 km.
inline fn grade(depth_bits: u32) -> u16 {
  claim result == grade_of(depth_bits)

  nearest: u32 = (127 - 3) << 12
  u16(nearest + 0xffff - (depth_bits >> 11).clamp(nearest, nearest + 0xffff))
}

spec fn grade_of(depth_bits: Int) -> Int {
  0xffff - min(max((depth_bits >> 11) - ((127 - 3) << 12), 0), 0xffff)
}
