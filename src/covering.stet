// Makes the grid that covers every point. It reads them only once, since a scan may be a pipe.
//
// As in `lowest`, the cores share the cells, and each collects a batch of points for them. The few
// points whose cell depends on the grid's corner are held until that's known.
import ./extent { Extent }
import ./grid { Grid }
import ./lowest { batch_size, ground_class, is_noise }
import ./points { Points }
import ./ruler { Place, Ruler }
import ./sheet { Mark, Rectangle, Sheet }

// Without a limit, a scan that's made of unsettled places could fill the memory. About two points
// in a million are at one, if they have six decimals or more.
const max_held = 1_000_000

pub type NoPoints {}
pub type TooManyHeld {}

// Points that have the same spot end up in the same cell, and either all count or none do.
pub data Spot { x: Place, y: Place, is_ground: Bool }

pub port Plot {
  add(marks: [Mark], unsettled: [(Spot, F64)])
  remove() -> (Sheet, Map<Spot, F64>)
}

// What's `held` is the lowest z at each spot that's unsettled.
pub locked type Survey { sheet: Sheet, held: Map<Spot, F64> }

pub fn Survey.new() -> Survey { Survey { sheet: Sheet.new(), held: Map() } }

pub Survey is Plot {
  fn add(edit self, marks: [Mark], unsettled: [(Spot, F64)]) {
    @sheet.add(marks)
    for (spot, z) in unsettled {
      if @held.size > max_held { return }
      edit lowest_z = @held.get_or_insert(spot, z)
      lowest_z = min(lowest_z, z)
    }
  }

  fn remove(edit self) -> (Sheet, Map<Spot, F64>) {
    (replace(edit @sheet, Sheet.new()), replace(edit @held, Map()))
  }
}

// The `extent` is that of all the points that one core has had, and the rest are yet to be added.
pub type Batch {
  ruler: Ruler,
  extent: Extent,
  marks: List<Mark> = [],
  unsettled: List<(Spot, F64)> = [],
}

pub fn Batch.new(ruler: Ruler) -> Batch { Batch { ruler, extent: Extent.new() } }

pub fn Batch.add(edit self, points: Points) {
  @extent.add_points(points)
  for i in 0..points.count {
    if is_noise(points.classes[i]) { continue }
    (z, is_ground) = (points.zs[i], points.classes[i] == ground_class)
    match (@ruler.place(points.xs[i]), @ruler.place(points.ys[i])) {
      (:cell(column), :cell(row)) => @marks.push(Mark { column, row, z, is_ground })
      (x, y) => @unsettled.push((Spot { x, y, is_ground }, z))
    }
  }

  if @marks.size + @unsettled.size >= batch_size {
    Plot.add(@marks, @unsettled)
    @marks.clear()
    @unsettled.clear()
  }
}

// Returns the grid, and the exact decimals of its southwest corner.
pub fn finish(batches: [Batch], ruler: Ruler) -> (Grid, (Text, Text)) {
  var extent = Extent.new()
  for batch in batches {
    extent.add(batch.extent)
    Plot.add(batch.marks, batch.unsettled)
  }

  if extent.count == 0 { fail NoPoints {} }
  cover = ruler.cover(extent.x, extent.y)
  var (cells, held) = Plot.remove()
  if held.size > max_held { fail TooManyHeld {} }
  cells.add(held.map((spot, z) => Mark {
    column: cover.column_of(spot.x),
    row: cover.row_of(spot.y),
    z,
    is_ground: spot.is_ground,
  }))

  (lattice, west, south) = (cover.lattice, cover.first_column, cover.first_row)
  wanted = Rectangle { west, east: west + lattice.columns, south, north: south + lattice.rows }
  (Grid { lattice, elevations: cells.cut(wanted) }, (ruler.decimals(west), ruler.decimals(south)))
}
