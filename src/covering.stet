// Makes the grid that covers every point. It reads them only once, since a scan may be a pipe.
//
// So unlike in `cornered`, the cells are on a sheet that grows, and the few points whose cell
// depends on the grid's corner are held until that's known.
import ./asc { Printout }
import ./extent { Extent }
import ./lowest { Candidate, batch_size, each_candidate }
import ./points { Points }
import ./ruler { Place, Ruler }
import ./sheet { Address, Rectangle, Sheet }

// Without a limit, a scan that's made of unsettled places could fill the memory. About two points
// in a million are at one, if they have six decimals or more.
const max_held = 1_000_000

pub table Problem | message: LogLine {
  no_points       | "the scans have no points"
  too_many_held   | "over a million points are a micrometre short of a cell's side, so give --from and --to"
}

// Points that have the same spot end up in the same cell, and either all count or none do.
pub data Spot { x: Place, y: Place, is_ground: Bool }

pub port Cells {
  add(candidates: [Candidate<Address>], unsettled: [(Spot, F64)])
  remove() -> (Sheet, Map<Spot, F64>)
}

// What's `held` is the lowest z at each spot that's unsettled.
pub locked type SharedCells { sheet: Sheet, held: Map<Spot, F64> }

pub fn SharedCells.new() -> SharedCells { SharedCells { sheet: Sheet.new(), held: Map() } }

pub SharedCells is Cells {
  fn add(edit self, candidates: [Candidate<Address>], unsettled: [(Spot, F64)]) {
    @sheet.add(candidates)
    for (spot, z) in unsettled {
      if @held.size > max_held { return }
      edit lowest_z = @held.get_or_insert(spot, z)
      lowest_z = min(lowest_z, z)
    }
  }

  fn remove(edit self) -> (Sheet, Map<Spot, F64>) {
    (replace(edit @sheet, Sheet.new()), replace(edit @held, Map()))
  }
}

// The `extent` is that of all the points that one core has had, and the rest are yet to be added.
pub type Batch {
  ruler: Ruler,
  extent: Extent,
  candidates: List<Candidate<Address>> = [],
  unsettled: List<(Spot, F64)> = [],
}

pub fn Batch.new(ruler: Ruler) -> Batch { Batch { ruler, extent: Extent.new() } }

pub fn Batch.add(edit self, points: Points) {
  @extent.add_points(points)
  each_candidate(points, (x, y, z, is_ground) => match (@ruler.place(x), @ruler.place(y)) {
    (:cell(column), :cell(row)) =>
      @candidates.push(Candidate { z, cell: Address { column, row }, is_ground })
    (across, up) => @unsettled.push((Spot { x: across, y: up, is_ground }, z))
  })

  if @candidates.size + @unsettled.size >= batch_size {
    Cells.add(@candidates, @unsettled)
    @candidates.clear()
    @unsettled.clear()
  }
}

pub fn finish(batches: [Batch], ruler: Ruler) -> Printout {
  var extent = Extent.new()
  for batch in batches {
    extent.add(batch.extent)
    Cells.add(batch.candidates, batch.unsettled)
  }

  if extent.count == 0 { fail Problem.no_points }
  cover = ruler.cover(extent.x, extent.y)
  var (kept, held) = Cells.remove()
  if held.size > max_held { fail Problem.too_many_held }
  kept.add(held.map((spot, z) => Candidate {
    z,
    cell: Address { column: cover.column_of(spot.x), row: cover.row_of(spot.y) },
    is_ground: spot.is_ground,
  }))

  (lattice, west, south) = (cover.lattice, cover.first_column, cover.first_row)
  wanted = Rectangle { west, east: west + lattice.columns, south, north: south + lattice.rows }
  Printout {
    west: ruler.decimals(west),
    south: ruler.decimals(south),
    cell_size: ruler.cell_size,
    columns: lattice.columns,
    elevations: kept.cut(wanted),
  }
}
