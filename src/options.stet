// The command line. Each number's range is checked here, as it comes in.
import cli
import vectors { vec3 }
import ./camera { Camera, Dots, Radius, Thickness }
import ./fills { Gap, Limits }
import ./grid { Lattice }
import ./ground { Layering }
import ./heights { Heights }
import ./image { Frame, Side }
import ./points { Position }
import ./render { Style }
import ./ruler { Ruler }
import ./xyz

// Draws laser scans of forest. A SCAN is a LAS file or lines of x y z, and - is standard input.
pub type Command =
  | info(scans: Scans)  // count the points, and print their bounds
  // print a grid of the ground's elevation. To cover every point:
  // splat ground SCANS... [--cell METRES]
  | ground(scans: Scans, Gridding)
  | view(scans: Scans, View, Drawing)        // draw what an eye would see
  | section(scans: Scans, Section, Drawing)  // draw a thin upright slice, to scale

// The corners are separate, since a group of options can't be optional. Only `plan` reads them.
pub data Gridding {
  from: PointXy?,      // the grid's southwest corner (needs --to)
  to: PointXy?,        // the northeast corner that it has to reach (needs --from)
  cell: Length = 1.0,  // the side of a cell
}
  where from is none or to is not none, "--to is needed",
    to is none or from is not none, "--from is needed",
    is_northeast(to, from), "--to has to be northeast of --from"

fn is_northeast(to: PointXy?, from: PointXy?) -> Bool {
  (some(far), some(near)) = (to, from) else return true
  near.x < far.x and near.y < far.y
}

pub data View {
  eye: PointXyz,        // where to look from
  target: PointXyz,     // what's in the middle of the picture
  fov: Degrees = 60.0,  // the angle from the left edge to the right
  height: Side = 1080,  // of the picture
  heights: LowHigh?,    // the heights at the ends of the color ramp (those in view by default)
}

pub data Section {
  from: PointXy,               // the slice's left end
  to: PointXy,                 // its right end
  heights: LowHigh,            // its bottom and top
  thickness: Thickness = 2.0,  // half of it is on each side of the line (at most 10000 in all)
  flatten: Bool,               // level the ground, and take --heights as above it
}

pub data Drawing {
  out: cli.File,            // where to save the picture
  mask: cli.File,           // where to save the mask, which is white where a pixel was filled in
  ground: cli.File?,        // an ESRI ASCII grid, to show heights above the ground
  layer: LowHigh?,          // draw only these heights above the ground
  width: Side = 1920,       // of the picture
  dot: Amount = 0.05,       // a dot's diameter
  max_radius: Radius = 6,   // the largest that a dot gets
  max_gap: Gap = 5,         // the widest gap to fill, or 0 to fill none
  min_jump: Amount = 0.25,  // how far behind a surface its background starts
  shade: Amount = 1.0,      // how much to darken edges, or 0 for not at all
}

pub Command is cli.Cli

Gridding is cli.Cli {
  from as "--from X,Y", to as "--to X,Y", cell as "--cell METRES"
}

View is cli.Cli {
  eye as "--eye X,Y,Z",
  target as "--target X,Y,Z",
  fov as "--fov DEGREES",
  height as "--height PIXELS",
  heights as "--heights LOW,HIGH"
}

Section is cli.Cli {
  from as "--from X,Y",
  to as "--to X,Y",
  heights as "--heights LOW,HIGH",
  thickness as "--thickness METRES"
}

Drawing is cli.Cli {
  out as "-o --out PNG",
  mask as "-m --mask PNG",
  ground as "--ground FILE",
  layer as "--layer LOW,HIGH",
  width as "--width PIXELS",
  dot as "--dot METRES",
  max_radius as "--max-radius PIXELS",
  max_gap as "--max-gap PIXELS",
  min_jump as "--min-jump METRES",
  shade as "--shade STRENGTH"
}

// What's wrong with options that are each fine by themselves.
pub table Problem | message: LogLine {
  no_grid         | "--layer and --flatten need --ground"
  too_many_cells  | "the grid would have over 100 million cells, so raise --cell or bring --to closer"
}

// Far beyond any survey, and small enough that nothing computed from an option overflows.
const max_number = 1e9

pub type Scans = List<cli.FileOrDash> where it.size > 0
type Degrees = F64 where 0.0 < it < 180.0, "has to be between 0 and 180"
type Amount = F64 where 0.0 <= it <= max_number, "has to be from 0 to a billion"
type Length = F64 where 0.0 < it <= max_number, "has to be above 0, and at most a billion"

type PointXyz { position: Position }
type PointXy { x: F64, y: F64 }
type LowHigh { heights: Heights }

pub PointXyz is Shown {
  fn text(self) -> Text { "{@position.x},{@position.y},{@position.z}" }
}

pub PointXy is Shown {
  fn text(self) -> Text { "{@x},{@y}" }
}

pub LowHigh is Shown {
  fn text(self) -> Text { "{@heights.low},{@heights.high}" }
}

pub PointXyz is FromText {
  misfit = "has to be three numbers, as in 10,-4.5,1.6"

  fn read(text: Str) -> PointXyz? {
    [x, y, z] = try parse_numbers(text) else return none
    PointXyz { position: vec3(x, y, z) }
  }
}

pub PointXy is FromText {
  misfit = "has to be two numbers, as in 10,-4.5"

  fn read(text: Str) -> PointXy? {
    [x, y] = try parse_numbers(text) else return none
    PointXy { x, y }
  }
}

pub LowHigh is FromText {
  misfit = "has to be two numbers with the lower first, as in 0,45"

  fn read(text: Str) -> LowHigh? {
    [low, high] = try parse_numbers(text) else return none
    if low < high { LowHigh { heights: Heights { low, high } } } else { none }
  }
}

fn parse_numbers(text: Str) -> List<F64>? {
  var numbers = List<F64>()
  for word in text.split(',') { numbers.push(try xyz.parse_number(word.trim())) }
  if numbers.all(number => number.abs() <= max_number) { numbers } else { none }
}

// The two ways to make a grid.
pub type GridPlan = cornered(Lattice) | covering(Ruler)

pub fn Gridding.plan(self) -> GridPlan {
  (some(from), some(to)) = (@from, @to) else return :covering(Ruler { cell_size: @cell })
  columns = grid.cells_to_reach(to.x - from.x, @cell)
  rows = grid.cells_to_reach(to.y - from.y, @cell)
  :cornered(Lattice.new(from.x, from.y, @cell, columns, rows) else fail Problem.too_many_cells)
}

pub fn View.camera(self, drawing: Drawing) -> Camera {
  frame = Frame { width: drawing.width, height: @height }
  Camera.view(@eye.position, @target.position, @fov, frame, drawing.dots())
}

pub fn Section.camera(self, drawing: Drawing) -> Camera {
  top_left = vec3(@from.x, @from.y, @heights.heights.high)
  bottom_right = vec3(@to.x, @to.y, @heights.heights.low)
  Camera.section(top_left, bottom_right, @thickness, drawing.width, drawing.dots())
}

pub fn View.style(self, drawing: Drawing) -> Style { drawing.style(@heights?.heights) }

pub fn Section.style(self, drawing: Drawing) -> Style {
  drawing.style(if drawing.ground is none or @flatten { @heights.heights } else { none })
}

pub fn Drawing.layering(self, is_flat: Bool) -> Layering {
  if @ground is none and (@layer is not none or is_flat) { fail Problem.no_grid }
  Layering { layer: @layer?.heights, is_flat }
}

fn Drawing.dots(self) -> Dots { Dots { diameter: @dot, max_radius: @max_radius } }

fn Drawing.style(self, heights: Heights?) -> Style {
  Style { limits: Limits { max_gap: @max_gap, min_jump: @min_jump }, heights, shade: @shade }
}
