// Gives each point its height above the ground, and leaves out those that aren't wanted.
import vectors { vec3 }
import ./grid { Grid }
import ./heights { Heights }
import ./points { Point, Points, Position, slack }
import ./sample { no_height }

// Only the heights in a `layer` are drawn. If it `is_flat`, each point is drawn at its height.
pub data Layering { layer: Heights? = none, is_flat: Bool = false }

pub data Ground { grid: Grid, layering: Layering = Layering {} }

// Returns the points to draw, and how many of those that it was given have unknown ground.
pub simd fn Ground.measure(self, points: Points) -> (Points, Int) {
  // A point with unknown ground is never given a height, and nothing is drawn that isn't wanted.
  claim every k in 0..result.0.count {
    any i in 0..points.count { @is_drawn_as(points.at(i), result.0.point(k)) }
  }

  // Each point that's wanted is drawn.
  claim every i in 0..points.count {
    if @wants(points.at(i)) {
      any k in 0..result.0.count { @is_drawn_as(points.at(i), result.0.point(k)) }
    }
  }

  var drawn = Points { has_heights: true }, unknown_count = 0
  for done in 0..points.count {
    invariant drawn.has_heights, drawn.count <= done

    position = points.at(done)
    height = @grid.height_of(position)
    if height is none { unknown_count += 1 }
    if @layering.place(position, height) is some(point) { drawn.push_point(point) }
  }

  (drawn, unknown_count)
}

// Returns none if the point is left out.
inline fn Layering.place(self, position: Position, height: F64?) -> Point? {
  some(known) = height else {
    if @layer is not none or @is_flat { return none }
    return Point { position, height: no_height }
  }

  if @layer is some(only) and not only.low - slack <= known < only.high - slack { return none }
  Point {
    position: if @is_flat { vec3(position.x, position.y, known) } else { position },
    height: to_micrometres(known),
  }
}

// Interpolation leaves noise in the last digits. Near 0 even an F32 would keep it, and then it
// would settle ties, and spread the whole color ramp over bare earth. Adding 0 drops the sign of a
// zero.
inline fn to_micrometres(height: F64) -> F32 { F32((height * 1e6).round_half_even() * 1e-6 + 0.0) }

// Whether a point is to be drawn, if it's in view.
spec fn Ground.wants(self, position: Position) -> Bool {
  match (@grid.height_of(position), @layering.layer) {
    (none, layer) => layer is none and not @layering.is_flat
    (some(_), none) => true
    (some(height), some(layer)) => layer.low - 1e-6 <= height and height < layer.high - 1e-6
  }
}

spec fn Ground.is_drawn_as(self, position: Position, point: Point) -> Bool {
  opaque
  @wants(position)
    and if @grid.height_of(position) is some(height) {
      z = if @layering.is_flat { height } else { position.z }
      identical(point.position, vec3(position.x, position.y, z))
        and identical(point.height, to_micrometres(height))
    } else {
      identical(point.position, position) and point.height.is_nan()
    }
}

// Layers that meet share no point, and lose none between them.
pub proof fn layers_meet(grid: Grid, position: Position, low: F64, line: F64, high: F64) {
  require low < line < high

  spec (is_in_lower, is_in_upper) =
    (is_in_layer(grid, position, low, line), is_in_layer(grid, position, line, high))
  claim not (is_in_lower and is_in_upper)
  claim (is_in_lower or is_in_upper) == is_in_layer(grid, position, low, high)
}

spec fn is_in_layer(grid: Grid, position: Position, low: F64, high: F64) -> Bool {
  Ground { grid, layering: Layering { layer: Heights { low, high } } }.wants(position)
}
