// Gives each point its height above the ground, and leaves out those that aren't wanted.
import vectors { vec3 }
import ./grid { Grid }
import ./points { Point, Points, Position, slack }
import ./sample { no_height }
import ./shading { Heights }

// Only the heights in a `layer` are drawn. If it `is_flat`, each point is drawn at its height.
pub data Layering { layer: Heights? = none, is_flat: Bool = false }

pub data Ground { grid: Grid, layering: Layering = Layering {} }

// Returns the points to draw, and how many of those that it was given have unknown ground.
pub simd fn Ground.measure(self, points: Points) -> (Points, Int) {
  var drawn = Points { has_heights: true }, unknown_count = 0
  for i in 0..points.count {
    position = points.at(i)
    height = @grid.height_of(position)
    if height is none { unknown_count += 1 }
    if @layering.place(position, height) is some(point) { drawn.push_point(point) }
  }

  (drawn, unknown_count)
}

// Returns none if the point is left out.
inline fn Layering.place(self, position: Position, height: F64?) -> Point? {
  some(known) = height else {
    if @layer is not none or @is_flat { return none }
    return Point { position, height: no_height }
  }

  if @layer is some(only) and not only.low - slack <= known < only.high - slack { return none }
  Point {
    position: if @is_flat { vec3(position.x, position.y, known) } else { position },
    height: to_micrometres(known),
  }
}

// Interpolation leaves noise in the last digits. Near 0 even an F32 would keep it, and then it
// would settle ties, and spread the whole color ramp over bare earth. Adding 0 drops the sign of a
// zero.
inline fn to_micrometres(height: F64) -> F32 { F32((height * 1e6).round_half_even() * 1e-6 + 0.0) }
