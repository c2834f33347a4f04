// Gives each point its height above the ground.
import ./grid { Grid }
import ./points { Point, Points, Position }
import ./sample { no_height }

pub data Ground { grid: Grid }

// Returns the points to draw, and how many of those that it was given have unknown ground.
pub simd fn Ground.measure(self, points: Points) -> (Points, Int) {
  var drawn = Points { has_heights: true }, unknown_count = 0
  for i in 0..points.count {
    position = points.at(i)
    height = @grid.height_of(position)
    if height is none { unknown_count += 1 }
    drawn.push_point(place(position, height))
  }

  (drawn, unknown_count)
}

inline fn place(position: Position, height: F64?) -> Point {
  some(known) = height else return Point { position, height: no_height }
  Point { position, height: to_micrometres(known) }
}

// Interpolation leaves noise in the last digits. Near 0 even an F32 would keep it, and then it
// would settle ties, and spread the whole color ramp over bare earth. Adding 0 drops the sign of a
// zero.
inline fn to_micrometres(height: F64) -> F32 { F32((height * 1e6).round_half_even() * 1e-6 + 0.0) }
