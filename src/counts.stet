// What a drawing reports when it's done.

pub data Counts { points: Int = 0, in_view: Int = 0, filled_pixels: Int = 0, no_ground: Int = 0 }

pub fn Counts.add(edit self, other: Counts) {
  @points += other.points
  @in_view += other.in_view
  @filled_pixels += other.filled_pixels
  @no_ground += other.no_ground
}

// The last line is only for a drawing that `has_grid`.
pub fn Counts.report(self, has_grid: Bool) -> Text {
  lines = "points {@points}\nin view {@in_view}\nfilled pixels {@filled_pixels}"
  if has_grid { "{lines}\nno ground {@no_ground}" } else { lines }
}
