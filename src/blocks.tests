// Converts between blocks of points and plain lists, for tests.
import ./points { Points, Position }

pub fn block_of(positions: [Position]) -> Points {
  var points = Points {}
  for position in positions { points.push(position) }
  points
}

pub fn positions_in(points: Points) -> List<Position> {
  List.filled_by(points.count, i => points.at(i))
}
