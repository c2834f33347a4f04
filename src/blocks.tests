// Converts between blocks of points and plain lists, for tests.
import ./points { Points, Position }

pub fn block_of(positions: [Position]) -> Points {
  var points = Points {}
  for position in positions { points.push(position) }
  points
}

pub fn positions_in(points: Points) -> List<Position> {
  List.filled_by(points.count, i => points.at(i))
}

// A point and its LAS class.
pub data Classed { position: Position, class: u8 }

pub fn classed_block_of(scan: [Classed]) -> Points {
  var points = block_of(scan.map(point => point.position))
  for i, point in scan { points.classes[i] = point.class }
  points
}
