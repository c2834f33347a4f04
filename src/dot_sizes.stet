// Sorts the dots into brackets by their size, which also puts them in order of depth.
import ./camera { Camera, Radius }
import ./sample { Sample }

// The dots from `nearest` up to just before `end`, none of which reaches more than `reach` pixels.
pub data Bracket { nearest: Sample, end: Sample, reach: Radius }

pub spec fn is_within_reach(camera: Camera, nearest: Int, reach: Int) -> Bool {
  opaque
  every dot: Sample, across: Int, down: Int {
    if dot >= nearest and camera.covers(dot, across, down) {
      -reach <= across <= reach and -reach <= down <= reach
    }
  }
}

// Where a bracket starts, which is where the one before it ends.
pub spec fn start_of(brackets: [Bracket], index: Int) -> Int {
  if 0 < index <= brackets.size { brackets[index - 1].end } else { 0 }
}

spec fn are_in_order(camera: Camera, brackets: [Bracket]) -> Bool {
  every index, bracket in brackets {
    start_of(brackets, index) == bracket.nearest < bracket.end
      and bracket.reach <= camera.dots.max_radius
      and is_within_reach(camera, bracket.nearest, bracket.reach)
  }
}

// Whether every dot is in one of the brackets, and is within its reach.
pub spec fn are_brackets(camera: Camera, brackets: [Bracket]) -> Bool {
  are_in_order(camera, brackets) and start_of(brackets, brackets.size) == sample.empty
}

// A bracket's largest dot is at most a third wider than its smallest.
pub fn brackets_of(camera: Camera) -> List<Bracket> {
  claim are_brackets(camera, result)

  var brackets = List<Bracket>(), nearest: Sample = 0, reach: Int = camera.dots.max_radius
  while reach >= 0 {
    invariant are_in_order(camera, brackets), nearest == start_of(brackets, brackets.size)
    invariant if reach >= 0 {
      is_within_reach(camera, nearest, reach)
    } else {
      nearest == sample.empty
    }

    smallest = reach - reach / 4
    end = if reach == 0 { Sample(sample.empty) } else { nearest_below(smallest, nearest, camera) }
    if nearest < end { brackets.push(Bracket { nearest, end, reach }) }
    (nearest, reach) = (end, smallest - 1)
  }

  brackets
}

// The nearest sample from `start` on whose dot is smaller than `radius`, by a binary search of the
// depth's bits.
fn nearest_below(radius: Radius, start: Sample, camera: Camera) -> Sample {
  claim result >= start, is_within_reach(camera, result, radius - 1)

  var low = 0, high = sample.empty >> 32
  while low < high {
    invariant 0 <= low <= high <= sample.empty >> 32

    middle = (low + high) / 2
    if camera.squared_radius(middle << 32) < radius * radius {
      high = middle
    } else {
      low = middle + 1
    }
  }

  found = max(low << 32, start)
  proof later_ones_are_smaller(camera, low << 32, found, radius)
  found
}

proof fn later_ones_are_smaller(camera: Camera, first: Sample, later: Sample, radius: Radius) {
  require first <= later, first == sample.empty or camera.squared_radius_of(first) < radius * radius
  claim is_within_reach(camera, later, radius - 1)

  prove every dot: Sample, across: Int, down: Int {
    if dot >= later and camera.covers(dot, across, down) {
      -radius < across < radius and -radius < down < radius
    }
  } by {
    camera.nearer_dots_are_no_smaller(first, dot)
  }
}

pub proof fn all_are_within_limit(camera: Camera) {
  spec limit = camera.dots.max_radius
  claim is_within_reach(camera, 0, limit)
}
