// Sorts the dots into layers by their size, which also puts them in order of depth.
import ./camera { Camera, Radius }
import ./sample { Sample }

// The dots from `nearest` up to just before `end`, none of which reaches more than `reach` pixels.
pub data Layer { nearest: Sample, end: Sample, reach: Radius }

pub spec fn is_within_reach(camera: Camera, nearest: Int, reach: Int) -> Bool {
  opaque
  every dot: Sample, across: Int, down: Int {
    if dot >= nearest and camera.covers(dot, across, down) {
      -reach <= across <= reach and -reach <= down <= reach
    }
  }
}

// Where a layer starts, which is where the one before it ends.
pub spec fn start_of(layers: [Layer], index: Int) -> Int {
  if 0 < index <= layers.size { layers[index - 1].end } else { 0 }
}

spec fn are_in_order(camera: Camera, layers: [Layer]) -> Bool {
  every index, layer in layers {
    start_of(layers, index) == layer.nearest < layer.end
      and layer.reach <= camera.dots.max_radius
      and is_within_reach(camera, layer.nearest, layer.reach)
  }
}

// Whether every dot is in one of the layers, and is within its reach.
pub spec fn are_layers(camera: Camera, layers: [Layer]) -> Bool {
  are_in_order(camera, layers) and start_of(layers, layers.size) == sample.empty
}

// A layer's largest dot is at most a third wider than its smallest.
pub fn of(camera: Camera) -> List<Layer> {
  claim are_layers(camera, result)

  var layers = List<Layer>(), nearest: Sample = 0, reach: Int = camera.dots.max_radius
  while reach >= 0 {
    invariant are_in_order(camera, layers), nearest == start_of(layers, layers.size)
    invariant if reach >= 0 {
      is_within_reach(camera, nearest, reach)
    } else {
      nearest == sample.empty
    }

    smallest = reach - reach / 4
    end = if reach == 0 { Sample(sample.empty) } else { nearest_below(smallest, nearest, camera) }
    if nearest < end { layers.push(Layer { nearest, end, reach }) }
    (nearest, reach) = (end, smallest - 1)
  }

  layers
}

// The nearest sample from `start` on whose dot is smaller than `radius`, by a binary search of the
// depth's bits.
fn nearest_below(radius: Radius, start: Sample, camera: Camera) -> Sample {
  claim result >= start, is_within_reach(camera, result, radius - 1)

  var low = 0, high = sample.empty >> 32
  while low < high {
    invariant 0 <= low <= high <= sample.empty >> 32

    middle = (low + high) / 2
    if camera.squared_radius(middle << 32) < radius * radius {
      high = middle
    } else {
      low = middle + 1
    }
  }

  found = max(low << 32, start)
  proof later_ones_are_smaller(camera, low << 32, found, radius)
  found
}

proof fn later_ones_are_smaller(camera: Camera, first: Sample, later: Sample, radius: Radius) {
  require first <= later, first == sample.empty or camera.squared_radius_of(first) < radius * radius
  claim is_within_reach(camera, later, radius - 1)

  prove every dot: Sample, across: Int, down: Int {
    if dot >= later and camera.covers(dot, across, down) {
      -radius < across < radius and -radius < down < radius
    }
  } by {
    camera.nearer_dots_are_no_smaller(first, dot)
  }
}

pub proof fn all_are_within_limit(camera: Camera) {
  spec limit = camera.dots.max_radius
  claim is_within_reach(camera, 0, limit)
}
