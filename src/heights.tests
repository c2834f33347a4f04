import random
import ./image { Frame }
import ./images { banded }

test "the range is the one that sorting gives" (seed: u64) {
  var rng = random.new(seed)
  frame = Frame { width: 1 + rng.below(150), height: 1 + rng.below(4) }
  (middle, spread) = ([0.0, -7.0, 300.0][rng.below(3)], [0.0, 0.1, 50.0, 1e39][rng.below(4)])
  samples = List<Sample>.filled_by(frame.width * frame.height, i => {
    if i > 0 and rng.below(5) == 0 { return sample.empty }
    if i > 0 and rng.below(5) == 0 { return sample.of(1.0, sample.no_height) }
    sample.of(1.0, F32(middle + spread * (rng.float() - 0.5)))
  })

  sorted = samples
    .filter(seen => seen != sample.empty)
    .map(seen => F64(sample.height(seen)))
    .filter(height => not height.is_nan())
    .sorted_by(height => height)
  strays = sorted.size / 100
  expect visible(banded(frame, samples))
    == Heights { low: sorted[strays], high: sorted[sorted.size - 1 - strays] }
}
