// How the marks on the pixels follow a flood, and why it may stop where it does.
part of flood

import ../flood_theory { is_connected, is_thorough, is_touched }
import ../pools { Bounds, is_bounds }

spec fn is_wet(states: States, pixel: Pixel) -> Bool { states.of(pixel) is :pooled | :settled }

// Whether a flood that steps from a dry pixel to a wet one has found a wide gap.
spec fn is_sealed(measured: Image, window: Window, states: States) -> Bool {
  opaque
  every wet: Pixel, dry: Pixel {
    if is_wet(states, wet) and not is_wet(states, dry) and touches(dry, wet) {
      is_open(measured, window, wet, min(measured.sample_at(wet), measured.sample_at(dry)))
    }
  }
}

// Whether the states are those from `before` this flood, with its pools and its rim marked.
spec fn is_marked(before: States, states: States, reached: [Pixel], rim: [Spill]) -> Bool {
  every pixel: Pixel {
    state = states.of(pixel)
    (state is :settled) == (before.of(pixel) is :settled)
      and (state is :pooled) == (reached.has(pixel) and before.of(pixel) is not :settled)
      and if state is :on_rim {
        any spill in rim { spill.pixel == pixel }
      }
  }
}

// Whether the rim is dry, and the pixels that were `flooded` are settled, or are still in `left`.
spec fn is_draining(flooded: States, states: States, left: [Pixel]) -> Bool {
  every pixel: Pixel {
    is_wet(states, pixel) == is_wet(flooded, pixel)
      and states.of(pixel) is not :on_rim
      and if states.of(pixel) is :pooled { flooded.of(pixel) is :pooled and left.has(pixel) }
  }
}

// Whether each pool has fallen to its pixels' true level.
spec fn is_finished(
  measured: Image,
  window: Window,
  states: States,
  pools: [Pool],
  reached: [Pixel],
) -> Bool {
  is_sealed(measured, window, states) and every j in 0..pools.size {
    every k in 0..reached.size {
      if pools[j].first <= k < start_of(pools, j + 1, reached.size)
          and states.of(reached[k]) is :pooled {
        is_level(measured, window, reached[k], pools[j].level)
      }
    }
  }
}

// Whether a step to `next` would join every pool to a wide gap.
spec fn is_way_out(measured: Image, window: Window, trail: [Pixel], next: Pixel) -> Bool {
  opaque
  every pixel: Pixel {
    level = level_of(measured, trail, pixel)
    if level >= 0 {
      is_open(measured, window, next, min(level, measured.sample_at(next)))
    }
  }
}

// Whether the head is in a wide gap at the level of each pooled pixel.
spec fn has_run_out(
  measured: Image,
  window: Window,
  states: States,
  trail: [Pixel],
  head: Pixel,
) -> Bool {
  every pixel: Pixel {
    level = level_of(measured, trail, pixel)
    if level >= 0 and states.of(pixel) is :pooled { is_open(measured, window, head, level) }
  }
}

// Whether the rim has only gained neighbors of the head that are no farther than `level`.
spec fn is_grown(
  measured: Image,
  head: Pixel,
  level: Sample,
  before: States,
  rim: [Spill],
  after: States,
  grown: [Spill],
) -> Bool {
  every spill in rim { grown.has(spill) }
    and every spill in grown {
      rim.has(spill)
        or spill == spill_at(measured, spill.pixel)
          and spill.level <= level
          and touches(head, spill.pixel)
    }
    and every pixel: Pixel {
      after.of(pixel) == before.of(pixel)
        or before.of(pixel) is :dry
          and after.of(pixel) is :on_rim
          and grown.has(spill_at(measured, pixel))
    }
}

spec fn is_known(measured: Image, states: States, rim: [Spill], pixel: Pixel) -> Bool {
  states.of(pixel) is :on_rim | :pooled or rim.has(spill_at(measured, pixel))
}

// Whether `found` is a new neighbor that's farther than `level`, or else all of them are known.
spec fn has_looked(
  measured: Image,
  head: Pixel,
  level: Sample,
  states: States,
  rim: [Spill],
  found: Spill?,
) -> Bool {
  match found {
    some(spill) => spill == spill_at(measured, spill.pixel)
      and spill.level > level
      and touches(head, spill.pixel)
      and states.of(spill.pixel) is not :pooled
    none => every other: Pixel {
      if touches(head, other) { is_known(measured, states, rim, other) }
    }
  }
}

proof fn marks_stay(
  before: States,
  states: States,
  reached: [Pixel],
  rim: [Spill],
  other: [Spill],
) {
  require is_marked(before, states, reached, rim), every spill in rim { other.has(spill) }
  claim is_marked(before, states, reached, other)
}

proof fn looked_around(
  measured: Image,
  max_gap: Int,
  before: States,
  states: States,
  after: States,
  reached: [Pixel],
  trail: [Pixel],
  head: Pixel,
  rim: [Spill],
  grown: [Spill],
  found: Spill?,
) {
  spec level = measured.sample_at(head)

  require is_flood(measured, max_gap, trail, head, rim), is_marked(before, states, reached, rim)
  require every pixel: Pixel {
    reached.has(pixel) == (level_of(measured, trail, pixel) >= 0)
  }

  require every pixel in reached { before.of(pixel) is :dry }
  require is_grown(measured, head, level, states, rim, after, grown)
  require has_looked(measured, head, level, after, grown, found)

  claim is_flood(measured, max_gap, trail, head, grown), is_marked(before, after, reached, grown)
  claim match found {
    some(spill) => level_of(measured, trail, spill.pixel) < 0
    none => is_explored(measured, trail, grown, head)
  }

  flood_theory.rim_grows(measured, max_gap, trail, head, rim, grown)
}

proof fn innermost_is_at_head(
  measured: Image,
  max_gap: Int,
  trail: [Pixel],
  head: Pixel,
  pools: [Pool],
  reached: [Pixel],
) {
  require pools.size > 0, pools[pools.size - 1].level == measured.sample_at(head)
  require pools[pools.size - 1].first <= reached.size
  require is_connected(measured, max_gap, trail, head), are_level(measured, trail, pools, reached)
  require every pixel: Pixel {
    reached.has(pixel) == (level_of(measured, trail, pixel) >= 0)
  }

  claim every pixel: Pixel {
    reached[pools[pools.size - 1].first..].has(pixel)
      == (level_of(measured, trail, pixel) == measured.sample_at(head))
  }
}

proof fn pool_is_narrow(measured: Image, window: Window, bounds: Bounds, pool: [Pixel]) {
  require is_bounds(bounds, pool), bounds.width() <= window.max_gap
  require window.bottom < measured.frame.height,
    every pixel in pool { is_enclosed(measured, window, pixel) }
  claim gaps.is_narrow(measured.frame, pool, window.max_gap)
}

proof fn finds_way_out(
  measured: Image,
  window: Window,
  before: States,
  trail: [Pixel],
  head: Pixel,
  next: Pixel,
) {
  spec level = min(measured.sample_at(head), measured.sample_at(next))

  require is_sealed(measured, window, before), is_connected(measured, window.max_gap, trail, head)
  require is_touched(measured, trail, next, level)
  require every pixel: Pixel {
    if level_of(measured, trail, pixel) >= 0 { before.of(pixel) is :dry }
  }

  claim if before.of(next) is :settled { is_way_out(measured, window, trail, next) }
}

proof fn ends_at_settled(
  measured: Image,
  window: Window,
  before: States,
  states: States,
  trail: [Pixel],
  next: Pixel,
) {
  require is_way_out(measured, window, trail, next), states.of(next) is :settled
  claim has_run_out(measured, window, states, trail + [next], next)
}

proof fn ends_too_wide(
  measured: Image,
  window: Window,
  states: States,
  trail: [Pixel],
  head: Pixel,
  bounds: Bounds,
  pool: [Pixel],
) {
  spec (level, max_gap) = (measured.sample_at(head), window.max_gap)

  require is_connected(measured, max_gap, trail, head), is_bounds(bounds, pool)
  require every pixel in pool { level_of(measured, trail, pixel) == level }
  require not is_enclosed(measured, window, head) or bounds.width() > max_gap

  claim has_run_out(measured, window, states, trail, head)

  prove every hole: List<Pixel>, rim: Sample {
    if gaps.is_pinhole(measured, hole, rim, max_gap) and hole.has(head) and rim < level {
      any part in hole { not window.top < part.y < window.bottom }
    }
  } by {
    prove every pixel in pool { hole.has(pixel) }
  }
}

proof fn finishes(
  measured: Image,
  window: Window,
  before: States,
  states: States,
  trail: [Pixel],
  head: Pixel,
  pools: [Pool],
  reached: [Pixel],
  rim: [Spill],
) {
  require is_connected(measured, window.max_gap, trail, head),
    is_thorough(measured, window.max_gap, trail)
  require has_run_out(measured, window, states, trail, head), is_sealed(measured, window, before)
  require is_marked(before, states, reached, rim), are_level(measured, trail, pools, reached)
  require every pixel: Pixel { before.of(pixel) is :dry | :settled }
  require every pixel: Pixel {
    reached.has(pixel) == (level_of(measured, trail, pixel) >= 0)
  }

  claim is_finished(measured, window, states, pools, reached)

  prove every pixel: Pixel {
    level = level_of(measured, trail, pixel)
    if states.of(pixel) is :pooled { level >= 0 and is_level(measured, window, pixel, level) }
  }
}
