// Why a flood finds the largest narrow gap around each pixel. Only the two types are compiled.
//
// A flood is described by its trail, which is every pixel that it has stepped to, and its rim.
import ./gaps { is_in_pinhole, is_narrow, is_pinhole, touches }
import ./image { Image, Pixel }
import ./sample { Sample }

// A flood keeps to the rows from `top` to `bottom`, and a pool that reaches either is too wide.
pub data Window { top: Size, bottom: Size, max_gap: Int }

// A pixel that a flood may step to, and its sample.
pub data Spill { level: Sample, pixel: Pixel }

pub spec fn spill_at(measured: Image, pixel: Pixel) -> Spill {
  Spill { level: measured.sample_at(pixel), pixel }
}

// The nearest sample that the flood has stepped to since it came to this pixel, or -1 if it hasn't.
pub spec fn level_of(measured: Image, trail: [Pixel], pixel: Pixel) -> Int {
  opaque

  claim -1 <= result <= measured.sample_at(pixel)

  last = trail.last() else return -1
  before = level_of(measured, trail[..trail.size - 1], pixel)
  if before >= 0 {
    min(before, measured.sample_at(last))
  } else if pixel == last {
    measured.sample_at(pixel)
  } else {
    -1
  }
}

// How a step to `next` changes every pixel's level.
pub spec fn is_step(measured: Image, trail: [Pixel], next: Pixel, after: [Pixel]) -> Bool {
  every pixel: Pixel {
    before = level_of(measured, trail, pixel)
    level_of(measured, after, pixel)
      == if before >= 0 {
        min(before, measured.sample_at(next))
      } else if pixel == next {
        measured.sample_at(next)
      } else {
        -1
      }
  }
}

pub proof fn steps(measured: Image, trail: [Pixel], next: Pixel) {
  claim is_step(measured, trail, next, trail + [next])
}

// Whether no pinhole whose rim is nearer than `level` holds just one of the two pixels.
pub spec fn are_joined(measured: Image, max_gap: Int, a: Pixel, b: Pixel, level: Int) -> Bool {
  opaque
  every hole: List<Pixel>, rim: Sample {
    if is_pinhole(measured, hole, rim, max_gap) and rim < level { hole.has(a) == hole.has(b) }
  }
}

// Whether no pinhole in the window whose rim is nearer than `level` holds the pixel.
pub spec fn is_open(measured: Image, window: Window, pixel: Pixel, level: Int) -> Bool {
  opaque
  every hole: List<Pixel>, rim: Sample {
    if is_pinhole(measured, hole, rim, window.max_gap) and hole.has(pixel) and rim < level {
      any part in hole { not window.top < part.y < window.bottom }
    }
  }
}

// Whether `level` is the farthest sample on the rim of the pixel's largest narrow gap, or else its
// own.
pub spec fn is_level(measured: Image, window: Window, pixel: Pixel, level: Sample) -> Bool {
  is_open(measured, window, pixel, level)
    and (level >= measured.sample_at(pixel)
      or is_in_pinhole(measured, pixel, level, window.max_gap))
}

// Each pixel is joined to `head`, the last that the flood stepped to, at its own level.
pub spec fn is_connected(measured: Image, max_gap: Int, trail: [Pixel], head: Pixel) -> Bool {
  opaque
  level_of(measured, trail, head) == measured.sample_at(head) and every pixel: Pixel {
    level = level_of(measured, trail, pixel)
    level <= measured.sample_at(head)
      and if level >= 0 { are_joined(measured, max_gap, pixel, head, level) }
  }
}

// The flood only falls below a pixel once it has reached all of a pinhole around it.
pub spec fn is_thorough(measured: Image, max_gap: Int, trail: [Pixel]) -> Bool {
  opaque
  every pixel: Pixel {
    level = level_of(measured, trail, pixel)
    if 0 <= level < measured.sample_at(pixel) {
      is_in_pinhole(measured, pixel, level, max_gap) and every other: Pixel {
        if touches(pixel, other) and measured.sample_at(other) > level {
          level_of(measured, trail, other) == level
        }
      }
    }
  }
}

// Whether the flood touches this pixel at that level or a farther one.
pub spec fn is_touched(measured: Image, trail: [Pixel], pixel: Pixel, level: Int) -> Bool {
  any source: Pixel {
    level_of(measured, trail, source) >= level and touches(source, pixel)
  }
}

// Whether the flood has looked at all of a pixel's neighbors, or will come back for them.
pub spec fn is_explored(measured: Image, trail: [Pixel], rim: [Spill], pixel: Pixel) -> Bool {
  rim.has(spill_at(measured, pixel)) or every other: Pixel {
    if touches(pixel, other) {
      level_of(measured, trail, other) >= 0 or rim.has(spill_at(measured, other))
    }
  }
}

// The rim has all that the flood has yet to step to, and a way back into each outer pool.
pub spec fn is_rim(measured: Image, trail: [Pixel], head: Pixel, rim: [Spill]) -> Bool {
  opaque
  every spill in rim {
    spill.level == measured.sample_at(spill.pixel)
      and is_touched(measured, trail, spill.pixel, spill.level)
  }
    and every pixel: Pixel {
      level = level_of(measured, trail, pixel)
      (if 0 <= level < measured.sample_at(head) {
        any spill in rim { spill.level == level }
      }) and if level >= 0 and pixel != head { is_explored(measured, trail, rim, pixel) }
    }
}

pub spec fn is_flood(
  measured: Image,
  max_gap: Int,
  trail: [Pixel],
  head: Pixel,
  rim: [Spill],
) -> Bool {
  is_connected(measured, max_gap, trail, head)
    and is_thorough(measured, max_gap, trail)
    and is_rim(measured, trail, head, rim)
}

pub proof fn starts(measured: Image, max_gap: Int, start: Pixel) {
  claim is_flood(measured, max_gap, [start], start, [])
}

// The rim may grow by the head and any of its neighbors that are no farther.
pub proof fn rim_grows(
  measured: Image,
  max_gap: Int,
  trail: [Pixel],
  head: Pixel,
  rim: [Spill],
  grown: [Spill],
) {
  require is_flood(measured, max_gap, trail, head, rim)
  require every spill in rim { grown.has(spill) }
  require every spill in grown {
    rim.has(spill)
      or spill.level == measured.sample_at(spill.pixel)
        and spill.level <= measured.sample_at(head)
        and touches(head, spill.pixel)
  }

  claim is_rim(measured, trail, head, grown)
}

proof fn joins(measured: Image, max_gap: Int, a: Pixel, b: Pixel, level: Int) {
  require touches(a, b), level <= measured.sample_at(a), level <= measured.sample_at(b)
  claim are_joined(measured, max_gap, a, b, level)
}

proof fn stays_connected(
  measured: Image,
  max_gap: Int,
  trail: [Pixel],
  head: Pixel,
  next: Pixel,
  after: [Pixel],
) {
  spec (was, now) = (measured.sample_at(head), measured.sample_at(next))

  require is_connected(measured, max_gap, trail, head), is_thorough(measured, max_gap, trail)
  require is_step(measured, trail, next, after), is_touched(measured, trail, next, min(was, now))
  require now <= was or level_of(measured, trail, next) < 0

  claim is_connected(measured, max_gap, after, next)

  prove every source: Pixel {
    if level_of(measured, trail, source) >= min(was, now) and touches(source, next) {
      are_joined(measured, max_gap, head, next, min(was, now))
    }
  } by {
    joins(measured, max_gap, source, next, min(was, now))
  }
}

// The flood steps to a neighbor that's farther than its head, and will come back.
pub proof fn deepens(
  measured: Image,
  max_gap: Int,
  trail: [Pixel],
  head: Pixel,
  rim: [Spill],
  next: Pixel,
) {
  require is_flood(measured, max_gap, trail, head, rim), rim.has(spill_at(measured, head))
  require touches(head, next), measured.sample_at(next) > measured.sample_at(head)
  require level_of(measured, trail, next) < 0
  claim is_flood(measured, max_gap, trail + [next], next, rim)
  claim is_touched(measured, trail, next, measured.sample_at(head))

  after = trail + [next]
  stays_connected(measured, max_gap, trail, head, next, after)
}

// Whether `next` is the farthest on the rim, and `rest` is what's left without it.
pub spec fn is_popped(rim: [Spill], next: Spill, rest: [Spill]) -> Bool {
  rim.has(next)
    and every spill in rim {
      spill.level <= next.level and (spill == next or rest.has(spill))
    }
    and every spill in rest { rim.has(spill) }
}

// The flood steps to the farthest pixel on its rim. `pool` is its innermost one, which is narrow.
pub proof fn spills(
  measured: Image,
  max_gap: Int,
  trail: [Pixel],
  head: Pixel,
  rim: [Spill],
  next: Spill,
  rest: [Spill],
  pool: List<Pixel>,
) {
  require is_flood(measured, max_gap, trail, head, rim), is_explored(measured, trail, rim, head)
  require is_popped(rim, next, rest), is_narrow(measured.frame, pool, max_gap), pool.size <= 1 << 48
  require every pixel: Pixel {
    pool.has(pixel) == (level_of(measured, trail, pixel) == measured.sample_at(head))
  }

  claim is_flood(measured, max_gap, trail + [next.pixel], next.pixel, rest)
  claim next.level == measured.sample_at(next.pixel) <= measured.sample_at(head)
  claim is_touched(measured, trail, next.pixel, next.level)

  after = trail + [next.pixel]
  prove next.level == measured.sample_at(next.pixel)
    and is_touched(measured, trail, next.pixel, next.level)

  stays_connected(measured, max_gap, trail, head, next.pixel, after)
  stays_thorough(measured, max_gap, trail, head, rim, next, after, pool)
  stays_rim(measured, trail, head, rim, next, rest, after)
}

proof fn stays_thorough(
  measured: Image,
  max_gap: Int,
  trail: [Pixel],
  head: Pixel,
  rim: [Spill],
  next: Spill,
  after: [Pixel],
  pool: List<Pixel>,
) {
  require is_flood(measured, max_gap, trail, head, rim), is_explored(measured, trail, rim, head)
  require every spill in rim { spill.level <= next.level }
  require next.level == measured.sample_at(next.pixel), is_step(measured, trail, next.pixel, after)
  require is_narrow(measured.frame, pool, max_gap), pool.size <= 1 << 48
  require every pixel: Pixel {
    pool.has(pixel) == (level_of(measured, trail, pixel) == measured.sample_at(head))
  }

  claim is_thorough(measured, max_gap, after)

  // Only the innermost pool falls, and the flood has left no way out of it but over its rim.
  prove every pixel: Pixel, other: Pixel {
    if level_of(measured, trail, pixel) > next.level and touches(pixel, other) {
      pool.has(pixel) and (measured.sample_at(other) <= next.level or pool.has(other))
    }
  }

  prove if next.level < measured.sample_at(head) { is_pinhole(measured, pool, next.level, max_gap) }
}

proof fn stays_rim(
  measured: Image,
  trail: [Pixel],
  head: Pixel,
  rim: [Spill],
  next: Spill,
  rest: [Spill],
  after: [Pixel],
) {
  require is_rim(measured, trail, head, rim), is_explored(measured, trail, rim, head)
  require is_popped(rim, next, rest), is_step(measured, trail, next.pixel, after)
  require next.level == measured.sample_at(next.pixel) <= measured.sample_at(head)
  claim is_rim(measured, after, next.pixel, rest)
}

// Once the head is known to be in a wide gap, every pixel has fallen to its true level.
pub proof fn ends(measured: Image, window: Window, trail: [Pixel], head: Pixel, pixel: Pixel) {
  spec level = level_of(measured, trail, pixel)

  require is_connected(measured, window.max_gap, trail, head),
    is_thorough(measured, window.max_gap, trail)
  require level >= 0, is_open(measured, window, head, level)

  claim is_level(measured, window, pixel, level)
}

pub proof fn is_open_when_nearer(
  measured: Image,
  window: Window,
  pixel: Pixel,
  level: Int,
  nearer: Int,
) {
  require is_open(measured, window, pixel, level), nearer <= level
  claim is_open(measured, window, pixel, nearer)
}
