// Finds the largest narrow gap around a pixel, by flooding outward from it.
//
// The flood always spreads to the farthest pixel on its rim, so each pool that it fills is a gap.
// It stops once a pool is too wide, and the level that it has then fallen to is the farthest sample
// on the rim of the last narrow one. That settles every pixel that it has reached, and a later
// flood stops when it runs into one, so no pixel is flooded twice.
part proofs/flood_marks

import ./depth_buffer { Hit }
import ./fills { Strip }
import ./flood_theory {
  Spill, Window, is_explored, is_flood, is_level, is_open, level_of, spill_at,
}
import ./gaps { touches }
import ./image { Image, Pixel }
import ./pools { Pool, are_level, are_nested, start_of }
import ./sample { Sample }
import ./states { States }

// Where it spills into something farther, it starts another pool inside the last.
pub type Flood {
  window: Window,
  states: States,
  pools: List<Pool> = [],
  reached: List<Pixel> = [],
  rim: Heap<Spill> = Heap(),
}

pub fn Flood.new(measured: Image, strip: Strip) -> Flood {
  claim every fills: List<List<Hit>> { result.is_ready(measured, strip, fills) }

  window = strip.window(measured)
  Flood { window, states: States.new(window.top, window.bottom, measured.frame.width) }
}

// Whether it's between floods, and each pixel that they've settled has any fill that it needs.
pub spec fn Flood.is_ready(self, measured: Image, strip: Strip, fills: [List<Hit>]) -> Bool {
  @window == strip.window(measured) and @is_idle(measured) and every pixel: Pixel {
    if @states.of(pixel) is :settled { strip.is_served(measured, pixel, fills) }
  }
}

spec fn Flood.is_idle(self, measured: Image) -> Bool {
  @pools.is_empty()
    and @reached.is_empty()
    and @rim.items().is_empty()
    and is_sealed(measured, @window, @states)
    and every pixel: Pixel { @states.of(pixel) is :dry | :settled }
}

// Settles `start` and whatever else it has to, and adds to the fills for those pixels.
pub fn Flood.settle(
  edit self,
  measured: Image,
  start: Pixel,
  strip: Strip,
  edit fills: [List<Hit>],
) {
  proved require @is_ready(measured, strip, fills), strip.are_due(measured, fills)
  claim @is_ready(measured, strip, fills), strip.are_due(measured, fills)
  claim fills.size == old fills.size, strip.is_served(measured, start, fills)
  claim every pixel: Pixel {
    if strip.is_served(measured, pixel, old fills) { strip.is_served(measured, pixel, fills) }
  }

  if @states.get(start) is :settled { return }
  @spread(measured, Spill { level: measured.at(start.x, start.y), pixel: start })
  spec flooded = @states
  dry_off(edit @states, @rim.unordered())
  @rim.clear()

  spec (all_pools, all_reached) = (@pools, @reached)
  while @pools.pop() is some(pool) {
    invariant @pools.size <= all_pools.size and @pools == all_pools[..@pools.size]
    invariant @reached.size == start_of(all_pools, @pools.size, all_reached.size)
    invariant @reached.size <= all_reached.size and @reached == all_reached[..@reached.size]
    invariant is_draining(flooded, @states, @reached)

    drain(edit @states, measured, @reached[pool.first..], pool.level, strip, edit fills)
    @reached.truncate(pool.first)
  }

  prove is_sealed(measured, @window, @states)
}

fn dry_off(edit states: States, rim: [Spill]) {
  claim every pixel: Pixel {
    was = (old states).of(pixel)
    states.of(pixel)
      == if was is :on_rim and rim.any(spill => spill.pixel == pixel) { :dry } else { was }
  }

  for spill in rim {
    if states.get(spill.pixel) is :on_rim { states.set(spill.pixel, :dry) }
  }
}

// Settles a pool's pixels, apart from one that an earlier flood did.
inline fn drain(
  edit states: States,
  measured: Image,
  pool: [Pixel],
  level: Sample,
  strip: Strip,
  edit fills: [List<Hit>],
) {
  proved require strip.are_due(measured, fills)
  proved require every pixel in pool {
    if states.of(pixel) is :pooled { is_level(measured, strip.window(measured), pixel, level) }
  }

  claim fills.size == old fills.size, strip.are_due(measured, fills)
  claim every pixel: Pixel {
    was = (old states).of(pixel)
    states.of(pixel) == (if was is :pooled and pool.has(pixel) { :settled } else { was })
      and if strip.is_served(measured, pixel, old fills) or states.of(pixel) != was {
        strip.is_served(measured, pixel, fills)
      }
  }

  for pixel in pool {
    if states.get(pixel) is not :pooled { continue }
    states.set(pixel, :settled)
    strip.add(measured, pixel, level, edit fills)
  }
}

// Spreads until the innermost pool is part of a wide gap, which makes those around it so too.
fn Flood.spread(edit self, measured: Image, start: Spill) {
  spec before = (old self).states
  proved require @is_idle(measured), @window.bottom < measured.frame.height
  proved require start == spill_at(measured, start.pixel), @states.of(start.pixel) is :dry
  claim @window == old @window, are_nested(@pools, @reached), @reached.has(start.pixel)
  claim is_marked(before, @states, @reached, @rim.items())
  claim is_finished(measured, @window, @states, @pools, @reached)

  var next = start
  spec var trail: List<Pixel> = []

  // The proof is a step ahead of the code: the pools follow `trail`, and the rim already has `next`
  // at its head.
  proof flood_theory.starts(measured, @window.max_gap, start.pixel)
  loop {
    invariant is_flood(measured, @window.max_gap, trail + [next.pixel], next.pixel, @rim.items())

    invariant every pixel in @reached {
      is_enclosed(measured, @window, pixel) and before.of(pixel) is :dry
    }

    invariant is_marked(before, @states, @reached, @rim.items() + [next])
    invariant if before.of(next.pixel) is :settled {
      is_way_out(measured, @window, trail, next.pixel)
    }

    (level, pixel) = (next.level, next.pixel)
    spec (old_pools, old_reached, old_trail) = (@pools, @reached, trail)
    pool = pools.join(edit @pools, next, @reached)
    state = @states.get(pixel)
    if state is not :pooled { @reached.push(pixel) }
    if state is not :settled { @states.set(pixel, :pooled) }
    spec trail = trail + [pixel]

    proof pools.follow_step(measured, old_trail, old_pools, old_reached, next, @pools, @reached)
    proof innermost_is_at_head(measured, @window.max_gap, trail, pixel, @pools, @reached)

    if state is :settled {
      proof ends_at_settled(measured, @window, before, @states, old_trail, pixel)
      proof finishes(
        measured,
        @window,
        before,
        @states,
        trail,
        pixel,
        @pools,
        @reached,
        @rim.items(),
      )
      return
    }

    if not is_enclosed(measured, @window, pixel) or pool.bounds.width() > @window.max_gap {
      proof ends_too_wide(
        measured,
        @window,
        @states,
        trail,
        pixel,
        pool.bounds,
        @reached[pool.first..],
      )
      proof finishes(
        measured,
        @window,
        before,
        @states,
        trail,
        pixel,
        @pools,
        @reached,
        @rim.items(),
      )
      return
    }

    spec (old_rim, unmarked) = (@rim.items(), @states)
    found = look_around(edit @states, edit @rim, measured, pixel, level)
    spec looked = @rim.items()
    proof looked_around(
      measured, @window.max_gap, before, unmarked, @states, @reached, trail, pixel, old_rim, looked,
      found,
    )
    if found is some(farther) {
      add_to_rim(edit @rim, next)  // The flood comes back for its other neighbors.
      proof flood_theory.rim_grows(measured, @window.max_gap, trail, pixel, looked, @rim.items())
      proof flood_theory.deepens(
        measured,
        @window.max_gap,
        trail,
        pixel,
        @rim.items(),
        farther.pixel,
      )
      next = farther
    } else {
      next = pop_farthest(edit @rim)
      proof pool_is_narrow(measured, @window, pool.bounds, @reached[pool.first..])
      proof flood_theory.spills(
        measured,
        @window.max_gap,
        trail,
        pixel,
        looked,
        next,
        @rim.items(),
        @reached[pool.first..],
      )
    }

    proof finds_way_out(measured, @window, before, trail, pixel, next.pixel)
    proof marks_stay(before, @states, @reached, looked, @rim.items() + [next])
  }
}

inline fn is_enclosed(measured: Image, window: Window, pixel: Pixel) -> Bool {
  0 < pixel.x < measured.frame.width - 1 and window.top < pixel.y < window.bottom
}

// Adds a pixel's neighbors to the rim, but stops at one that's farther, and returns that.
inline fn look_around(
  edit states: States,
  edit rim: Heap<Spill>,
  measured: Image,
  pixel: Pixel,
  level: Sample,
) -> Spill? {
  proved require is_heap(rim.items(), is_farther)
  proved require 0 < pixel.x < measured.frame.width - 1, 0 < pixel.y < measured.frame.height - 1
  claim is_heap(rim.items(), is_farther)
  claim is_grown(measured, pixel, level, old states, (old rim).items(), states, rim.items())
  claim has_looked(measured, pixel, level, states, rim.items(), result)

  for y in Int(pixel.y) - 1..Int(pixel.y) + 2 {
    row = measured.row(y)
    for x in Int(pixel.x) - 1..Int(pixel.x) + 2 {
      invariant is_grown(measured, pixel, level, old states, (old rim).items(), states, rim.items())
      invariant every other: Pixel {
        if touches(pixel, other) and (other.y < y or other.y == y and other.x < x) {
          is_known(measured, states, rim.items(), other)
        }
      }

      neighbor = Pixel { x: u16(x), y: u16(y) }
      state = states.get(neighbor)
      if state is :on_rim | :pooled { continue }
      spill = Spill { level: row[x], pixel: neighbor }
      prove spill == spill_at(measured, neighbor)
      if spill.level > level { return spill }
      if state is :dry { states.set(neighbor, :on_rim) }
      add_to_rim(edit rim, spill)
    }
  }

  none
}

inline fn add_to_rim(edit rim: Heap<Spill>, spill: Spill) {
  proved require is_heap(rim.items(), is_farther)
  claim is_heap(rim.items(), is_farther)
  claim every other: Spill {
    rim.items().has(other) == (other == spill or (old rim).items().has(other))
  }

  rim.push(spill, is_farther)
}

inline fn pop_farthest(edit rim: Heap<Spill>) -> Spill {
  proved require is_heap(rim.items(), is_farther)
  claim is_heap(rim.items(), is_farther),
    flood_theory.is_popped((old rim).items(), result, rim.items())

  rim.pop(is_farther) else panic("an enclosed pool has a rim")
}

inline fn is_farther(a: Spill, b: Spill) -> Bool { a.level > b.level }
