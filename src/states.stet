// How far the floods have got with each pixel of a window.
import ./image { Pixel, Side }

pub type State =
  | dry      // No flood has reached this pixel.
  | on_rim   // This flood touches it.
  | pooled   // This flood has reached it.
  | settled  // An earlier flood has.

pub type States { top: Size, width: Side, cells: List<State> }

pub fn States.new(top: Size, bottom: Size, width: Side) -> States {
  claim every pixel: Pixel { result.of(pixel) == :dry }

  States { top, width, cells: List.filled((bottom + 1 - top) * width, State.dry) }
}

pub spec fn States.of(self, pixel: Pixel) -> State {
  opaque
  if pixel.x >= @width { return :dry }
  @cells.get((pixel.y - @top) * @width + pixel.x) else :dry
}

pub inline fn States.get(self, pixel: Pixel) -> State {
  require pixel.x < @width
  claim result == @of(pixel)

  @cells[(pixel.y - @top) * @width + pixel.x]
}

pub inline fn States.set(edit self, pixel: Pixel, state: State) {
  require pixel.x < @width
  claim every other: Pixel {
    @of(other) == if other == pixel { state } else { (old self).of(other) }
  }

  @cells[(pixel.y - @top) * @width + pixel.x] = state
}
