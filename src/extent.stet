// How many points a scan has and where they lie, which is what it takes to choose a view.
import ./points { Points }

pub data Range { low: F64 = F64.infinity(), high: F64 = -F64.infinity() }

pub type Extent { pub readonly count: Int, pub readonly x: Range, pub readonly y: Range, z: Range }

pub fn Extent.new() -> Extent { Extent { count: 0, x: Range {}, y: Range {}, z: Range {} } }

pub fn Extent.add_points(edit self, points: Points) {
  count = points.count
  @add(Extent {
    count,
    x: Range.of(points.xs[..count]),
    y: Range.of(points.ys[..count]),
    z: Range.of(points.zs[..count]),
  })
}

pub fn Extent.add(edit self, other: Extent) {
  @count += other.count
  @x = @x.union(other.x)
  @y = @y.union(other.y)
  @z = @z.union(other.z)
}

pub fn Extent.report(self) -> Text {
  if @count == 0 { return "points 0" }
  "points {@count}\nx {@x.text()}\ny {@y.text()}\nz {@z.text()}"
}

pub spec fn Range.has(self, value: F64) -> Bool { @low <= value <= @high }

fn Range.of(values: [F64]) -> Range {
  // It has every number, and its ends are among them.
  claim every value in values { value.is_nan() or result.has(value) }
  claim result.low == F64.infinity() or any value in values { value == result.low }
  claim result.high == -F64.infinity() or any value in values { value == result.high }

  var range = Range {}
  for value in values { range = range.union(Range { low: value, high: value }) }
  range
}

fn Range.union(self, other: Range) -> Range {
  spec is_number = not @low.is_nan() and not @high.is_nan()
  claim every value: F64 {
    if @has(value) or is_number and other.has(value) { result.has(value) }
  }

  claim identical(result.low, @low) or result.low == other.low
  claim identical(result.high, @high) or result.high == other.high

  Range {
    low: if other.low < @low { other.low } else { @low },
    high: if other.high > @high { other.high } else { @high },
  }
}

fn Range.text(self) -> Text { "{@low.to_fixed(3)} to {@high.to_fixed(3)}" }
