// Prints a scan of an invented forest plot, 100 by 60 metres, to try the splatter on. Its points
// come in no order at all, which is the slowest case to draw.
import cli
import io
import math { tau }
import random
import vectors { Vec3, vec3 }

// Prints a scan of an invented forest.
data Options {
  points: u32,
  survey: Bool,   // use survey coordinates, with the plot's corner at 712000,9650000
  text: Bool,     // print lines of x, y, z and intensity, in place of LAS
  seed: u64 = 0,  // each seed measures other points of the same forest
}

Options is cli.Cli { points as "POINTS" }

type Position = Vec3<F64>

// A trunk or a branch, which tapers from one end to the other.
data Limb { from: Position, to: Position, radius: F64 }

// Leaves and limbs are listed once for each share of the points that they get.
type Forest { limbs: List<Limb> = [], leaves: List<Position> = [] }

fn main() -> u8 {
  options = cli.read<Options>("forest") catch e { return cli.report(e) }
  var rng = random.new(7), forest = Forest {}
  for (count, height) in [(5, 46.0), (26, 30.0), (45, 15.0), (150, 3.5)] {
    for _ in 0..count { forest.plant(edit rng, height * (0.8 + 0.35 * rng.float())) }
  }

  rng = random.new(options.seed)
  corner = if options.survey { vec3(712_000.0, 9_650_000.0, 0.0) } else { vec3(0.0, 0.0, 0.0) }
  io.with_stdout(add => {
    if not options.text { add(las_header(options.points, corner)) }
    for _ in 0..options.points {
      (position, intensity) = (forest.measure(edit rng), u16(rng.below(1 << 16)))
      if options.text {
        add(text_line(corner + position, intensity))
      } else {
        add(las_record(position, intensity))
      }
    }
  }) catch e {
    return io.report(1, "forest: {e}")
  }

  0
}

fn ground_at(x: F64, y: F64) -> Position {
  vec3(x, y, 2.0 + 1.5 * (x / 14.0).sin() * (y / 19.0).cos() + 0.12 * (x + (1.3 * y).sin()).sin())
}

fn direction(edit rng: random.Rng) -> Position {
  (z, angle) = (2.0 * rng.float() - 1.0, tau * rng.float())
  across = (1.0 - z * z).sqrt()
  vec3(across * angle.cos(), across * angle.sin(), z)
}

fn Forest.plant(edit self, edit rng: random.Rng, height: F64) {
  foot = ground_at(3.0 + 94.0 * rng.float(), 3.0 + 54.0 * rng.float())
  fork = foot + vec3(0.0, 0.0, 0.68 * height) + direction(edit rng).scale(0.04 * height)
  shares = (height * height / 20.0).to_int_clamped(1, 200)
  @limbs.grow_by(shares, Limb { from: foot, to: fork, radius: 0.016 * height })

  spread = 0.8 + 0.2 * height
  for _ in 0..(4.0 + height / 2.0).to_int_clamped(4, 40) {
    way = direction(edit rng)
    tip = fork + vec3(way.x * spread, way.y * spread, (0.08 + 0.2 * way.z.abs()) * height)
    @limbs.grow_by((shares + 16) / 20, Limb { from: fork, to: tip, radius: 0.004 * height })
    for _ in 0..(height * 28.0).to_int_clamped(1, 2000) {
      offset = direction(edit rng).scale(0.33 * spread * rng.float().cbrt())
      @leaves.push(tip + vec3(offset.x, offset.y, 0.5 * offset.z))
    }
  }
}

fn Forest.measure(self, edit rng: random.Rng) -> Position {
  kind = rng.below(100)
  if kind < 25 { return ground_at(100.0 * rng.float(), 60.0 * rng.float()) }
  way = direction(edit rng)
  if kind >= 45 {
    return @leaves[rng.below(@leaves.size)] + vec3(way.x, way.y, 0.4 * way.x).scale(0.11)
  }

  limb = @limbs[rng.below(@limbs.size)]
  (axis, along) = (limb.to - limb.from, rng.float())
  buttress = 1.5 * (-25.0 * along).exp()
  limb.from
    + axis.scale(along)
    + axis.cross(way).normalize_or_zero().scale(limb.radius * (1.0 - 0.4 * along + buttress))
}

fn text_line(position: Position, intensity: u16) -> Text {
  "{position.x.to_fixed(3)} {position.y.to_fixed(3)} {position.z.to_fixed(3)} {intensity}\n"
}

// LAS 1.4, point format 6, in millimetres from `corner`.
fn las_header(count: u32, corner: Position) -> List<u8> {
  var header = List<u8>.filled(375, 0)
  header[..4].copy_from("LASF")
  (header[24], header[25], header[104]) = (1, 4, 6)
  header.store_le16(94, 375)
  header.store_le32(96, 375)
  header.store_le16(105, 30)
  header.store_le64(247, count)
  for axis, (offset, size) in [(corner.x, 100.0), (corner.y, 60.0), (corner.z, 40.0)] {
    header.store_le64(131 + 8 * axis, F64(0.001).bits())
    header.store_le64(155 + 8 * axis, offset.bits())
    header.store_le64(179 + 16 * axis, (offset + size + 20.0).bits())
    header.store_le64(187 + 16 * axis, (offset - 20.0).bits())
  }

  header
}

fn las_record(position: Position, intensity: u16) -> [u8; 30] {
  var record = [u8(0); 30]
  for i, metres in [position.x, position.y, position.z] {
    millimetres = (1000.0 * metres).round().to_int() else panic("the plot is small")
    record.store_le32(4 * i, u32.wrap(millimetres))
  }

  record.store_le16(12, intensity)
  record
}
