// The command itself: it opens the scans, and reports what happened.
import cli
import cores
import file_changes { Writer }
import io
import system
import ./asc
import ./camera { Camera }
import ./cornered
import ./covering
import ./depth_buffer { Buffer }
import ./extent { Extent }
import ./ground { Ground, Layering }
import ./las
import ./options { Command, Drawing, GridPlan, Scans }
import ./outputs
import ./points { Points }
import ./render { Exposure, Style }
import ./ruler
import ./scan
import ./xyz

// A scan or a grid that can't be read. The message starts with its name.
type Unreadable { message: Text }

const bad_input: u8 = 1
const bad_usage: u8 = 2
const not_saved: u8 = 3

fn main() -> u8 {
  claim never uses files except [files.read, outputs.check, outputs.save, Writer.add]
  claim never uses outputs.save except [draw]

  command = cli.read<Command>("splat") catch e { return cli.report(e) }

  // Each failure has its own message, and this is the only place that gives one an exit code.
  run(command) catch e {
    return match e {
      Unreadable(input) => report(bad_input, input.message)
      covering.Problem(problem) if problem is :no_points => report(bad_input, "{problem.message}")
      covering.Problem(problem) => report(bad_usage, "{problem.message}")
      options.Problem(problem) => report(bad_usage, "{problem.message}")
      camera.BadView(problem) => report(bad_usage, "{problem.message}")
      ruler.Problem(problem) => report(bad_usage, problem.message())
      outputs.Refusal(refusal) => report(bad_usage, refusal.message())
      io.Error(error) => report(not_saved, error.unquoted())
    }
  }

  0
}

fn report(exit_code: u8, message: Str) -> u8 {
  io.report(exit_code, "splat: {system.unquoted_line(message)}")
}

fn run(command: Command) {
  match command {
    :info(scans) => {
      var extent = Extent.new()
      for part in fold_scans(scans, Extent.new, Extent.add_points) { extent.add(part) }
      Console.print(extent.report())
    }
    :ground(scans, gridding) => print_grid(scans, gridding.plan())
    :view(scans, view, drawing) =>
      draw(scans, view.camera(drawing), view.style(drawing), drawing.layering(false), drawing)
    :section(scans, section, drawing) => draw(
      scans,
      section.camera(drawing),
      section.style(drawing),
      drawing.layering(section.flatten),
      drawing,
    )
  }
}

fn print_grid(scans: Scans, plan: GridPlan) {
  // Nothing is printed until every scan has been read.
  claim before io.with_stdout(_) {
    scan.fold.calls.size == scans.size and scan.fold never failed
  }

  cores.use_huge_pages()
  made = match plan {
    :cornered(lattice) => with cornered.Cells = cornered.SharedCells.new(lattice) {
      batches = fold_scans(
        scans,
        () => cornered.Batch.new(lattice),
        (edit batch, points) => batch.add(points),
      )
      cornered.finish(batches, lattice)
    }
    :covering(lines) => with covering.Cells = covering.SharedCells.new() {
      batches = fold_scans(
        scans,
        () => covering.Batch.new(lines),
        (edit batch, points) => batch.add(points),
      )
      covering.finish(batches, lines)
    }
  }

  io.with_stdout(add => asc.write(made, add))
}

fn draw(scans: Scans, view: Camera, style: Style, layering: Layering, drawing: Drawing) {
  // Nothing is saved until both outputs have been found safe to replace, and every scan and any
  // grid has been read.
  claim before outputs.save(picture, mask, _) {
    outputs.check(picture, mask) returned _
      and scan.fold.calls.size == scans.size
      and scan.fold never failed
      and asc.read_file never failed
  }

  outputs.check(drawing.out.path(), drawing.mask.path())
  terrain = read_ground(drawing.ground, layering)

  // Points land all over the buffer, so with small pages most would miss the TLB.
  cores.use_huge_pages()
  bands = depth_buffer.new(view.buffer_width(), view.buffer_height())
  developed = with Buffer = take bands {
    exposures = fold_scans(
      scans,
      () => Exposure.new(view),
      (edit exposure, points) => {
        if terrain is some(given) {
          exposure.add_above(given, points)
        } else {
          exposure.add(points)
        }
      },
    )

    render.develop(exposures, view, style)
  }

  outputs.save(drawing.out.path(), drawing.mask.path(), (output, take out) => match output {
    :picture => developed.write_picture(out)
    :mask => developed.write_mask(out)
  })

  Console.print(developed.counts.report(has_grid: terrain is not none))
}

fn read_ground(named: cli.File?, layering: Layering) -> Ground? {
  file = try named
  grid = asc.read_file(file.path()) catch e {
    message = match e {
      io.Error(error) => error.unquoted()
      asc.Problem(problem) => "{file.text()}: {problem.message}"
    }

    fail Unreadable { message }
  }

  Ground { grid, layering }
}

// Does what `scan.fold` does, for each scan in turn.
fn fold_scans<T: Copy + Owned>(
  scans: Scans,
  start: concurrent fn() -> T,
  add: concurrent fn(edit T, Points),
) -> List<T> {
  claim if succeeds {
    scan.fold.calls.size == scans.size and scan.fold never failed
  }

  var tallies = List<T>()
  for file in scans {
    tallies = scan.fold(file.path(), tallies, start, add) catch e {
      message = match e {
        io.Error(error) => error.unquoted()
        scan.Problem(problem) => "{file.text()}: {problem.message}"
        las.Problem(problem) => "{file.text()}: {problem.message}"
        xyz.BadLine(line) => "{file.text()}: {line.message()}"
      }

      fail Unreadable { message }
    }
  }

  tallies
}
