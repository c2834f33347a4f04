// The command itself: it opens the scans, and reports what happened.
import cli
import io
import system
import ./extent { Extent }
import ./las
import ./options { Command, Scans }
import ./points { Points }
import ./scan
import ./xyz

type Failure { exit_code: u8, message: Text }

const bad_scan: u8 = 1

fn main() -> u8 {
  command = cli.read<Command>("splat") catch e { return cli.report(e) }
  run(command) catch failure {
    return io.report(failure.exit_code, "splat: {system.unquoted_line(failure.message)}")
  }

  0
}

fn run(command: Command) {
  match command {
    :info(scans) => {
      extent = fold_scans(
        scans,
        Extent.of(Points.of([])),
        Extent.of,
        (edit all, take part) => all.add(part),
      )
      Console.print(extent.report())
    }
  }
}

// Does what `scan.fold` does, for each scan in turn.
fn fold_scans<S: Owned, R: Copy + Owned>(
  scans: Scans,
  take initial: S,
  digest: concurrent fn(Points) -> R,
  add: concurrent fn(edit S, take R),
) -> S {
  var total = initial
  for file in scans {
    total = scan.fold(io.reader_or_stdin(file.path()), total, digest, add) catch e {
      message = match e {
        io.Error(error) => error.unquoted()
        scan.Problem(problem) => "{file.text()}: {problem.message}"
        las.Problem(problem) => "{file.text()}: {problem.message}"
        xyz.BadLine(line) => "{file.text()}: line {line.number} doesn't start with x, y and z"
      }

      fail Failure { exit_code: bad_scan, message }
    }
  }

  total
}
