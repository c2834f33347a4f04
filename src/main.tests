// These tests run the real main on a simulated machine.
import server/scenarios { CommandResult, run_command, write_file }
import ./las_writer { Record, las_file }

fn with_tool(scene: fn()) {
  scenarios.run(main, autostart: false, files: [("a.xyz", "1 2 3\n-4 5.5 6\n")], scene)
}

fn refusal(exit_code: Int, message: Str) -> CommandResult {
  CommandResult { exit_code, stderr: "splat: {message}\n" }
}

test "info adds up files and standard input" with scenarios {
  with_tool(() => {
    expect run_command("info a.xyz -", input: "\u{feff}0,0,9") == CommandResult {
      stdout: "points 3\nx -4.000 to 1.000\ny 0.000 to 5.500\nz 3.000 to 9.000\n",
    }

    expect run_command("info -", input: "# none yet\n") == CommandResult { stdout: "points 0\n" }
  })
}

test "a scan that can't be read is an error" with scenarios {
  with_tool(() => {
    expect run_command("info a.xyz b.xyz") == refusal(1, "b.xyz: no such file or folder")
    expect run_command("info -") == refusal(1, "-: it's empty")
    expect run_command("info -", input: "1 2 3\n4 5")
      == refusal(1, "-: line 2 doesn't start with x, y and z")
    expect run_command("info -", input: "7".repeat(300_000))
      == refusal(1, "-: it isn't a scan, since it has a line of over 256 KB")
  })
}

test "no line is lost or miscounted between pieces" with scenarios {
  lines = "1 2 3 {"0".repeat(90)}\n".repeat(6000)
  with_tool(() => {
    write_file("long.xyz", lines)
    expect run_command("info long.xyz").stdout.starts_with("points 6000\n")
    expect run_command("info -", input: lines + "oops\n")
      == refusal(1, "-: line 6001 doesn't start with x, y and z")
  })
}

fn las_column(count: Int, minor: u8 = 2) -> List<u8> {
  las_file(List.filled_by(count, i => Record { x: 4, y: -4, z: i32(i) }), minor, 1, 28)
}

// Runs info on the same bytes as a file and as a pipe, which have to agree.
fn info_of(scan: [u8]) -> CommandResult {
  write_file("scan", scan)
  from_file = run_command("info scan")
  from_pipe = run_command("info -", input: scan)
  expect from_file == CommandResult { ..from_pipe, stderr: from_pipe.stderr.replace("-:", "scan:") }
  from_file
}

test "no record is lost between pieces" with scenarios {
  with_tool(() => {
    expect info_of(las_column(20_001)).stdout
      == "points 20001\nx 1001.000 to 1001.000\ny 1999.000 to 1999.000\nz 0.000 to 5000.000\n"
    expect info_of(las_column(0)).stdout == "points 0\n"
  })
}

test "a LAS file that's cut short anywhere is an error" with scenarios {
  whole = las_column(3, 4)
  with_tool(() => {
    for size in [4, 226, 227, 374, 375, 428, 429, 457, whole.size - 1] {
      expect info_of(whole[..size])
        == refusal(1, "scan: it ends before the last point that its header counts")
    }
  })
}

test "what follows the counted points has to be padding or a declared trailer" with scenarios {
  with_tool(() => {
    var file = las_column(3, 4)
    file.grow_by(27, 0)
    expect info_of(file).stdout.starts_with("points 3\n")
    file.grow_by(1, 0)
    expect info_of(file) == refusal(1, "scan: it has more points than its header counts")
    file[243] = 1
    expect info_of(file).stdout.starts_with("points 3\n")
  })
}
