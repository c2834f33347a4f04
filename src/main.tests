// These tests run the real main on a simulated machine.
import server/scenarios { CommandResult, run_command, write_file }

fn with_tool(scene: fn()) {
  scenarios.run(main, autostart: false, files: [("a.xyz", "1 2 3\n-4 5.5 6\n")], scene)
}

fn refusal(exit_code: Int, message: Str) -> CommandResult {
  CommandResult { exit_code, stderr: "splat: {message}\n" }
}

test "info adds up files and standard input" with scenarios {
  with_tool(() => {
    expect run_command("info a.xyz -", input: "\u{feff}0,0,9") == CommandResult {
      stdout: "points 3\nx -4.000 to 1.000\ny 0.000 to 5.500\nz 3.000 to 9.000\n",
    }

    expect run_command("info -", input: "# none yet\n") == CommandResult { stdout: "points 0\n" }
  })
}

test "a scan that can't be read is an error" with scenarios {
  with_tool(() => {
    expect run_command("info a.xyz b.xyz") == refusal(1, "b.xyz: no such file or folder")
    expect run_command("info -") == refusal(1, "-: it's empty")
    expect run_command("info -", input: "1 2 3\n4 5")
      == refusal(1, "-: line 2 doesn't start with x, y and z")
    expect run_command("info -", input: "7".repeat(300_000))
      == refusal(1, "-: it isn't a scan, since it has a line of over 256 KB")
  })
}

test "no line is lost or miscounted between pieces" with scenarios {
  lines = "1 2 3 {"0".repeat(90)}\n".repeat(6000)
  with_tool(() => {
    write_file("long.xyz", lines)
    expect run_command("info long.xyz").stdout.starts_with("points 6000\n")
    expect run_command("info -", input: lines + "oops\n")
      == refusal(1, "-: line 6001 doesn't start with x, y and z")
  })
}
