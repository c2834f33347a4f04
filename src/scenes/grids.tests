// Making a grid with `splat ground`: with its corners first, and then without.
import server/scenarios { CommandResult, run_command, write_file }
import ../las_writer { Record, las_file, with_grid }
import ../main { grid_text, refusal, with_tool, write_scan }

test "a grid has the lowest point in each cell, with the north first" with scenarios {
  with_tool(() => {
    write_scan(
      "scan.txt",
      "0.5 0.5 100.2; 0.6 0.4 131; 0.2 0.7 100.05; 1 0 100.4; 2.5 0.5 100.75; 0.5 1 101;"
        + "2.9 1.9 101.5; 3 0.5 90; 0.5 2 90; -0.1 0.5 90;",
    )
    expect run_command("ground scan.txt --from 0,0 --to 3,2") == CommandResult {
      stdout: grid_text(3, ["101.000 -9999 101.500", "100.050 100.400 100.750"]),
    }
  })
}

test "a grid in survey coordinates has as many cells as it takes" with scenarios {
  input = "712000.48 9650000.09 3.1236\n712000.35 9650000 2.5\n712000.5 9650000.05 -7\n"
    + "712000.25 9650000.1 -7\n"
  area = "--from 712000.1,9650000 --to 712000.45,9650000.1 --cell 0.10"
  with_tool(() => {
    write_scan("a.txt", "712000.1 9650000 -1.25; 712000.3 9650000.05 2; 712000.4 9650000.05 3.5;")
    expect run_command("ground a.txt - {area}", input: input) == CommandResult {
      stdout: grid_text(4, ["-1.250 -9999 2.000 3.124"], "0.1", ("712000.1", "9650000")),
    }
  })
}

test "one ground point in the grid, in any scan, makes the others not count" with scenarios {
  // The plant is in the first cell, over the noise, and the ground point is in the third.
  records = [(0, 8, 5), (0, 0, 7), (4, 0, 18), (8, 12, 2)].map(((x, z, class)) => Record {
    x: i32(x),
    y: 0,
    z: i32(z),
    flags: u8(class),
  })

  command = "ground {each("a.las b.txt", "b.txt a.las")} --from 1000,2000"
  with_tool(() => {
    write_file("a.las", las_file(records))
    write_file("b.txt", "1001.5 2000.5 1")
    expect run_command("{command} --to 1002,2001").stdout.ends_with("\n2.000 1.000\n")
    expect run_command("{command} --to 1003,2001").stdout.ends_with("\n-9999 -9999 3.000\n")
  })
}

test "a grid that can't be made prints nothing" with scenarios {
  with_tool(() => {
    for bad in ["--to 0,1", "--to 1,0", "--to -1,-1", "--cell 0", "--cell -1", "--cell 1e-320"] {
      result = run_command("ground a.xyz --from 0,0 --to 1,1 {bad}")
      expect result.exit_code == 2 and result.stdout == ""
      expect result.stderr.contains(bad.cut(' ').0)
    }

    expect run_command("ground a.xyz --from 0,0 --to 10000,10000.01") == refusal(
      2,
      "the grid would have over 100 million cells, so raise --cell or bring --to closer",
    )
    expect run_command("ground a.xyz - --from 0,0 --to 1,1", input: "1 2")
      == refusal(1, "-: line 1 doesn't start with x, y and z")
  })
}

test "without corners, a grid is the smallest on whole cells that holds the scan" with scenarios {
  with_tool(() => {
    write_scan("scan.txt", "11.5 20.7 100.4; 10.2 20.9 131; 10.6 20.8 100.05; 12.9 21.5 101.5;")
    expect run_command("ground scan.txt") == CommandResult {
      stdout: grid_text(3, ["-9999 -9999 101.500", "100.050 100.400 -9999"], "1", ("10", "20")),
    }

    write_scan("scan.txt", "2 1 7; 0 0 5; 0.9999995 0.5 6; -0.0000005 1 8;")
    expect run_command("ground scan.txt")
      == CommandResult { stdout: grid_text(3, ["8.000 -9999 7.000", "5.000 6.000 -9999"]) }

    write_scan("scan.txt", "1.9 -4 3; -0.1 -0.1 -1.5; -2 -2 -1.25;")
    expect run_command("ground scan.txt --cell 2")
      == CommandResult { stdout: grid_text(2, ["-1.500 -9999", "-9999 3.000"], "2", ("-2", "-4")) }
  })
}

test "a covering grid's corner is an exact multiple of its cell" with scenarios {
  with_tool(() => {
    write_scan("a.txt", "712000.95 9650000.3 212.5;")
    write_scan("none.txt", "# nothing here;")
    write_scan("b.txt", "712000.7 9650000.39 212.25; 712001 9650000.35 213;")
    expect run_command("ground a.txt none.txt b.txt --cell 0.1") == CommandResult {
      stdout: grid_text(4, ["212.250 -9999 212.500 213.000"], "0.1", ("712000.7", "9650000.3")),
    }

    corner = ("712000.666665954666", "9649999.99999035")
    expect run_command("ground a.txt --cell 0.333333333333")
      == CommandResult { stdout: grid_text(1, ["212.500"], "0.333333333333", corner) }

    write_scan("scan.txt", "1 -1 42;")
    expect run_command("ground scan.txt --cell 0.3")
      == CommandResult { stdout: grid_text(1, ["42.000"], "0.3", ("0.9", "-1.2")) }
  })
}

test "a grid covers standard input, and every class but not what's withheld" with scenarios {
  // From the west: noise, ground, the text's point, a plant, and one that's withheld.
  records = [(0, 7), (4, 2), (12, 5), (40, 0x82)].map(((x, flags)) => Record {
    x: i32(x),
    y: 0,
    z: 8,
    flags: u8(flags),
  })

  corner = ("1000", "2000")
  with_tool(() => {
    write_file("b.txt", "1002.5 2000.5 1")
    expect run_command("ground {each("- b.txt", "b.txt -")}", input: las_file(records))
      == CommandResult { stdout: grid_text(4, ["-9999 2.000 -9999 -9999"], "1", corner) }
    expect run_command("ground -", input: las_file(records[..1]))
      == CommandResult { stdout: grid_text(1, ["-9999"], "1", corner) }
  })
}

test "a covering grid takes only the ground of a classed scan, and only if that's whole"
    with scenarios {
  // The last two are withheld.
  records = [(0, 60, 5), (1, 50, 2), (1, 40, 7), (1, 45, 1), (2, 51, 2), (2, 30, 2), (5, 1, 2)].map(
    ((x, z, class)) => Record {
      x: i32(x),
      y: 0,
      z: i32(z),
      flags: if z <= 30 { 4 } else { 0 },
      byte_16: u8(class),
    }
  )

  classed = with_grid(las_file(records, 4, 6, 30), 2.0, 0.0)
  with_tool(() => {
    write_file("classed.las", classed)
    write_file("more.txt", "7 1 99\n")
    expect run_command("ground classed.las more.txt --cell 2")
      == CommandResult { stdout: grid_text(4, ["-9999 100.000 102.000 -9999"], "2") }
    expect run_command("ground more.txt - --cell 2", input: classed[..classed.size - 1])
      == refusal(1, "-: it ends before the last point that its header counts")
  })
}

test "no point is gray above its covering grid, even a micrometre short of a line" with scenarios {
  (x, y) = (each("0.999999", "-0.000001", "712000.699999"), each("2.999999", "9650000.299999"))
  with_tool(() => {
    write_scan("scan.txt", "{x} {y} 1;")
    write_file("ground.asc", run_command("ground scan.txt --cell {each("1", "0.1")}").stdout)
    view = "view scan.txt --eye 0,0,9 --target 0,0,0 --width 8 --height 8 -o p.png -m m.png"
    expect run_command("{view} --ground ground.asc").stdout.ends_with("no ground 0\n")
  })
}

test "a covering grid that can't be made prints nothing" with scenarios {
  advice = "so change --cell or give --from and --to"
  with_tool(() => {
    expect run_command("ground a.xyz --from 0,0") == refusal(2, "--to is needed (see --help)")
    expect run_command("ground a.xyz --to 0,0") == refusal(2, "--from is needed (see --help)")
    expect run_command("ground -", input: "# nothing here\n")
      == refusal(1, "the scans have no points")
    expect run_command("ground -", input: "0 0 1\n10000 9999.5 2\n")
      == refusal(2, "the grid would have over 100 million cells, {advice}")
    expect run_command("ground -", input: each("1e9 0 0", "0 -1000000000.5 0", "1e300 -1e300 0"))
      == refusal(2, "the grid would have a corner beyond a billion metres, {advice}")
    expect run_command("ground a.xyz --cell 1e-320")
      == refusal(2, "the cells are too small to tell apart, {advice}")
    expect run_command("ground a.xyz - --cell 0.0001", input: "1 2")
      == refusal(1, "-: line 1 doesn't start with x, y and z")
  })
}
