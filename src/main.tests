// These tests run the real main on a simulated machine.
import server/scenarios {
  CommandResult, check_concurrent, read_file_bytes, run_command, start_command, write_file,
}
import sim
import tasks
import ./las_writer { Record, las_file, with_grid, with_trailer }
import ./png_reader

// The machine starts with one scan, a.xyz.
pub fn with_tool(scene: fn()) {
  scenarios.run(main, autostart: false, files: [("a.xyz", "1 2 3\n-4 5.5 6\n")], scene)
}

pub fn refusal(exit_code: Int, message: Str) -> CommandResult {
  CommandResult { exit_code, stderr: "splat: {message}\n" }
}

// Saves a text scan that's given on one line, with a semicolon after each point.
pub fn write_scan(path: Str, points: Str) { write_file(path, points.replace(";", "\n")) }

pub fn saved(path: Str) -> List<u8> { read_file_bytes(path) else panic("the file was saved") }

// The rows of m.png, with # for a pixel that was filled.
pub fn mask_rows() -> List<Text> {
  mask = png_reader.decode(saved("m.png"))
  mask.pixels.chunks(mask.width).map(
    row => row
      .map(gray => match gray {
        0 => "."
        255 => "#"
        else => "?"
      })
      .join("")
  )
}

pub const small_view = "view --eye 0,0,50 --target 0,0,0 --width 2 --height 2"

pub const plain_dots = "--max-radius 0 -o p.png -m m.png"

test "options that make no sense are refused" with scenarios {
  with_tool(() => {
    view = "view a.xyz -o p.png -m m.png --eye -1,0,0"
    expect run_command("{view} --target -1,0,0")
      == refusal(2, "--eye and --target have to be different places")
    for bad in [
      "--target 1,2", "--target 1,2,1e10", "--fov 180", "--width 0", "--dot -1", "--shade nan",
      "--heights 5,5", "--max-radius 256",
    ] {
      result = run_command("{view} --target 0,0,0 {bad}")
      expect result.exit_code == 2 and result.stderr.contains(bad.cut(' ').0)
    }

    expect read_file_bytes("p.png") is none
  })
}

fn grid_text(columns: Int, rows: [Str], cell: Str = "1", corner: (Str, Str) = ("0", "0")) -> Text {
  "ncols {columns}\nnrows {rows.size}\nxllcorner {corner.0}\nyllcorner {corner.1}\n"
    + "cellsize {cell}\nNODATA_value -9999\n{rows.join("\n")}\n"
}

test "a grid has the lowest point in each cell, with the north first" with scenarios {
  with_tool(() => {
    write_scan(
      "scan.txt",
      "0.5 0.5 100.2; 0.6 0.4 131; 0.2 0.7 100.05; 1 0 100.4; 2.5 0.5 100.75; 0.5 1 101;"
        + "2.9 1.9 101.5; 3 0.5 90; 0.5 2 90; -0.1 0.5 90;",
    )
    expect run_command("ground scan.txt --from 0,0 --to 3,2") == CommandResult {
      stdout: grid_text(3, ["101.000 -9999 101.500", "100.050 100.400 100.750"]),
    }
  })
}

test "a grid in survey coordinates has as many cells as it takes" with scenarios {
  input = "712000.48 9650000.09 3.1236\n712000.35 9650000 2.5\n712000.5 9650000.05 -7\n"
    + "712000.25 9650000.1 -7\n"
  area = "--from 712000.1,9650000 --to 712000.45,9650000.1 --cell 0.10"
  with_tool(() => {
    write_scan("a.txt", "712000.1 9650000 -1.25; 712000.3 9650000.05 2; 712000.4 9650000.05 3.5;")
    expect run_command("ground a.txt - {area}", input: input) == CommandResult {
      stdout: grid_text(4, ["-1.250 -9999 2.000 3.124"], "0.1", ("712000.1", "9650000")),
    }
  })
}

test "one ground point in the grid, in any scan, makes the others not count" with scenarios {
  // The plant is in the first cell, over the noise, and the ground point is in the third.
  records = [(0, 8, 5), (0, 0, 7), (4, 0, 18), (8, 12, 2)].map(((x, z, class)) => Record {
    x: i32(x),
    y: 0,
    z: i32(z),
    flags: u8(class),
  })

  command = "ground {each("a.las b.txt", "b.txt a.las")} --from 1000,2000"
  with_tool(() => {
    write_file("a.las", las_file(records))
    write_file("b.txt", "1001.5 2000.5 1")
    expect run_command("{command} --to 1002,2001").stdout.ends_with("\n2.000 1.000\n")
    expect run_command("{command} --to 1003,2001").stdout.ends_with("\n-9999 -9999 3.000\n")
  })
}

test "a grid that can't be made prints nothing" with scenarios {
  with_tool(() => {
    for bad in ["--to 0,1", "--to 1,0", "--to -1,-1", "--cell 0", "--cell -1", "--cell 1e-320"] {
      result = run_command("ground a.xyz --from 0,0 --to 1,1 {bad}")
      expect result.exit_code == 2 and result.stdout == ""
      expect result.stderr.contains(bad.cut(' ').0)
    }

    expect run_command("ground a.xyz --from 0,0 --to 10000,10000.01") == refusal(
      2,
      "the grid would have over 100 million cells, so raise --cell or bring --to closer",
    )
    expect run_command("ground a.xyz - --from 0,0 --to 1,1", input: "1 2")
      == refusal(1, "-: line 1 doesn't start with x, y and z")
  })
}

test "without corners, a grid is the smallest on whole cells that holds the scan" with scenarios {
  with_tool(() => {
    write_scan("scan.txt", "11.5 20.7 100.4; 10.2 20.9 131; 10.6 20.8 100.05; 12.9 21.5 101.5;")
    expect run_command("ground scan.txt") == CommandResult {
      stdout: grid_text(3, ["-9999 -9999 101.500", "100.050 100.400 -9999"], "1", ("10", "20")),
    }

    write_scan("scan.txt", "2 1 7; 0 0 5; 0.9999995 0.5 6; -0.0000005 1 8;")
    expect run_command("ground scan.txt")
      == CommandResult { stdout: grid_text(3, ["8.000 -9999 7.000", "5.000 6.000 -9999"]) }

    write_scan("scan.txt", "1.9 -4 3; -0.1 -0.1 -1.5; -2 -2 -1.25;")
    expect run_command("ground scan.txt --cell 2")
      == CommandResult { stdout: grid_text(2, ["-1.500 -9999", "-9999 3.000"], "2", ("-2", "-4")) }
  })
}

test "a covering grid's corner is an exact multiple of its cell" with scenarios {
  with_tool(() => {
    write_scan("a.txt", "712000.95 9650000.3 212.5;")
    write_scan("none.txt", "# nothing here;")
    write_scan("b.txt", "712000.7 9650000.39 212.25; 712001 9650000.35 213;")
    expect run_command("ground a.txt none.txt b.txt --cell 0.1") == CommandResult {
      stdout: grid_text(4, ["212.250 -9999 212.500 213.000"], "0.1", ("712000.7", "9650000.3")),
    }

    corner = ("712000.666665954666", "9649999.99999035")
    expect run_command("ground a.txt --cell 0.333333333333")
      == CommandResult { stdout: grid_text(1, ["212.500"], "0.333333333333", corner) }

    write_scan("scan.txt", "1 -1 42;")
    expect run_command("ground scan.txt --cell 0.3")
      == CommandResult { stdout: grid_text(1, ["42.000"], "0.3", ("0.9", "-1.2")) }
  })
}

test "a grid covers standard input, and every class but not what's withheld" with scenarios {
  // From the west: noise, ground, the text's point, a plant, and one that's withheld.
  records = [(0, 7), (4, 2), (12, 5), (40, 0x82)].map(((x, flags)) => Record {
    x: i32(x),
    y: 0,
    z: 8,
    flags: u8(flags),
  })

  corner = ("1000", "2000")
  with_tool(() => {
    write_file("b.txt", "1002.5 2000.5 1")
    expect run_command("ground {each("- b.txt", "b.txt -")}", input: las_file(records))
      == CommandResult { stdout: grid_text(4, ["-9999 2.000 -9999 -9999"], "1", corner) }
    expect run_command("ground -", input: las_file(records[..1]))
      == CommandResult { stdout: grid_text(1, ["-9999"], "1", corner) }
  })
}

test "no point is gray above its covering grid, even a micrometre short of a line" with scenarios {
  (x, y) = (each("0.999999", "-0.000001", "712000.699999"), each("2.999999", "9650000.299999"))
  with_tool(() => {
    write_scan("scan.txt", "{x} {y} 1;")
    write_file("ground.asc", run_command("ground scan.txt --cell {each("1", "0.1")}").stdout)
    view = "view scan.txt --eye 0,0,9 --target 0,0,0 --width 8 --height 8 -o p.png -m m.png"
    expect run_command("{view} --ground ground.asc").stdout.ends_with("no ground 0\n")
  })
}

test "the help shows the short form" with scenarios {
  with_tool(() => {
    expect run_command(each("--help", "ground --help")).stdout
      .contains("splat ground SCANS... [--cell METRES]")
  })
}

test "a covering grid that can't be made prints nothing" with scenarios {
  advice = "so change --cell or give --from and --to"
  with_tool(() => {
    expect run_command("ground a.xyz --from 0,0") == refusal(2, "--to is needed (see --help)")
    expect run_command("ground a.xyz --to 0,0") == refusal(2, "--from is needed (see --help)")
    expect run_command("ground -", input: "# nothing here\n")
      == refusal(1, "the scans have no points")
    expect run_command("ground -", input: "0 0 1\n10000 9999.5 2\n")
      == refusal(2, "the grid would have over 100 million cells, {advice}")
    expect run_command("ground -", input: each("1e9 0 0", "0 -1000000000.5 0", "1e300 -1e300 0"))
      == refusal(2, "the grid would have a corner beyond a billion metres, {advice}")
    expect run_command("ground a.xyz --cell 1e-320")
      == refusal(2, "the cells are too small to tell apart, {advice}")
    expect run_command("ground a.xyz - --cell 0.0001", input: "1 2")
      == refusal(1, "-: line 1 doesn't start with x, y and z")
  })
}

fn counts(points: Int, in_view: Int, filled: Int, no_ground: Int) -> CommandResult {
  CommandResult {
    stdout: "points {points}\nin view {in_view}\nfilled pixels {filled}\nno ground {no_ground}\n",
  }
}

test "a view takes a GIS's grid, and counts the points that have no ground" with scenarios {
  with_tool(() => {
    write_scan("scan.txt", "0.2 0.2 101; 3 1 110; 1.9 3 105; 2 2 105; 3 3 120; 4 1 104; 1 1 99;")
    write_file(
      "ground.asc",
      "NROWS 2\r\nNCOLS 2\r\nCELLSIZE    2.0\r\nXLLCENTER   1.0\r\nYLLCENTER   1.0\r\n"
        + "nodata_value -3.4028234663852886e+38\r\n 1.0e2 -3.4028234663852886e+38 100\r\n 102\r\n",
    )
    view = "--eye 2,-40,110 --target 2,2,110 --width 100 --height 100"
    expect run_command("view scan.txt --ground ground.asc {view} {plain_dots}")
      == counts(7, 7, 0, 3)
  })
}

test "a value beyond a billion metres isn't ground, whatever the header says" with scenarios {
  section = "--from 0,0.5 --to 4,0.5 --heights 100,102 --width 4 {plain_dots}"
  with_tool(() => {
    write_scan("scan.txt", "0.75 0.5 101; 1.5 0.5 101; 2.5 0.5 101; 3.5 0.5 101;")
    write_file(
      "ground.asc",
      grid_text(4, ["100 -3.4028235e+38 1000000000 1000000001"])
        .replace("-9999", "-3.4028234663852886e+38"),
    )
    expect run_command("section scan.txt --ground ground.asc --layer 0,2 {section}")
      == counts(4, 1, 0, 2)
  })
}

// Draws the points over ground that rises from 100 m by 1 m a metre, and is unknown from x = 3. A
// pixel is b for the ramp's bottom, m for its middle, t for its top, g for gray or a dot for none.
fn drawn_on_slope(command: Str, points: Str) -> List<Text> {
  write_scan("scan.txt", points)
  write_file("ground.asc", grid_text(4, ["100 101 102 -9999"]))
  expect run_command("{command} scan.txt --ground ground.asc --shade 0 {plain_dots}").exit_code == 0
  picture = png_reader.decode(saved("p.png"))
  letters = picture.pixels.chunks(3).map(color => match color {
    [164, 120, 88] => "b"
    [96, 194, 104] => "m"
    [255, 244, 190] => "t"
    [128, 128, 128] => "g"
    [16, 20, 32] => "."
    else => "?"
  })

  letters.chunks(picture.width).map(row => row.join(""))
}

const slope_section = "section --from 0,0.5 --to 4,0.5 --width 4"
const slope_points = "0.5 0.5 100; 0.5 0.5 102; 1.5 0.5 102; 2.5 0.5 102; 3.5 0.5 101"

test "a section keeps its elevations, and its colors span the heights in it" with scenarios {
  with_tool(() => {
    expect drawn_on_slope("{slope_section} --heights 100,104", slope_points)
      == ["....", "tmb.", "...g", "b..."]
  })
}

test "a view's --heights are above the ground" with scenarios {
  view = "view --eye 2,0.5,302 --target 2,0.5,0 --fov 1.15 --width 4 --height 1"
  with_tool(() => {
    expect drawn_on_slope(view, slope_points) == ["tmbg"]
    expect drawn_on_slope("{view} --heights -2,2", slope_points) == ["t?mg"]
  })
}

test "at the same depth, the lower above the ground wins, and gray loses" with scenarios {
  // The pixel at 101 to 103 m and x = 0 to 2 has heights of 2 and 1.5. The next has 0.5 and none.
  points = ["0.5 0.5 102", "1.5 0.5 102.5", "2.5 0.5 102.5", "3.5 0.5 101", "0.5 0.5 99.5"]
  section = "section --from 0,0.5 --to 4,0.5 --width 2 --heights 99,103"
  with_tool(() => {
    expect drawn_on_slope(section, each(points.join(";"), points.reversed().join(";")))
      == ["tm", "b."]
  })
}

test "a bad grid is named, and nothing is printed or saved" with scenarios {
  section = "section scan.txt --from 0,1 --to 2,1 --heights 100,102 --width 2 -o p.png -m m.png"
  with_tool(() => {
    write_file("scan.txt", "0.5 1 101\n")
    write_file(
      "short.asc",
      "ncols 2\nnrows 2\nxllcorner 0\nyllcorner 0\ncellsize 1\n100 100\n100\n",
    )
    expect run_command("{section} --ground short.asc")
      == refusal(1, "short.asc: it has fewer values than its header counts")
    expect run_command("{section} --ground no.asc") == refusal(1, "no.asc: no such file or folder")
    expect run_command("{section} --ground scan.txt")
      == refusal(1, "scan.txt: it isn't an ESRI ASCII grid, or its header is damaged")
    expect read_file_bytes("p.png") is none and read_file_bytes("m.png") is none
  })
}

test "a layer has its bottom, and not its top" with scenarios {
  section = "--from 0,2 --to 10,2 --heights 100,110 --width 10 {plain_dots}"
  with_tool(() => {
    write_scan(
      "scan.txt",
      "1 2 101.3; 3 2 102.3; 3 2 102.29; 5 2 108; 5 2 107.99; 7 2 105.3; 7 2 104; 8.5 2 107;",
    )
    write_file("ground.asc", grid_text(2, ["100.000 104.000"], "4"))
    expect run_command("section scan.txt --ground ground.asc --layer 1.3,5 {section}")
      == counts(8, 4, 0, 1)
  })
}

test "a flattened section has its pinholes where the points are drawn" with scenarios {
  section = "--from 0,0.5 --to 5,0.5 --heights 0,5 --width 5 {plain_dots}"
  with_tool(() => {
    write_scan(
      "scan.txt",
      "1.5 0.5 104.5; 1.5 0.5 105.5; 1.5 0.5 106.5; 2.5 0.5 107.5; 2.5 0.5 109.5; 3.5 0.5 110.5;"
        + "3.5 0.5 111.5; 3.5 0.5 112.5; 4.5 0.5 2.5; 4.5 0.5 114.5; 0.5 0.5 99.5; 0.5 0.5 100;",
    )
    write_file("ground.asc", grid_text(5, ["100.000 103.000 106.000 109.000 -9999"]))
    expect run_command("section scan.txt --ground ground.asc --flatten {section}")
      == counts(12, 9, 1, 2)
  })
}

test "a point that's left out hides nothing, and closes no gap" with scenarios {
  section = "--from 0,1 --to 8,1 --heights 100,103 --width 8 {plain_dots}"
  with_tool(() => {
    write_scan(
      "scan.txt",
      "0.5 1.5 100.5; 0.5 1.5 101.5; 0.5 1.5 102.5; 1.5 1.5 100.5; 1.5 1.5 102.5; 2.5 1.5 100.5;"
        + "2.5 1.5 101.5; 2.5 1.5 102.5; 1.5 0.5 101.5; 4.5 1.5 100.5; 4.5 1.5 101.5;"
        + "4.5 1.5 102.5; 5.5 1.5 100.5; 6.5 1.5 100.5; 6.5 1.5 102.5; 7.5 1.5 100.5;"
        + "7.5 1.5 101.5; 7.5 1.5 102.5; 5.5 0.5 102.5;",
    )
    write_file("ground.asc", grid_text(8, ["100.000 ".repeat(8), "90.000 ".repeat(8)]))
    expect run_command("section scan.txt --ground ground.asc --layer 0,5 {section}")
      == counts(19, 17, 1, 0)
    expect mask_rows() == ["........", ".#......", "........"]
  })
}

test "flattening levels the ground, and then --heights set the colors" with scenarios {
  with_tool(() => {
    expect drawn_on_slope("{slope_section} --flatten --heights 0,4", slope_points)
      == ["....", "m...", ".?..", "b.b."]
  })
}

test "a view of one layer shows what's under the layer above" with scenarios {
  view = "view --eye 2,0.5,302 --target 2,0.5,0 --fov 1.15 --width 4 --height 1"
  with_tool(() => {
    expect drawn_on_slope("{view} --layer -1,2", slope_points) == ["btb."]
  })
}

test "a layer or flattening is refused without a grid, as is an empty layer" with scenarios {
  view = "view a.xyz --eye 0,-10,1 --target 0,0,1 -o p.png -m m.png"
  section = "{slope_section} a.xyz --heights 0,4 -o p.png -m m.png"
  with_tool(() => {
    for command in ["{view} --layer 0,5", "{section} --layer 0,5", "{section} --flatten"] {
      expect run_command(command) == refusal(2, "--layer and --flatten need --ground")
    }

    write_file("ground.asc", grid_text(1, ["0"]))
    for bad in ["--layer 5,5", "--layer 5,0", "--flatten"] {
      result = run_command("{view} --ground ground.asc {bad}")
      expect result.exit_code == 2 and result.stdout == ""
      expect result.stderr.contains(bad.cut(' ').0)
    }

    expect read_file_bytes("p.png") is none and read_file_bytes("m.png") is none
  })
}
