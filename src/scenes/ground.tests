// Drawing above a grid, with --ground, --layer and --flatten.
import server/scenarios { CommandResult, read_file_bytes, run_command, write_file }
import ../main { grid_text, mask_rows, plain_dots, refusal, saved, with_tool, write_scan }
import ../png_reader

fn counts(points: Int, in_view: Int, filled: Int, no_ground: Int) -> CommandResult {
  CommandResult {
    stdout: "points {points}\nin view {in_view}\nfilled pixels {filled}\nno ground {no_ground}\n",
  }
}

// Draws the points over ground that rises from 100 m by 1 m a metre, and is unknown from x = 3. A
// pixel is b for the ramp's bottom, m for its middle, t for its top, g for gray or a dot for none.
fn drawn_on_slope(command: Str, points: Str) -> List<Text> {
  write_scan("scan.txt", points)
  write_file("ground.asc", grid_text(4, ["100 101 102 -9999"]))
  expect run_command("{command} scan.txt --ground ground.asc --shade 0 {plain_dots}").exit_code == 0
  picture = png_reader.decode(saved("p.png"))
  letters = picture.pixels.chunks(3).map(color => match color {
    [164, 120, 88] => "b"
    [96, 194, 104] => "m"
    [255, 244, 190] => "t"
    [128, 128, 128] => "g"
    [16, 20, 32] => "."
    else => "?"
  })

  letters.chunks(picture.width).map(row => row.join(""))
}

const slope_section = "section --from 0,0.5 --to 4,0.5 --width 4"
const slope_points = "0.5 0.5 100; 0.5 0.5 102; 1.5 0.5 102; 2.5 0.5 102; 3.5 0.5 101"

test "a view takes a GIS's grid, and counts the points that have no ground" with scenarios {
  with_tool(() => {
    write_scan("scan.txt", "0.2 0.2 101; 3 1 110; 1.9 3 105; 2 2 105; 3 3 120; 4 1 104; 1 1 99;")
    write_file(
      "ground.asc",
      "NROWS 2\r\nNCOLS 2\r\nCELLSIZE    2.0\r\nXLLCENTER   1.0\r\nYLLCENTER   1.0\r\n"
        + "nodata_value -3.4028234663852886e+38\r\n 1.0e2 -3.4028234663852886e+38 100\r\n 102\r\n",
    )
    view = "--eye 2,-40,110 --target 2,2,110 --width 100 --height 100"
    expect run_command("view scan.txt --ground ground.asc {view} {plain_dots}")
      == counts(7, 7, 0, 3)
  })
}

test "a value beyond a billion metres isn't ground, whatever the header says" with scenarios {
  section = "--from 0,0.5 --to 4,0.5 --heights 100,102 --width 4 {plain_dots}"
  with_tool(() => {
    write_scan("scan.txt", "0.75 0.5 101; 1.5 0.5 101; 2.5 0.5 101; 3.5 0.5 101;")
    write_file(
      "ground.asc",
      grid_text(4, ["100 -3.4028235e+38 1000000000 1000000001"])
        .replace("-9999", "-3.4028234663852886e+38"),
    )
    expect run_command("section scan.txt --ground ground.asc --layer 0,2 {section}")
      == counts(4, 1, 0, 2)
  })
}

test "a bad grid is named, and nothing is printed or saved" with scenarios {
  section = "section scan.txt --from 0,1 --to 2,1 --heights 100,102 --width 2 -o p.png -m m.png"
  with_tool(() => {
    write_file("scan.txt", "0.5 1 101\n")
    write_file(
      "short.asc",
      "ncols 2\nnrows 2\nxllcorner 0\nyllcorner 0\ncellsize 1\n100 100\n100\n",
    )
    expect run_command("{section} --ground short.asc")
      == refusal(1, "short.asc: it has fewer values than its header counts")
    expect run_command("{section} --ground no.asc") == refusal(1, "no.asc: no such file or folder")
    expect run_command("{section} --ground scan.txt")
      == refusal(1, "scan.txt: it isn't an ESRI ASCII grid, or its header is damaged")
    expect read_file_bytes("p.png") is none and read_file_bytes("m.png") is none
  })
}

test "a section keeps its elevations, and its colors span the heights in it" with scenarios {
  with_tool(() => {
    expect drawn_on_slope("{slope_section} --heights 100,104", slope_points)
      == ["....", "tmb.", "...g", "b..."]
  })
}

test "a view's --heights are above the ground" with scenarios {
  view = "view --eye 2,0.5,302 --target 2,0.5,0 --fov 1.15 --width 4 --height 1"
  with_tool(() => {
    expect drawn_on_slope(view, slope_points) == ["tmbg"]
    expect drawn_on_slope("{view} --heights -2,2", slope_points) == ["t?mg"]
  })
}

test "at the same depth, the lower above the ground wins, and gray loses" with scenarios {
  // The pixel at 101 to 103 m and x = 0 to 2 has heights of 2 and 1.5. The next has 0.5 and none.
  points = ["0.5 0.5 102", "1.5 0.5 102.5", "2.5 0.5 102.5", "3.5 0.5 101", "0.5 0.5 99.5"]
  section = "section --from 0,0.5 --to 4,0.5 --width 2 --heights 99,103"
  with_tool(() => {
    expect drawn_on_slope(section, each(points.join(";"), points.reversed().join(";")))
      == ["tm", "b."]
  })
}

test "a layer has its bottom, and not its top" with scenarios {
  section = "--from 0,2 --to 10,2 --heights 100,110 --width 10 {plain_dots}"
  with_tool(() => {
    write_scan(
      "scan.txt",
      "1 2 101.3; 3 2 102.3; 3 2 102.29; 5 2 108; 5 2 107.99; 7 2 105.3; 7 2 104; 8.5 2 107;",
    )
    write_file("ground.asc", grid_text(2, ["100.000 104.000"], "4"))
    expect run_command("section scan.txt --ground ground.asc --layer 1.3,5 {section}")
      == counts(8, 4, 0, 1)
  })
}

test "a view of one layer shows what's under the layer above" with scenarios {
  view = "view --eye 2,0.5,302 --target 2,0.5,0 --fov 1.15 --width 4 --height 1"
  with_tool(() => {
    expect drawn_on_slope("{view} --layer -1,2", slope_points) == ["btb."]
  })
}

test "a point that's left out hides nothing, and closes no gap" with scenarios {
  section = "--from 0,1 --to 8,1 --heights 100,103 --width 8 {plain_dots}"
  with_tool(() => {
    write_scan(
      "scan.txt",
      "0.5 1.5 100.5; 0.5 1.5 101.5; 0.5 1.5 102.5; 1.5 1.5 100.5; 1.5 1.5 102.5; 2.5 1.5 100.5;"
        + "2.5 1.5 101.5; 2.5 1.5 102.5; 1.5 0.5 101.5; 4.5 1.5 100.5; 4.5 1.5 101.5;"
        + "4.5 1.5 102.5; 5.5 1.5 100.5; 6.5 1.5 100.5; 6.5 1.5 102.5; 7.5 1.5 100.5;"
        + "7.5 1.5 101.5; 7.5 1.5 102.5; 5.5 0.5 102.5;",
    )
    write_file("ground.asc", grid_text(8, ["100.000 ".repeat(8), "90.000 ".repeat(8)]))
    expect run_command("section scan.txt --ground ground.asc --layer 0,5 {section}")
      == counts(19, 17, 1, 0)
    expect mask_rows() == ["........", ".#......", "........"]
  })
}

test "a flattened section has its pinholes where the points are drawn" with scenarios {
  section = "--from 0,0.5 --to 5,0.5 --heights 0,5 --width 5 {plain_dots}"
  with_tool(() => {
    write_scan(
      "scan.txt",
      "1.5 0.5 104.5; 1.5 0.5 105.5; 1.5 0.5 106.5; 2.5 0.5 107.5; 2.5 0.5 109.5; 3.5 0.5 110.5;"
        + "3.5 0.5 111.5; 3.5 0.5 112.5; 4.5 0.5 2.5; 4.5 0.5 114.5; 0.5 0.5 99.5; 0.5 0.5 100;",
    )
    write_file("ground.asc", grid_text(5, ["100.000 103.000 106.000 109.000 -9999"]))
    expect run_command("section scan.txt --ground ground.asc --flatten {section}")
      == counts(12, 9, 1, 2)
  })
}

test "flattening levels the ground, and then --heights set the colors" with scenarios {
  with_tool(() => {
    expect drawn_on_slope("{slope_section} --flatten --heights 0,4", slope_points)
      == ["....", "m...", ".?..", "b.b."]
  })
}

test "a layer or flattening is refused without a grid, as is an empty layer" with scenarios {
  view = "view a.xyz --eye 0,-10,1 --target 0,0,1 -o p.png -m m.png"
  section = "{slope_section} a.xyz --heights 0,4 -o p.png -m m.png"
  with_tool(() => {
    for command in ["{view} --layer 0,5", "{section} --layer 0,5", "{section} --flatten"] {
      expect run_command(command) == refusal(2, "--layer and --flatten need --ground")
    }

    write_file("ground.asc", grid_text(1, ["0"]))
    for bad in ["--layer 5,5", "--layer 5,0", "--flatten"] {
      result = run_command("{view} --ground ground.asc {bad}")
      expect result.exit_code == 2 and result.stdout == ""
      expect result.stderr.contains(bad.cut(' ').0)
    }

    expect read_file_bytes("p.png") is none and read_file_bytes("m.png") is none
  })
}
