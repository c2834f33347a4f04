// The tests of the whole program run the real main on a simulated machine. This file has the
// helpers that they share, and the tests of the command line. The rest are in scenes/, by subject.
import server/scenarios { CommandResult, read_file_bytes, run_command, write_file }
import ./png_reader

// The machine starts with one scan, a.xyz.
pub fn with_tool(scene: fn()) {
  scenarios.run(main, autostart: false, files: [("a.xyz", "1 2 3\n-4 5.5 6\n")], scene)
}

pub fn refusal(exit_code: Int, message: Str) -> CommandResult {
  CommandResult { exit_code, stderr: "splat: {message}\n" }
}

// Saves a text scan that's given on one line, with a semicolon after each point.
pub fn write_scan(path: Str, points: Str) { write_file(path, points.replace(";", "\n")) }

// A grid as `splat ground` prints it.
pub fn grid_text(
  columns: Int,
  rows: [Str],
  cell: Str = "1",
  corner: (Str, Str) = ("0", "0"),
) -> Text {
  "ncols {columns}\nnrows {rows.size}\nxllcorner {corner.0}\nyllcorner {corner.1}\n"
    + "cellsize {cell}\nNODATA_value -9999\n{rows.join("\n")}\n"
}

pub fn saved(path: Str) -> List<u8> { read_file_bytes(path) else panic("the file was saved") }

// The rows of m.png, with # for a pixel that was filled.
pub fn mask_rows() -> List<Text> {
  mask = png_reader.decode(saved("m.png"))
  mask.pixels.chunks(mask.width).map(
    row => row
      .map(gray => match gray {
        0 => "."
        255 => "#"
        else => "?"
      })
      .join("")
  )
}

pub const small_view = "view --eye 0,0,50 --target 0,0,0 --width 2 --height 2"

pub const plain_dots = "--max-radius 0 -o p.png -m m.png"

test "options that make no sense are refused" with scenarios {
  with_tool(() => {
    view = "view a.xyz -o p.png -m m.png --eye -1,0,0"
    expect run_command("{view} --target -1,0,0")
      == refusal(2, "--eye and --target have to be different places")
    for bad in [
      "--target 1,2", "--target 1,2,1e10", "--fov 180", "--width 0", "--dot -1", "--shade nan",
      "--heights 5,5", "--max-radius 256",
    ] {
      result = run_command("{view} --target 0,0,0 {bad}")
      expect result.exit_code == 2 and result.stderr.contains(bad.cut(' ').0)
    }

    expect read_file_bytes("p.png") is none
  })
}

test "the help shows the short form" with scenarios {
  with_tool(() => {
    expect run_command(each("--help", "ground --help")).stdout
      .contains("splat ground SCANS... [--cell METRES]")
  })
}
