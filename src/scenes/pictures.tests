// Which points a view or a section shows.
import random
import server/scenarios { CommandResult, read_file_bytes, run_command, write_file }
import ../las_writer { Record, las_file, with_grid }
import ../main { plain_dots, refusal, saved, with_tool, write_scan }
import ../png_reader

const sky: [u8; 3] = [16, 20, 32]

// How many pixels of a section show a point.
fn pixels_shown(options: Str, scan: Str) -> Int {
  command = "section - {options} --max-radius 0 --max-gap 0 --shade 0 -o p.png -m m.png"
  expect run_command(command, input: scan).exit_code == 0
  png_reader.decode(saved("p.png")).pixels.chunks(3).filter(color => color != sky[..]).size
}

type Cell = Int where 0 <= it <= 3

test "a view shows the nearer of two points, in its height's color" with scenarios {
  with_tool(() => {
    options = "--eye 0,0,50 --target 0,0,0 --width 1 --height 1 --heights 0,40 -o p.png -m m.png"
    expect run_command("view - {options}", input: "0 0 0\n0 0 40\n0 0 10\n0 0 60\n")
      == CommandResult { stdout: "points 4\nin view 3\nfilled pixels 0\n" }
    expect png_reader.decode(saved("p.png")).pixels == [255, 244, 190]
  })
}

test "a point is in view just if it's ahead of the eye, and in the frame or its margin"
    with scenarios {
  view = "--eye 0,0,0 --target 0,1,0 --fov 90 --width 10 --height 10 --max-radius 2"
  with_tool(() => {
    write_scan("scan.txt", "0 10 0; 13 10 0; 15 10 0; -13 10 0; 0 10 -15; 0 -10 0; 0 0 0;")
    expect run_command("view scan.txt {view} -o p.png -m m.png")
      == CommandResult { stdout: "points 7\nin view 3\nfilled pixels 0\n" }
  })
}

test "a section shows the points that lie just on its faces" with scenarios {
  with_tool(() => {
    slab = "--from 0,30 --to 4,30 --heights 0,4 --thickness 0.2 --width 4"
    expect pixels_shown(slab, "0.5 29.9 0.5\n2.5 30.1 0.5\n1.5 30.101 0.5\n") == 2

    // Its left side and its bottom are in it too, but not its right side or its top.
    write_scan("scan.txt", "0.5 29.9 0.5; 2.5 30.1 0.5; 1.5 30.101 0.5; 0 30 0; 4 30 1; 1.5 30 4;")
    expect run_command("section scan.txt {slab} {plain_dots}")
      == CommandResult { stdout: "points 6\nin view 3\nfilled pixels 0\n" }
  })
}

test "a section shows the ground at its very bottom, and a crown near its top" with scenarios {
  top = each(5.0, 5.4, 5.6)
  with_tool(() => {
    slab = "--from 0,0 --to 4,0 --heights 0,{top} --width 4"
    expect pixels_shown(slab, "0.5 0 0\n2.5 0 {top - 0.01}\n") == 2
  })
}

test "a wall that has a point for each pixel has no empty columns" with scenarios {
  wall = List.filled_by(40, x => "712000.{x.zero_pad(2)} 0 0.005\n").join("")
  with_tool(() => {
    expect pixels_shown("--from 712000,0 --to 712000.4,0 --heights 0,0.01 --width 40", wall) == 40
  })
}

test "the thickest section shows the nearer point, and a thicker one is refused" with scenarios {
  section = "section scan.txt --from 0,0 --to 1,0 --heights 0,1 --width 1 {plain_dots}"
  with_tool(() => {
    write_scan("scan.txt", "0.5 -10 0.9; 0.5 5 0.1; 0.5 5001 0.5;")
    for thickness in ["1e9", "10000.5"] {
      expect run_command("{section} --thickness {thickness}")
        == refusal(2, "--thickness: has to be above 0, and at most 10000 (see --help)")
    }

    expect read_file_bytes("p.png") is none
    expect run_command("{section} --thickness 100").exit_code == 0
    nearer = saved("p.png")
    expect run_command("{section} --thickness 10000")
      == CommandResult { stdout: "points 3\nin view 2\nfilled pixels 0\n" }
    expect saved("p.png") == nearer
    expect run_command("section --help").stdout.contains("at most 10000")
  })
}

test "neither the order of the points nor their format changes a byte" (
  places: List<(Cell, Cell, Cell)>,
  seed: u64,
  is_section: Bool,
) with scenarios {
  command = if is_section {
    "section --from 1000,2000 --to 1001,2000 --heights 0,1"
  } else {
    "view --eye 1000,1997,0 --target 1000,2000,0 --fov 50 --height 8"
  }

  options = "--width 8 --dot 0.5 -o p.png -m m.png"
  var records = places.map(((x, y, z)) => Record { x: i32(x), y: i32(y), z: i32(z) })
  in_order = las_file(records)
  var rng = random.new(seed)
  rng.shuffle(edit records)
  half = records.size / 2
  text = records[half..].map(
    p => "{1000.0 + F64(p.x) / 4.0} {2000.0 + F64(p.y) / 4.0} {F64(p.z) / 4.0}\n"
  )
  with_tool(() => {
    write_file("all.las", in_order)
    write_file("half.las", las_file(records[..half], 4, 6, 30))
    first = run_command("{command} all.las {options}")
    expect first.exit_code == 0
    files = (saved("p.png"), saved("m.png"))
    expect run_command("{command} - half.las {options}", input: "x y z\n" + text.join("")) == first
    expect (saved("p.png"), saved("m.png")) == files
  })
}

test "a scan in centimetres makes the same picture with any offset, and as text" with scenarios {
  places = List.filled_by(60, i => (7 * i, i % 3, 11 * i % 100))
  text = places.map(((x, y, z)) => "{F64(x) / 100.0} {F64(y) / 100.0} {F64(z) / 100.0}\n")
  metres = each(0, 50)
  records = places.map(((x, y, z)) => Record {
    x: i32(x - 100 * metres),
    y: i32(y - 100 * metres),
    z: i32(z - 100 * metres),
  })

  command = "section - --from 0,0 --to 5,0 --heights 0,1 --width 50 -o p.png -m m.png"
  with_tool(() => {
    first = run_command(command, input: text.join(""))
    picture = saved("p.png")
    expect run_command(command, input: with_grid(las_file(records), 0.01, F64(metres))) == first
    expect saved("p.png") == picture
  })
}
