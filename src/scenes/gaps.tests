// Which gaps are filled, and what the mask says of them.
import random
import server/scenarios { run_command, write_file }
import ../image { Frame }
import ../images { banded }
import ../main { mask_rows, plain_dots, saved, with_tool }
import ../png_reader
import ../sample { Sample }
import ../whole_flood

// Draws a section of a wall that has a pixel for each mark, and returns what's printed. A digit is
// a point that many quarters of a metre back, and a dot is no point.
fn draw_wall(rows: [Str], options: Str) -> Text {
  var scan = ""
  for row, marks in rows {
    for column, mark in marks.bytes {
      quarters = mark.to_digit(10) else continue
      scan.add("{column}.5 {F64(quarters) / 4.0} {rows.size - 1 - row}.5\n")
    }
  }

  write_file("wall.txt", scan)
  frame = "--from 0,0 --to {rows[0].size},0 --heights 0,{rows.size} --width {rows[0].size}"
  result = run_command("section wall.txt {frame} {options} {plain_dots}")
  expect result.exit_code == 0 and result.stderr == ""
  result.stdout
}

test "the mask marks exactly the pixels that filling changed" with scenarios {
  rows = [
    "000000000",
    "030003330",
    "00000.3.0",
    "0.0003330",
    "000000000",
  ]

  with_tool(() => {
    expect draw_wall(rows, "--shade 0 --max-gap 0").ends_with("filled pixels 0\n")
    measured = png_reader.decode(saved("p.png")).pixels

    // The window on the right is too wide, but the wall that's seen through it has two pinholes.
    expect draw_wall(rows, "--shade 0 --max-gap 2") == "points 42\nin view 42\nfilled pixels 4\n"
    expect mask_rows() == [".........", ".#.......", ".....#.#.", ".#.......", "........."]
    filled = png_reader.decode(saved("p.png")).pixels
    expect List.filled_by(45, i => i).filter(i => filled.chunk(i, 3) != measured.chunk(i, 3))
      == [10, 23, 25, 28]

    _ = draw_wall(rows, "--max-gap 3")
    expect mask_rows() == [".........", ".#...###.", ".....###.", ".#...###.", "........."]
  })
}

test "a mask of several bands and strips marks just the pinholes" (seed: u64) with scenarios {
  var rng = random.new(seed), scan = "", samples = List<Sample>()
  frame = Frame { width: 5 + rng.below(4), height: 65 + rng.below(40) }
  for i in 0..frame.width * frame.height {
    (depth, height) =
      ([0, 0, 0, 0, 0, 2, 5, 9][rng.below(8)], F64(frame.height - frame.row(i)) - 0.5)
    samples.push(if depth == 9 { sample.empty } else { sample.of(F32(depth), F32(height)) })
    if depth != 9 { scan.add("{frame.column(i)}.5 {depth} {height}\n") }
  }

  var expected = List<u8>()
  for i, rim in whole_flood.rims(banded(frame, samples), 3) {
    expected.push(if sample.depth(samples[i]) > sample.depth(rim) { 255 } else { 0 })
  }

  slab = "--from 0,4 --to {frame.width},4 --heights 0,{frame.height} --thickness 8"
  options = "--width {frame.width} --max-gap 3 {plain_dots}"
  with_tool(() => {
    expect run_command("section - {slab} {options}", input: scan).stdout
      .ends_with("filled pixels {expected.count(gray => gray == 255)}\n")
    expect png_reader.decode(saved("m.png")).pixels == expected
  })
}

test "a point is only background if it's more than --min-jump behind" with scenarios {
  with_tool(() => {
    expect draw_wall(["00000", "02030", "00000"], "--min-jump 0.5")
      == "points 15\nin view 15\nfilled pixels 1\n"
    expect mask_rows() == [".....", "...#.", "....."]
  })
}

test "a round gap is left whole or filled whole" with scenarios {
  rows = [
    "000000000",
    "0000.0000",
    "00.....00",
    "00.....00",
    "0.......0",
    "00.....00",
    "00.....00",
    "0000.0000",
    "000000000",
  ]

  with_tool(() => {
    expect draw_wall(rows, "--max-gap 5") == "points 52\nin view 52\nfilled pixels 0\n"
    expect draw_wall(rows, "--max-gap 7") == "points 52\nin view 52\nfilled pixels 29\n"
  })
}

test "a leaning slit that's longer than the limit stays open" with scenarios {
  rows = [
    "000000",
    "0.0000",
    "0.0000",
    "00.000",
    "00.000",
    "000.00",
    "000.00",
    "0000.0",
    "000000",
  ]

  with_tool(() => {
    expect draw_wall(rows, "--max-gap 5") == "points 47\nin view 47\nfilled pixels 0\n"
  })
}

test "holes that touch at a corner are one gap" with scenarios {
  rows = [
    "000000000",
    "0...00.00",
    "0...00000",
    "0...00000",
    "0000...00",
    "0000...00",
    "000000000",
  ]

  with_tool(() => {
    expect draw_wall(rows, "--max-gap 5") == "points 47\nin view 47\nfilled pixels 1\n"
  })
}

test "a pinhole in a far trunk is closed, though it's seen through a wide gap" with scenarios {
  rows = [
    "000000000",
    "000030000",
    "003333300",
    "003333300",
    "0333.3330",
    "003333300",
    "003333300",
    "000030000",
    "000000000",
  ]

  with_tool(() => {
    expect draw_wall(rows, "--max-gap 5") == "points 80\nin view 80\nfilled pixels 1\n"
  })
}

test "a narrow gap is filled along with the gap inside it" with scenarios {
  rows = [
    "0000000",
    "0333330",
    "0333330",
    "033.330",
    "0333330",
    "0333330",
    "0000000",
  ]

  with_tool(() => {
    expect draw_wall(rows, "--max-gap 5") == "points 48\nin view 48\nfilled pixels 25\n"
  })
}

test "a gap that winds to the picture's edge stays open" with scenarios {
  rows = [
    "000000",
    "..0000",
    "00.000",
    "00.000",
    "000000",
  ]

  with_tool(() => {
    expect draw_wall(rows, "--max-gap 5") == "points 26\nin view 26\nfilled pixels 0\n"
  })
}
