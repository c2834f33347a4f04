// Reading scans, whole or damaged: text first, and then LAS.
import random
import server/scenarios { CommandResult, read_file_bytes, run_command, write_file }
import ../las_writer { Record, las_file, with_grid, with_trailer }
import ../main { plain_dots, refusal, small_view, with_tool }

// Runs info on the same bytes as a file and as a pipe, which have to agree.
fn info_of(scan: [u8]) -> CommandResult {
  write_file("scan", scan)
  from_file = run_command("info scan")
  from_pipe = run_command("info -", input: scan)
  expect from_file == CommandResult { ..from_pipe, stderr: from_pipe.stderr.replace("-:", "scan:") }
  from_file
}

// Every command has to refuse the scan, as a file and as a pipe, and print and save nothing.
fn expect_refused(scan: [u8], message: Str) {
  write_file("scan", scan)
  for command in [
    "info",
    "ground",
    "ground --from 0,0 --to 2,2",
    "{small_view} -o p.png -m m.png",
    "section --from 0,0 --to 9,0 --heights 0,5 --thickness 20 --width 9 {plain_dots}",
  ] {
    expect run_command("{command} scan") == refusal(1, "scan: {message}")
    expect run_command("{command} -", input: scan) == refusal(1, "-: {message}")
  }

  expect read_file_bytes("p.png") is none and read_file_bytes("m.png") is none
}

// Points that are a quarter of a metre above one another.
fn las_column(count: Int, minor: u8 = 2) -> List<u8> {
  las_file(List.filled_by(count, i => Record { x: 4, y: -4, z: i32(i) }), minor, 1, 28)
}

// Records of 20 bytes with a scale of 2 m and no offset, in which all but x, y and z is 0.
fn bare_las(places: [(i32, i32, i32)]) -> List<u8> {
  var file = with_grid(las_file(places.map(((x, y, z)) => Record { x, y, z })), 2.0, 0.0)
  for i in 0..places.size { file[file.size - 20 * i - 8..][..8].fill(0) }
  file
}

const zeroed_records = "more than one of its points is all zero bytes, as in an unfinished download"

type Few = Int where 0 <= it <= 5

test "info adds up files and standard input" with scenarios {
  with_tool(() => {
    expect run_command("info a.xyz -", input: "\u{feff}0,0,9") == CommandResult {
      stdout: "points 3\nx -4.000 to 1.000\ny 0.000 to 5.500\nz 3.000 to 9.000\n",
    }

    expect run_command("info -", input: "# none yet\n") == CommandResult { stdout: "points 0\n" }
  })
}

test "a spreadsheet's export is read, with its names, comments and line ends" with scenarios {
  with_tool(() => {
    write_file(
      "a.csv",
      "\u{feff}\"X\",\"Y\",\"Z\",\"Intensity\"\r\n712000.125,9650000.5,30,900\r\n\r\n// plot 7\r\n"
        + "712003,9649999.25,-1.5,12\r\n",
    )
    expect run_command("info a.csv -", input: "# more\n712001 9650002 45.75 leaf")
      == CommandResult {
        stdout: "points 3\nx 712000.125 to 712003.000\ny 9649999.250 to 9650002.000\n"
          + "z -1.500 to 45.750\n",
      }
  })
}

test "the first three columns are x, y and z, whatever they were meant to be" with scenarios {
  scan = each("X Y Z\n1 5 2 30\n", "//Y,X,Z\n1,5,2\n", "1,5,2,5,3,5\n")
  with_tool(() => {
    expect info_of(scan) == CommandResult {
      stdout: "points 1\nx 1.000 to 1.000\ny 5.000 to 5.000\nz 2.000 to 2.000\n",
    }
  })
}

test "a scan that can't be read is an error" with scenarios {
  with_tool(() => {
    expect run_command("info a.xyz b.xyz") == refusal(1, "b.xyz: no such file or folder")
    expect run_command("info -") == refusal(1, "-: it's empty")
    expect run_command("info -", input: "1 2 3\n4 5")
      == refusal(1, "-: line 2 doesn't start with x, y and z")
    expect run_command("info -", input: "7".repeat(300_000))
      == refusal(1, "-: it isn't a scan, since it has a line of over 256 KB")
  })
}

test "an empty field between tabs is refused before z, and ignored after it" with scenarios {
  with_tool(() => {
    expect info_of("1\t2\t3\t3900\n5\t6\t\t4000\n")
      == refusal(1, "scan: line 2 doesn't start with x, y and z")
    expect info_of("x\ty\tz\n\t\t\n\t# a note\n1\t2\t3\t\t3900\n4 \t 5\t6\t\n  7,\t8,\t9\n").stdout
      == "points 3\nx 1.000 to 7.000\ny 2.000 to 8.000\nz 3.000 to 9.000\n"
  })
}

test "no line is lost or miscounted between pieces" with scenarios {
  lines = "1 2 3 {"0".repeat(90)}\n".repeat(6000)
  with_tool(() => {
    write_file("long.xyz", lines)
    expect run_command("info long.xyz").stdout.starts_with("points 6000\n")
    expect run_command("info -", input: lines + "oops\n")
      == refusal(1, "-: line 6001 doesn't start with x, y and z")
  })
}

test "zero bytes in an ignored column are damage" with scenarios {
  with_tool(() => {
    expect info_of("1 2 3 700\n4 5 6 7{"\u{0}".repeat(12)}00\n7 8 9 700\n")
      == refusal(1, "scan: line 2 has a zero byte, as in an unfinished download")
  })
}

test "text is refused at the line of its first zero byte, wherever that is" (seed: u64)
    with scenarios {
  var rng = random.new(seed), text = List<u8>()
  lines = [
    "1 2 3\n",
    "1.5,2,3,{"7".repeat(90)}\r\n",
    "1 2 3 leaf\n",
    "# a\n",
    "//\n",
    "x y z i\n",
    "\n",
  ]
  for _ in 0..1 + rng.below(30) { text.extend(lines[rng.below(lines.size)]) }

  // The longest run would pass for a line that's too long.
  (start, size) = (rng.below(text.size + 1), [1, 1, 1, 9, 9, 4096, 300_000][rng.below(7)])
  text.grow_to(start + size, 0)
  text[start..start + size].fill(0)
  line = 1 + text[..start].count(byte => byte == '\n')
  with_tool(() => {
    expect_refused(text, "line {line} has a zero byte, as in an unfinished download")
  })
}

test "no record is lost between pieces" with scenarios {
  with_tool(() => {
    expect info_of(las_column(20_001)).stdout
      == "points 20001\nx 1001.000 to 1001.000\ny 1999.000 to 1999.000\nz 0.000 to 5000.000\n"
    expect info_of(las_column(0)).stdout == "points 0\n"
  })
}

test "a LAS file that's cut short anywhere is an error" with scenarios {
  whole = las_column(3, 4)
  with_tool(() => {
    for size in [4, 226, 227, 374, 375, 428, 429, 457, whole.size - 1] {
      expect info_of(whole[..size])
        == refusal(1, "scan: it ends before the last point that its header counts")
    }
  })
}

test "what follows the counted points has to be padding or a declared trailer" with scenarios {
  with_tool(() => {
    var file = las_column(3, 4)
    file.grow_by(27, 0)
    expect info_of(file).stdout.starts_with("points 3\n")
    file.grow_by(1, 0)
    expect info_of(file) == refusal(1, "scan: it has more points than its header counts")
    file.pop()
    expect info_of(with_trailer(file, [0])).stdout.starts_with("points 3\n")
  })
}

test "a trailer hides neither a wrong count nor a second scan" with scenarios {
  whole = with_trailer(las_column(3, 4), [100])
  (count, copies, message) = each(
    (0, 1, "it has more points than its header counts"),
    (4, 1, "it has fewer points than its header counts"),
    (3, 2, "it has more points than its header counts"),
  )
  with_tool(() => {
    var file = whole.repeat(copies)
    file.store_le64(247, u64(count))
    expect info_of(file) == refusal(1, "scan: {message}")
  })
}

test "a LAS file is only read if it's all that its header says, and no more" (
  count: Few,
  counted: Few,
  extras: [Few; 2],
  seed: u64,
) with scenarios {
  var rng = random.new(seed)
  minor = rng.below(5)
  sizes = extras.first_items(rng.below(max(minor - 1, 1))).map(few => Size(30 * few))
  whole = with_trailer(las_column(count, u8(minor)), sizes)
  var miscounted = copy whole
  miscounted.store_le32(if minor == 4 { 247 } else { 107 }, u32(counted))
  with_tool(() => {
    expect info_of(whole).stdout.starts_with("points {count}\n")
    expect info_of(miscounted).exit_code == Int(counted != count)
    expect info_of(whole + whole).exit_code == 1
    expect info_of(whole[..whole.size - 1 - rng.below(whole.size)]).exit_code == 1
  })
}

test "one LAS record of zeros is a point, and two are damage" with scenarios {
  with_tool(() => {
    write_file("half.las", bare_las([(1, 1, 50), (2, 1, 51), (0, 0, 0), (0, 0, 0)]))
    expect run_command("ground half.las") == refusal(1, "half.las: {zeroed_records}")

    // The last is at the origin too, but it has an intensity.
    var file = bare_las([(1, 1, 50), (0, 0, 0), (2, 1, 51), (0, 0, 0)])
    file[file.size - 8] = 1
    expect info_of(file).stdout
      == "points 4\nx 0.000 to 4.000\ny 0.000 to 2.000\nz 0.000 to 102.000\n"

    // Each scan may have one.
    expect run_command("info scan scan").stdout.starts_with("points 8\n")
  })
}

test "a LAS scan is refused just if two of its records are zeros, wherever they lie" (seed: u64)
    with scenarios {
  var rng = random.new(seed)

  // The longest records are read a few at a time, so even these scans have many pieces.
  (count, size) = [(5, 20), (16, 21), (300, 34), (12, 40_000)][rng.below(4)]
  var file = las_file(List.filled(count, Record { x: 1, y: 2, z: 3 }), 2, 0, u16(size))
  edit records = file[file.size - count * size..]
  for _ in 0..rng.below(5) {
    edit record = records[rng.below(count) * size..][..size]
    record.fill(0)
    if rng.below(3) == 0 { record[[rng.below(20), size - 1][rng.below(2)]] = 1 }
  }

  zeroed = records.chunks(size).filter(record => record.all(byte => byte == 0)).size
  with_tool(() => {
    if zeroed > 1 {
      expect_refused(file, zeroed_records)
    } else {
      expect info_of(file).stdout.starts_with("points {count}\n")
    }
  })
}
