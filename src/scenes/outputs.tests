// Saving the picture and its mask, without harming a scan or an earlier pair.
import sim
import tasks
import server/scenarios {
  check_concurrent, read_file_bytes, run_command, start_command, write_file,
}
import ../las_writer { Record, las_file }
import ../main { refusal, saved, small_view, with_tool }
import ../png

// Runs a view whose outputs start as `before`, and saves a scan as one of them just before its
// `step`th file operation. Returns none if it has fewer, and otherwise whether the scan survived.
fn survives_at(step: Int, is_at_mask: Bool, before: List<u8>?) -> Bool? {
  (picture, mask) = ("p{step}.png", "m{step}.png")
  (name, other) = if is_at_mask { (mask, picture) } else { (picture, mask) }
  if before is some(bytes) {
    write_file(picture, bytes)
    write_file(mask, bytes)
  }

  (result, arrival) = sim.pause_at_file_operation(
    step,
    1m,
    () => run_command("{small_view} a.xyz -o {picture} -m {mask}"),
    _ => {
      write_file(name, "4 5 6")
      read_file_bytes(other)
    },
  )

  other_then = try arrival
  if saved(name) != "4 5 6".bytes { return false }

  // The scan came after that output was saved, or else the run was refused.
  if result.exit_code != 0 {
    expect result == refusal(2, "{name} isn't a PNG file, so it won't be replaced")
    if not is_at_mask {
      expect read_file_bytes(mask) == other_then or saved(mask).is_empty()
    }
  }

  true
}

test "a scan is never overwritten" with scenarios {
  with_tool(() => {
    write_file("b.xyz", "4 5 6\n")
    for names in [
      "a.xyz -o a.xyz -m m.png",
      "a.xyz -o p.png -m ./a.xyz",
      "b.xyz -o a.xyz -m m.png",
      "- -o a.xyz -m m.png",
    ] {
      result = run_command("{small_view} {names}", input: "1 1 1")
      expect result.exit_code == 2
      expect result.stderr.ends_with("a.xyz isn't a PNG file, so it won't be replaced\n")
    }

    expect saved("a.xyz") == "1 2 3\n-4 5.5 6\n".bytes
    expect read_file_bytes("p.png") is none and read_file_bytes("m.png") is none
  })
}

test "a scan that arrives while another is read leaves both outputs alone" with scenarios {
  (name, other) = each(("p.png", "m.png"), ("m.png", "p.png"))
  was_empty = each(false, true)
  with_tool(() => {
    expect run_command("{small_view} a.xyz -o {other} -m /dev/null").exit_code == 0
    old_picture = saved(other)
    if was_empty { write_file(name, "") }
    process = start_command("{small_view} - -o p.png -m m.png")
    _ = tasks.sleep(1s)
    write_file(name, "4 5 6\n")
    process.type_text("1 2 3\n")
    process.close_input()
    expect process.wait_for_exit(1m) == 2
    expect process.stderr() == "splat: {name} isn't a PNG file, so it won't be replaced\n"
    expect (saved(name), saved(other)) == (copy "4 5 6\n".bytes, old_picture)
  })
}

test "a scan survives at every step of a run, but for the renames that replace its name"
    with scenarios {
  is_at_mask = each(false, true)
  before: List<u8>? = each(none, some([]), some(copy png.signature[..]))
  with_tool(() => {
    var step = 1, lost = List<Int>()
    while survives_at(step, is_at_mask, before) is some(has_survived) {
      if not has_survived { lost.push(step) }
      step += 1
    }

    // An old mask is replaced twice, since it's emptied first.
    expect lost.size <= if is_at_mask and before?.is_empty() == false { 2 } else { 1 }
  })
}

test "the mask can't take the picture's place" with scenarios {
  with_tool(() => {
    expect run_command("{small_view} a.xyz -o p.png -m {each("p.png", "./p.png")}")
      == refusal(2, "--out and --mask are the same file")
  })
}

test "an output that can't be saved is reported before any scan is read" with scenarios {
  with_tool(() => {
    write_file("bad.xyz", "1 2\n")
    expect run_command("{small_view} {each("missing.las", "bad.xyz")} -o p.png -m nowhere/m.png")
      == refusal(3, "nowhere/m.png: no such file or folder")
    expect read_file_bytes("p.png") is none
  })
}

test "a bad scan leaves the old picture and mask alone" with scenarios {
  with_tool(() => {
    expect run_command("{small_view} a.xyz -o p.png -m m.png").exit_code == 0
    files = (saved("p.png"), saved("m.png"))
    cut_scan = las_file(List.filled(2, Record { x: 4, y: -4, z: 0 }), 2, 1, 28)[..300]
    result = run_command("{small_view} a.xyz - -o p.png -m m.png --width 3", input: cut_scan)
    expect result.exit_code == 1
    expect (saved("p.png"), saved("m.png")) == files
  })
}

test "two runs with the same outputs leave what one after the other would" with scenarios {
  has_old_pair = each(false, true)
  command = "view a.xyz --eye 0,0,50 --target 0,0,0 --height 1 -o p.png -m m.png"
  with_tool(() => {
    if has_old_pair { expect run_command("{command} --width 1").exit_code == 0 }
    check_concurrent("{command} --width 2", "{command} --width 3")
  })
}
