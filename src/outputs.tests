import sim
import system { FakeDisk }
import tasks

// Only a file that starts as a PNG does can be replaced.
fn drawn_by(run: Str) -> List<u8> { concat([png.signature[..], run]) }

fn disk_with_old_pair() -> FakeDisk {
  var disk = FakeDisk.new()
  disk.files["picture"] = drawn_by("old")
  disk.files["mask"] = drawn_by("old")
  disk
}

with Fs, Disk, FileInfo, FileControl = disk_with_old_pair()

fn mask_is_right_or_empty() -> Bool {
  Fs.files.get("mask") is some(mask) and (mask.is_empty() or Fs.files.get("picture") == mask)
}

fn write_new(_output: Output, take out: Writer) -> Writer {
  out.add(drawn_by("new"))
  out
}

test "whatever fails, a picture is never beside another picture's mask" {
  always(mask_is_right_or_empty, () => {
    simulate(() => sim.with_crashes(() => {
      save("picture", "mask", write_new) catch _ { return }
      expect Fs.files.get("mask") == drawn_by("new")
    }))

    Disk.restart(Sim.below(9))
  })
}

// Both of a run's files hold its name.
fn save_as(name: Str, mask_delay: Duration) {
  save("picture", "mask", (output, take out) => {
    if output is :mask { _ = tasks.sleep(mask_delay) }
    out.add(drawn_by(name))
    out
  })
}

test "a run that's slow to write its mask doesn't leave it beside a quicker run's picture" {
  _ = tasks.all(
    () => save_as("slow", 2s),
    () => {
      _ = tasks.sleep(1s)
      save_as("quick", 0s)
    },
  )

  expect Fs.files.get("picture") == Fs.files.get("mask")
}

test "whatever fails while several runs save, a picture is never beside another's mask" {
  always(mask_is_right_or_empty, () => {
    simulate(() => sim.with_crashes(() => {
      _ = tasks.map(["a", "b", "c"], name => save_as(name, 1ms) catch _ {})
    }))

    Disk.restart(Sim.below(9))
  })
}

test "a mask that another run empties during the check isn't taken for a scan" {
  expect io.stat("mask")?.size == drawn_by("old").size
  Fs.files["mask"] = []
  FileInfo.stat.answer_next(FileInfo.stat.calls[0].result else panic("the call returned"))
  check_replaceable("mask")
}

test "a scan that's moved in while the picture is written leaves the old picture" {
  is_at_mask = each(false, true)
  name: Path = if is_at_mask { "mask" } else { "picture" }
  expect save("picture", "mask", (output, take out) => {
    if output is :picture { io.save(name, "1 2 3") }
    write_new(output, out)
  }) fails Refusal.not_a_picture(_)

  expect io.read(name) == "1 2 3".bytes
  expect if is_at_mask { io.read("picture") == drawn_by("old") } else { io.read("mask") == [] }
}
