import sim
import system { FakeDisk }

fn disk_with_old_pair() -> FakeDisk {
  var disk = FakeDisk.new()
  disk.files["picture"] = copy "old".bytes
  disk.files["mask"] = copy "old".bytes
  disk
}

with Fs, Disk, FileInfo, FileControl = disk_with_old_pair()

fn mask_is_right_or_empty() -> Bool {
  Fs.files.get("mask") is some(mask) and (mask.is_empty() or Fs.files.get("picture") == mask)
}

fn write_new(_output: Output, take out: Writer) -> Writer {
  out.add("new")
  out
}

test "whatever fails, a picture is never beside another picture's mask" {
  always(mask_is_right_or_empty, () => {
    simulate(() => sim.with_crashes(() => {
      save("picture", "mask", write_new) catch _ { return }
      expect Fs.files.get("mask") == copy "new".bytes
    }))

    Disk.restart(Sim.below(9))
  })
}
