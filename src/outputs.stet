// Saves a picture and its mask, without harming a scan or leaving a pair that doesn't match.
import file_changes { Writer }
import io
import ./png

pub type Output = picture | mask

pub type Refusal = same_file | not_a_picture(name: Text)

pub fn Refusal.message(self) -> Text {
  match self {
    :same_file => "--out and --mask are the same file"
    :not_a_picture(name) => "{name} isn't a PNG file, so it won't be replaced"
  }
}

type TrialOver {}

// Finds what would stop a save, so that it's reported before minutes are spent on a scan.
pub fn check(picture: Path, mask: Path) {
  if "{picture}" == "{mask}" or is_same_file(picture, mask) { fail Refusal.same_file }
  for path in [picture, mask] {
    check_replaceable(path)

    // A save that's abandoned changes nothing, but it does find a missing or read-only folder.
    io.save_with(path, _ => fail TrialOver {}) catch TrialOver(_) {}
  }
}

// It holds the picture open, or another run could replace that and reuse its inode for the mask.
fn is_same_file(picture: Path, mask: Path) -> Bool {
  if io.stat(picture)?.kind != :file { return false }
  file = io.open(picture)
  io.stat(mask) is some(stat) and stat.is_same_file(file.stat())
}

// Only a PNG file or an empty one is replaced. That protects the inputs however they're named, and
// also the scan that a slip such as `--out *.las` would take for the output.
fn check_replaceable(path: Path) {
  if io.stat(path) is some(stat) and stat.kind is :file {
    file = io.open(path)
    is_png =
      file.read_exact(0, png.signature.size) is some(start) and start[..] == png.signature[..]
    if not is_png and file.size() > 0 { fail Refusal.not_a_picture(file.name) }
  }
}

// Two files can't be replaced at once. So the mask is emptied first, and if the run stops partway,
// an empty mask shows that, where an old one would vouch for the wrong picture.
pub fn save(picture: Path, mask: Path, write: fn(Output, take Writer) -> Writer fails io.Error) {
  // A scan may have arrived since `check`. If so, neither output is touched.
  check_replaceable(picture)
  check_replaceable(mask)
  _turn = hold_empty(mask)

  // Two spellings of a new file's name can only be found to be the same once it exists.
  if is_same_file(picture, mask) { fail Refusal.same_file }
  save_one(picture, (take out) => {
    written = write(:picture, out)
    check_replaceable(mask)  // A picture is no use without its mask.
    written
  })

  save_one(mask, (take out) => write(:mask, out))
}

// Empties the mask and locks it, so that runs take turns. A run only replaces the file that it has
// locked, so one that was waiting for that file has to start again with the new one.
fn hold_empty(mask: Path) -> io.File? {
  if is_device(mask) { return none }
  loop {
    file = io.open_to_write(mask)
    file.lock()
    if io.stat(mask) is some(named) and named.is_same_file(file.stat()) {
      if named.size == 0 { return file }
      save_one(mask, (take out) => out)
    }
  }
}

// Every replacement goes through here, and checks what it replaces as late as it can.
fn save_one<E>(path: Path, write: fn(take Writer) -> Writer fails E) {
  // A Writer can't write to /dev/null, which is the only device that `save_with` accepts.
  if is_device(path) { return io.save_with(path, _ => check_replaceable(path)) }

  // A durable save would wait for the disk between the check and the rename, so this does its own
  // syncs. Only a durable one can sync the folder that a link leads to, though.
  is_link = io.stat_no_follow(path)?.kind == :link
  file_changes.save_by_writer(path, durable: is_link, (edit out) => {
    out = write(out.take())
    out.sync()
    check_replaceable(path)
  })

  if not is_link { io.sync_parent(path) }
}

fn is_device(path: Path) -> Bool { io.stat(path) is some(stat) and stat.kind is not :file }
