// Decides whether a build has an old image to keep.
import file_details
import io
import system

// An old image, and where to keep it.
pub data Backup { path: Path, bytes: List<u8> }

// Returns none if there's nothing to keep.
pub fn Backup.plan(path: Path, out: Path, new_image: [u8]) -> Backup? {
  if kind_at(out) is not some(:file) { return none }
  old_image = io.read(out)
  if old_image == new_image { return none }

  // A save to a device would succeed, and keep nothing.
  if kind_at(path) is some(kind) and kind is not (:file | :folder) {
    fail io.error(path, :not_file)
  }

  Backup { path, bytes: old_image }
}

// What a save to this path would write, if anything is there. Unlike `io.stat`, it never takes a
// stream such as /dev/stdout for the file that it's redirected to.
pub fn kind_at(path: Path) -> system.FileKind? {
  io.stat_no_follow(file_details.resolve_link(path))?.kind
}
