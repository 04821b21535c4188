// Refuses a build that would write over one of its inputs, or keep its image as its own backup.
import cli
import file_details
import io
import ./input_files { InputFiles }
import ./refusal { Refusal }

// This comes before anything is read. A backup is refused even if there will be nothing to keep,
// since otherwise a script would pass until the fares first changed.
pub fn refuse_at_start(inputs: InputFiles, out: cli.File, backup: cli.File?) {
  if backup is some(file) and inputs.any_path(input => is_same_place(file.path(), input)) {
    fail backup_is_input(file.path())
  }

  if inputs.any_path(input => io.is_same_file(out.path(), input)) {
    fail Refusal.of_file(out, "the image would overwrite an input")
  }

  if backup is some(file) and is_same_place(file.path(), out.path()) {
    fail Refusal.of_file(file, "the backup and the image are the same file")
  }
}

// This is for a backup that's about to be written. The start had to pass a path that it couldn't
// look at, in case there was nothing to keep, and couldn't see a link that's been made since.
pub fn refuse_before_keeping(inputs: InputFiles, backup: Path) {
  if inputs.any_path(input => io.is_same_file(backup, input)) { fail backup_is_input(backup) }
}

fn backup_is_input(path: Path) -> Refusal {
  Refusal.of_path(path, "the backup would overwrite an input")
}

// Unlike `io.is_same_file`, it's also true of two ways to name a file that doesn't exist yet, and
// it doesn't fail on a path that it can't look at.
pub fn is_same_place(first: Path, second: Path) -> Bool {
  {
    if io.is_same_file(first, second) { return true }
    (a, b) = (file_details.resolve_link(first), file_details.resolve_link(second))
    io.is_within(a, b) and io.is_within(b, a)
  } catch io.Error { reason: :missing | :not_folder | :invalid | :denied, .. } {
    false  // Nothing can be saved by such a path, and a save that tries will say why.
  }
}
