// The `build` command, which turns a map and a fare table into an image.
import cli
import io
import ../exact { is_image_of }
import ../fares
import ../image as images
import ../summary
import ./backup { Backup, kind_at }
import ./clashes { is_same_place }
import ./input_files { InputFiles }
import ./save { save_image }

pub data Options {
  out: cli.File,       // where to write the image
  regions: cli.File?,  // each station's fare region, so that each pair of regions has its own bands
  backup: cli.File?,   // where to keep the old image, if the new one differs
  quiet: Bool,         // print no summary
}

pub Options is cli.Cli {
  out as "--out IMAGE", regions as "--regions REGIONS", backup as "--backup FILE"
}

pub fn run(map_file: cli.File, fares_file: cli.File, options: Options) {
  spec named = InputFiles { map: map_file, fares: fares_file, regions: options.regions }

  // What's saved is an image that has been checked against the table that was read.
  claim before save_image(_, saved, _) {
    any InputFiles.read_table returned table {
      any exact.build(checked) returned bytes { checked == table and saved == bytes }
    }
  }

  // So it has the stations that were read, and charges each fare that was read.
  claim before save_image(_, saved, _) {
    any fares.Reader.finish returned table {
      images.open(saved) returns image and is_image_of(image, table)
    }
  }

  // It writes only by saving the image once, with any backup, to paths that were found to be none
  // of the inputs.
  claim never uses files except [files.read, save_image]
  claim save_image.calls.size <= 1
  claim before save_image(path, _, backup) {
    path == options.out.path()
      and is_no_input(path, named)
      and if backup is some(kept) { is_no_input(kept.path, named) }
  }

  // Even with nothing to keep, it saves nothing until it has compared the backup with each input.
  claim before save_image(_, _, _) {
    if options.backup is some(file) {
      is_same_place(file.path(), map_file.path()) returned false
        and is_same_place(file.path(), fares_file.path()) returned false
        and if options.regions is some(given) {
          is_same_place(file.path(), given.path()) returned false
        }
    }
  }

  // A backup is the old image as it was read, and goes to the file that was asked for. It's never
  // the new image, so a build that's repeated leaves it alone.
  claim before save_image(path, saved, backup) {
    if backup is some(kept) {
      options.backup is some(file)
        and kept.path == file.path()
        and is_same_place(kept.path, path) returned false
        and was_read_from(path, kept.bytes)
        and kept.bytes != saved
    }
  }

  // If one was asked for, it's left out only if there's no old image, or that's the new one.
  claim before save_image(path, saved, backup) {
    if options.backup is not none and backup is none {
      was_read_from(path, saved)
        or any kind_at(asked) returned kind { asked == path and kind is not some(:file) }
    }
  }

  claim if options.quiet { print_summary never called }

  // It fails only before the image has been replaced, or in saving it.
  claim if succeeds { save_image returned _ } else { save_image never returned _ }

  inputs = InputFiles { map: map_file, fares: fares_file, regions: options.regions }
  out = options.out.path()
  clashes.refuse_at_start(inputs, options.out, options.backup)

  bytes = exact.build(inputs.read_table())
  backup = if options.backup is some(file) { Backup.plan(file.path(), out, bytes) } else { none }
  if backup is some(kept) { clashes.refuse_before_keeping(inputs, kept.path) }

  if not options.quiet {
    image = images.open(bytes) catch _ { panic("a new image can be opened") }
    print_summary(summary.describe(image, bytes.size), out)
  }

  save_image(out, bytes, backup)
}

// It lists the inputs for itself, so that the claims would fail if `any_path` left one out.
spec fn is_no_input(path: Path, inputs: InputFiles) -> Bool {
  io.is_same_file(path, inputs.map.path()) returned false
    and io.is_same_file(path, inputs.fares.path()) returned false
    and if inputs.regions is some(file) { io.is_same_file(path, file.path()) returned false }
}

spec fn was_read_from(path: Path, bytes: [u8]) -> Bool {
  any io.read(from, _) returned contents { from == path and contents == bytes }
}

// If the image goes to standard output, the summary has to stay out of it.
fn print_summary(text: Str, out: Path) {
  if io.is_same_file(out, "/dev/stdout") {
    io.print_error(text.trim_end())
  } else {
    io.write_stdout(text)
  }
}
