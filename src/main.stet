// The faregate command. Only this module touches files, and the others take and return values.
import cli
import file_changes
import file_details
import io
import system
import ./commands/backup { Backup, kind_at }
import ./commands/clashes { is_same_place }
import ./commands/input_files { InputFiles, next_line }
import ./commands/refusal { Refusal }
import ./commands/save { save_image }
import ./exact
import ./explain
import ./fares
import ./gate
import ./image as images { Damaged, Image }
import ./invent { Invention, StationCount }
import ./listing
import ./packed { PackedTable, Packer }
import ./prices { charges }
import ./skim
import ./summary
import ./tracks
import ./units { Yen, yen_text }

// Shrinks a railway's fare table into an image that a ticket gate can look up in a few reads.
type Command =
  | build(map: cli.File, fares: cli.File, Build)    // write the gate's image
  | fare(image: cli.File, from: Text, to: Text)     // print a trip's fare in yen
  | explain(image: cli.File, from: Text, to: Text)  // show each read of a trip's lookup
  | verify(image: cli.File, fares: cli.File)        // compare every fare in an image with a table
  | bands(image: cli.File)                          // list an image's distance bands as CSV
  | invent(Invent)                                  // make up a railway's map.csv and fares.csv

data Build {
  out: cli.File,       // where to write the image
  regions: cli.File?,  // each station's fare region, so that each pair of regions has its own bands
  backup: cli.File?,   // where to keep the old image, if the new one differs
  quiet: Bool,         // print no summary
}

data Invent {
  stations: StationCount,  // how many stations it has
  seed: Int = 1,           // another seed gives another railway
  out: cli.File,           // the folder to write them in
}

Command is cli.Cli

Build is cli.Cli {
  out as "--out IMAGE", regions as "--regions REGIONS", backup as "--backup FILE"
}

Invent is cli.Cli { out as "--out FOLDER" }

// No other command changes a file.
claim never uses files except [files.read, build, write_invention]

fn main() -> u8 {
  command = cli.read<Command>("faregate") catch e { return cli.report(e) }
  run(command) catch e {
    return match e {
      Refusal(refusal) => io.report(1, "faregate: {system.unquoted_line(refusal.message)}")
      io.Error(reason) => io.report(2, "faregate: {reason}")
    }
  }

  0
}

fn run(command: Command) {
  // All output is written in a way that fails if it's lost.
  claim never uses Stdout except [io.write_stdout]

  match command {
    :build(map, table, options) => build(map, table, options)
    :fare(file, from, to) => print_fare(file, from, to)
    :explain(file, from, to) => with_image(file, image => print_explanation(image, from, to))
    :verify(file, table) => with_image(file, image => verify(image, table))
    :bands(file) => with_image(file, image => io.write_stdout(listing.csv(image)))
    :invent(options) => write_invention(options)
  }
}

fn build(map_file: cli.File, fares_file: cli.File, options: Build) {
  spec named = InputFiles { map: map_file, fares: fares_file, regions: options.regions }

  // What's saved is an image that has been checked against the table that was read.
  claim before save_image(_, saved, _) {
    any InputFiles.read_table returned table {
      any exact.build(checked) returned bytes { checked == table and saved == bytes }
    }
  }

  // So it has the stations that were read, and charges each fare that was read.
  claim before save_image(_, saved, _) {
    any fares.Reader.finish returned table {
      images.open(saved) returns image and is_image_of(image, table)
    }
  }

  // It writes only by saving the image once, with any backup, to paths that were found to be none
  // of the inputs.
  claim never uses files except [files.read, save_image]
  claim save_image.calls.size <= 1
  claim before save_image(path, _, backup) {
    path == options.out.path()
      and is_no_input(path, named)
      and if backup is some(kept) { is_no_input(kept.path, named) }
  }

  // Even with nothing to keep, it saves nothing until it has compared the backup with each input.
  claim before save_image(_, _, _) {
    if options.backup is some(file) {
      is_same_place(file.path(), map_file.path()) returned false
        and is_same_place(file.path(), fares_file.path()) returned false
        and if options.regions is some(given) {
          is_same_place(file.path(), given.path()) returned false
        }
    }
  }

  // A backup is the old image as it was read, and goes to the file that was asked for. It's never
  // the new image, so a build that's repeated leaves it alone.
  claim before save_image(path, saved, backup) {
    if backup is some(kept) {
      options.backup is some(file)
        and kept.path == file.path()
        and is_same_place(kept.path, path) returned false
        and was_read_from(path, kept.bytes)
        and kept.bytes != saved
    }
  }

  // If one was asked for, it's left out only if there's no old image, or that's the new one.
  claim before save_image(path, saved, backup) {
    if options.backup is not none and backup is none {
      was_read_from(path, saved)
        or any kind_at(asked) returned kind { asked == path and kind is not some(:file) }
    }
  }

  claim if options.quiet { print_summary never called }

  // It fails only before the image has been replaced, or in saving it.
  claim if succeeds { save_image returned _ } else { save_image never returned _ }

  inputs = InputFiles { map: map_file, fares: fares_file, regions: options.regions }
  out = options.out.path()
  clashes.refuse_at_start(inputs, options.out, options.backup)

  bytes = exact.build(inputs.read_table())
  backup = if options.backup is some(file) { Backup.plan(file.path(), out, bytes) } else { none }
  if backup is some(kept) { clashes.refuse_before_keeping(inputs, kept.path) }

  if not options.quiet {
    image = images.open(bytes) catch _ { panic("a new image can be opened") }
    print_summary(summary.describe(image, bytes.size), out)
  }

  save_image(out, bytes, backup)
}

// It lists the inputs for itself, so that the claims would fail if `any_path` left one out.
spec fn is_no_input(path: Path, inputs: InputFiles) -> Bool {
  io.is_same_file(path, inputs.map.path()) returned false
    and io.is_same_file(path, inputs.fares.path()) returned false
    and if inputs.regions is some(file) { io.is_same_file(path, file.path()) returned false }
}

spec fn was_read_from(path: Path, bytes: [u8]) -> Bool {
  any io.read(from, _) returned contents { from == path and contents == bytes }
}

// If the image goes to standard output, the summary has to stay out of it.
fn print_summary(text: Str, out: Path) {
  if io.is_same_file(out, "/dev/stdout") {
    io.print_error(text.trim_end())
  } else {
    io.write_stdout(text)
  }
}

spec fn is_image_of(image: Image, table: fares.Table) -> Bool {
  exact.has_same_stations(image, table.names)
    and every from, row in table.rows { charges(image, from, row) }
}

fn print_fare(image_file: cli.File, from: Str, to: Str) {
  claim before io.write_stdout(line) {
    any find_fare(file, origin, destination) returned fare {
      file.path() == image_file.path()
        and origin == from
        and destination == to
        and line == "{fare}\n"
    }
  }

  io.write_stdout("{find_fare(image_file, from, to)}\n")
}

fn find_fare(image_file: cli.File, from: Str, to: Str) -> Yen {
  // If the file stays as it is, there's a fare only if its checksum is right, and it's the gate's.
  claim never uses files except [files.read]
  claim every bytes: List<u8> {
    if succeeds and io.holds(image_file.path().display(), bytes) and skim.has_read_from(bytes) {
      skim.is_fare_in(bytes, from, to, result)
    }
  }

  claim never panics

  file = io.open(image_file.path())
  if skim_fare(file, from, to) is some(fare) { return fare }

  whole = file.read_all()
  {
    image = images.open(whole)
    gate.fare(image, station_number(image, from), station_number(image, to))
      else fail Damaged.inconsistent
  } catch Damaged(reason) {
    fail Refusal.of_image(image_file, reason)
  }
}

// Returns none for a pipe, or a file that changed or couldn't be read. Reading it whole then gives
// the fare, or says what's wrong.
fn skim_fare(file: io.File, from: Str, to: Str) -> Yen? {
  claim every bytes: List<u8> {
    if result is some(fare) and io.holds(file.name, bytes) and skim.has_read_from(bytes) {
      skim.is_fare_in(bytes, from, to, fare)
    }
  }

  file.fail_if_changed(() => {
    skim.fare(file.size(), from, to, (at, edit into) => read_fully(file, at, edit into))
  }) catch _ {
    none
  }
}

fn read_fully(file: io.File, at: Int, edit into: [u8]) {
  claim every bytes: List<u8> {
    if succeeds and into.size > 0 and io.holds(file.name, bytes) { appears_at(bytes, into, at) }
  }

  if file.read_at(at, edit into) < into.size { fail file.error(:changed) }
}

fn print_explanation(image: Image, from: Str, to: Str) {
  claim before io.write_stdout(printed) {
    any explain.trip(_, origin, destination) returned text {
      image.names.get(origin) == from and image.names.get(destination) == to and printed == text
    }
  }

  claim never panics

  io.write_stdout(explain.trip(image, station_number(image, from), station_number(image, to)))
}

fn verify(image: Image, fares_file: cli.File) {
  // It reports a match only once it has read a whole table, all of whose fares the gate charges.
  claim before io.write_stdout(_) {
    any fares.Reader.finish returned table { is_image_of(image, table) }
  }

  claim if succeeds { io.write_stdout returned _ }
  claim never panics except [fares.Reader.count_line]

  var audit = exact.Audit.new(image), has_same_stations = false
  var source = io.reader(fares_file.path()), reader = fares.Reader.new()
  loop {
    invariant if has_same_stations {
      not reader.names.is_empty() and exact.has_same_stations(image, reader.names)
    }

    invariant match audit.first_mistake {
      some(mistake) => max(mistake.trip.from, mistake.trip.to) < image.names.size
      none => every from, row in reader.rows {
        if has_same_stations and reader.has_row[from] { charges(image, from, row) }
      }
    }

    match next_line(fares_file, edit source, edit reader) else break {
      :blank => {}
      :header => has_same_stations = exact.has_same_stations(image, reader.names)
      :row(origin) => if has_same_stations { audit.add_row(origin, reader.fares) }
    }
  }

  _ = reader.finish() catch e { fail Refusal.of_input(fares_file, e) }
  if not has_same_stations {
    fail Refusal { message: "the image and the table don't list the same stations in one order" }
  }

  if audit.first_mistake is some(exact.Mistake { trip, supplied }) {
    charged = gate.fare(image, trip.from, trip.to) else fail Damaged.inconsistent
    fail Refusal {
      message: "from {image.names[trip.from]} to {image.names[trip.to]}, the image has "
        + "{yen_text(charged)} and the table has {yen_text(supplied)}",
    }
  }

  io.write_stdout("All {summary.counted(image.names.size * image.names.size, "fare")} match.\n")
}

fn write_invention(options: Invent) {
  // It writes only with calls that can't replace a file, as a save can.
  claim never uses files except [
    files.read,
    io.make_folders,
    file_changes.with_temp_folder_in,
    io.stage,
    io.stage_with,
    io.rename_new,
  ]

  // It moves only the files that it made, and only to names that it found free.
  claim before io.rename_new(draft, path) {
    (io.stage(at: draft) returned _ or io.stage_with(at: draft) returned _)
      and io.exists(path) returned false
  }

  // It refuses just when it finds a name taken, and then it has written nothing.
  claim (fails Refusal(_)) == (io.exists returned true)
  claim if fails Refusal(_) {
    io.make_folders never called
      and file_changes.with_temp_folder_in never called
      and io.stage never called
      and io.stage_with never called
      and io.rename_new never called
  }

  folder = options.out.path()
  map: Path = "{folder}/map.csv"
  table: Path = "{folder}/fares.csv"
  for path in [map, table] {
    if io.exists(path) { fail Refusal.of_path(path, "it already exists") }
  }

  railway = Invention.new(options.stations, options.seed)
  io.make_folders(folder)

  // Neither file gets its name until both are whole, since one alone would block the next run.
  file_changes.with_temp_folder_in(folder, (drafts, _) => {
    map_draft: Path = "{folder}/{drafts}/map.csv"
    table_draft: Path = "{folder}/{drafts}/fares.csv"
    io.stage(map, railway.map_csv(), at: map_draft)
    io.stage_with(table, at: table_draft, add => railway.write_fares_csv(add))
    io.rename_new(map_draft, map)
    io.rename_new(table_draft, table)
  })
}

fn with_image(file: cli.File, work: fn(Image) fails Damaged | Refusal | io.Error) {
  // Only a table of more than 2^56 lines could overflow their count.
  claim never panics except [fares.Reader.count_line]

  bytes = io.open(file.path()).read_all()
  work(images.open(bytes)) catch Damaged(reason) { fail Refusal.of_image(file, reason) }
}

fn station_number(image: Image, name: Str) -> Size {
  image.names.find(name) else fail Refusal { message: "the image has no station \"{name}\"" }
}
