// The `invent` command, which writes a made-up railway's map and fare table.
import cli
import file_changes
import io
import ../invent { Invention, StationCount }
import ./refusal { Refusal }

pub data Options {
  stations: StationCount,  // how many stations it has
  seed: Int = 1,           // another seed gives another railway
  out: cli.File,           // the folder to write them in
}

pub Options is cli.Cli { out as "--out FOLDER" }

pub fn run(options: Options) {
  // It writes only with calls that can't replace a file, as a save can.
  claim never uses files except [
    files.read,
    io.make_folders,
    file_changes.with_temp_folder_in,
    io.stage,
    io.stage_with,
    io.rename_new,
  ]

  // It moves only the files that it made, and only to names that it found free.
  claim before io.rename_new(draft, path) {
    (io.stage(at: draft) returned _ or io.stage_with(at: draft) returned _)
      and io.exists(path) returned false
  }

  // It refuses just when it finds a name taken, and then it has written nothing.
  claim (fails Refusal(_)) == (io.exists returned true)
  claim if fails Refusal(_) {
    io.make_folders never called
      and file_changes.with_temp_folder_in never called
      and io.stage never called
      and io.stage_with never called
      and io.rename_new never called
  }

  folder = options.out.path()
  map: Path = "{folder}/map.csv"
  table: Path = "{folder}/fares.csv"
  for path in [map, table] {
    if io.exists(path) { fail Refusal.of_path(path, "it already exists") }
  }

  railway = Invention.new(options.stations, options.seed)
  io.make_folders(folder)

  // Neither file gets its name until both are whole, since one alone would block the next run.
  file_changes.with_temp_folder_in(folder, (drafts, _) => {
    map_draft: Path = "{folder}/{drafts}/map.csv"
    table_draft: Path = "{folder}/{drafts}/fares.csv"
    io.stage(map, railway.map_csv(), at: map_draft)
    io.stage_with(table, at: table_draft, add => railway.write_fares_csv(add))
    io.rename_new(map_draft, map)
    io.rename_new(table_draft, table)
  })
}
