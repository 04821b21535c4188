// What the commands' tests share. They run the real main on a simulated machine.
import io
import server/scenarios { CommandResult, main_host, read_file_bytes, run_command, write_file }
import ../main as program
import ./railways { Sample }

pub const regional_build = "build map.csv fares.csv --regions regions.csv --out gate.img"
pub const raised_build = "build map.csv raised.csv --out gate.img"
pub const keeping = "--backup previous.img --quiet"
pub const earlier_backup = "An earlier backup, which isn't even an image."

// It's more than a run of invent or build makes.
pub const file_operation_limit = 100

pub fn with_empty_disk(scene: fn()) { scenarios.run(program.main, autostart: false, scene) }

// The disk starts with a railway's inputs.
pub fn with_inputs(railway: Sample, scene: fn()) {
  with_empty_disk(() => {
    write_file("map.csv", railway.map)
    write_file("fares.csv", railway.fares)
    if railway.raised is some(text) { write_file("raised.csv", text) }
    if railway.regions is some(text) { write_file("regions.csv", text) }
    scene()
  })
}

// It also has their image in gate.img, and an earlier backup in previous.img.
pub fn with_built_image(railway: Sample, scene: fn()) {
  with_inputs(railway, () => {
    expect run_command("build map.csv fares.csv --out gate.img --quiet {railway.options}")
      == CommandResult {}
    write_file("previous.img", earlier_backup)
    scene()
  })
}

pub fn refused(message: Str) -> CommandResult {
  CommandResult { exit_code: 1, stderr: "faregate: {message}\n" }
}

pub fn file_error(path: Str, reason: Str) -> CommandResult {
  CommandResult { exit_code: 2, stderr: "faregate: \"{path}\": {reason}\n" }
}

// Checks how a command fails, and that it leaves every file as it was.
pub fn expect_failure(arguments: Str, expected: CommandResult) {
  found = everything()
  expect run_command(arguments) == expected
  expect everything() == found
}

// All that's in the working folder and below it, with the bytes of each file.
pub fn everything() -> List<(Text, io.Stat, List<u8>?)> {
  entries = main_host().run_function(() => io.walk(".", _ => true) catch e { panic("{e}") })
  entries.map(entry => (entry.name, entry.stat, read_file_bytes(entry.name)))
}

// Changes the machine's files as another program would.
pub fn on_host(change: fn() fails io.Error) {
  main_host().run_function(() => change() catch e { panic("{e}") })
}

pub type OddDisk = ignores_modes | maps_user | has_no_links | has_only_plain_renames

pub fn make_disk_odd(odd: OddDisk) {
  main_host().edit_disk(disk => match odd {
    :ignores_modes => disk.fixed_mode = 0o777
    :maps_user => disk.mapped_user = 65534
    :has_no_links => disk.supports_links = false
    :has_only_plain_renames => disk.supports_new_renames = false
  })
}
