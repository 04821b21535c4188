import file_details
import sim
import server/scenarios { CommandResult, main_host, read_file, run_command, write_file }
import ./railways { lettered, straight }
import ./scenes {
  OddDisk, everything, file_error, file_operation_limit, make_disk_odd, on_host, refused,
  with_built_image, with_empty_disk,
}

test "an invented railway goes through build and verify" with scenarios {
  with_built_image(lettered, () => {
    expect run_command("invent --stations 30 --out new") == CommandResult {}
    expect run_command("build new/map.csv new/fares.csv --out gate.img").exit_code == 0
    expect run_command("verify gate.img new/fares.csv").stdout == "All 900 fares match.\n"
    expect run_command("invent --stations 1 --out new").exit_code == 2
  })
}

test "invent refuses a folder that has a railway's own files" with scenarios {
  with_empty_disk(() => {
    write_file("rail/map.csv", straight.map)
    write_file("rail/fares.csv", straight.fares)
    expect run_command("invent --stations 5 --out rail")
      == refused("rail/map.csv: it already exists")
    expect read_file("rail/map.csv") == straight.map
      and read_file("rail/fares.csv") == straight.fares

    // The fare table has no ending on its last line, and its last fare is still whole.
    expect run_command("build rail/map.csv rail/fares.csv --out gate.img").stdout
      .starts_with("3 stations and 1 junction\n9 fares: 6 from 2 bands, and 3 special in 1 block\n")
    expect run_command("fare gate.img Yama Yama") == CommandResult { stdout: "140\n" }
  })
}

test "invent makes neither file if one name is taken" with scenarios {
  with_empty_disk(() => {
    write_file("fares.csv", straight.fares)
    expect run_command("invent --stations 5 --out .") == refused("./fares.csv: it already exists")
    expect run_command("build map.csv fares.csv --out gate.img")
      == file_error("map.csv", "no such file or folder")

    write_file("rail/map.csv", "")
    expect run_command("invent --stations 5 --out rail")
      == refused("rail/map.csv: it already exists")
    expect read_file("rail/fares.csv") is none
  })
}

test "invent writes beside other files, but only once" with scenarios {
  with_empty_disk(() => {
    write_file("trial/notes.txt", "Trial data.\n")
    write_file("trial/old/fares.csv", straight.fares)
    expect run_command("invent --stations 5 --out trial") == CommandResult {}
    expect run_command("invent --stations 5 --seed 2 --out trial")
      == refused("trial/map.csv: it already exists")
    expect run_command("invent --stations 1 --out trial").exit_code == 2
  })
}

type Occupant = nothing | file | empty_file | folder | link | link_out_of_folder | link_to_nowhere

fn occupy(path: Path, occupant: Occupant) {
  match occupant {
    :nothing => {}
    :file => io.save(path, straight.map)
    :empty_file => io.save(path, "")
    :folder => io.make_folders(path)
    :link => file_details.make_symlink("notes.txt", path)
    :link_out_of_folder => file_details.make_symlink("../elsewhere.csv", path)
    :link_to_nowhere => file_details.make_symlink("missing.csv", path)
  }
}

test "whatever has either name, invent refuses and leaves everything as it was" with scenarios {
  (as_map, as_fares) = (each(Occupant.all), each(Occupant.all))
  if as_map is :nothing and as_fares is :nothing { return }
  with_empty_disk(() => {
    write_file("rail/notes.txt", "Our own railway.\n")
    write_file("elsewhere.csv", straight.fares)
    on_host(() => {
      occupy("rail/map.csv", as_map)
      occupy("rail/fares.csv", as_fares)
    })

    found = everything()
    in_the_way = if as_map is :nothing { "fares.csv" } else { "map.csv" }
    expect run_command("invent --stations 5 --out rail")
      == refused("rail/{in_the_way}: it already exists")
    expect run_command("invent --stations 1 --out rail").exit_code == 2
    expect everything() == found
  })
}

test "invent keeps every file that it finds, even what a killed invent left" with scenarios {
  operation = each(1..=file_operation_limit)
  with_empty_disk(() => {
    write_file("rail/notes.txt", "Trial data.\n")
    first = scenarios.start_command("invent --stations 5 --out rail")
    (_, killed) = sim.pause_at_file_operation(
      operation,
      1m,
      () => first.wait_for_exit(1m),
      _ => first.signal(:kill),
    )

    if operation == file_operation_limit { expect killed is none }

    found = everything().filter(entry => entry.1.kind is :file)
    is_free = read_file("rail/map.csv") is none and read_file("rail/fares.csv") is none
    expect run_command("invent --stations 5 --seed 2 --out rail").exit_code
      == if is_free { 0 } else { 1 }
    left = everything()
    for file in found { expect left.has(file) }
  })
}

// Both files of the railway in a folder.
fn railway_in(folder: Str) -> (Text?, Text?) {
  (read_file("{folder}/map.csv"), read_file("{folder}/fares.csv"))
}

test "of two invents at once, just one succeeds, and both files are its own" with scenarios {
  operation = each(1..=file_operation_limit)
  with_empty_disk(() => {
    (first, second) = sim.pause_at_file_operation(
      operation,
      1m,
      () => run_command("invent --stations 5 --seed 1 --out rail"),
      _ => run_command("invent --stations 5 --seed 2 --out rail"),
    )

    other = second else run_command("invent --stations 5 --seed 2 --out rail")
    (winner, loser, seed) = if first.exit_code == 0 { (first, other, 1) } else { (other, first, 2) }
    expect winner == CommandResult {}
    expect loser.exit_code != 0 and loser.stderr.contains("already exists")
    expect run_command("invent --stations 5 --seed {seed} --out alone") == CommandResult {}
    expect railway_in("rail") == railway_in("alone")
  })
}

test "an invent that fills the disk leaves nothing in the way of the next" with scenarios {
  // The map takes 93 bytes, and the fare table 189.
  room = each(0, 93, 189, 93 + 188)
  with_empty_disk(() => {
    main_host().edit_disk(disk => { disk.free_bytes = room })
    failed = run_command("invent --stations 5 --out rail")
    expect failed.exit_code == 2 and failed.stderr.ends_with("the disk is full\n")
    expect not everything().any(entry => entry.0.starts_with("rail/"))
  })
}

test "invent writes the same files on a memory card or a shared disk" with scenarios {
  odd = each(OddDisk.all)
  with_empty_disk(() => {
    expect run_command("invent --stations 5 --out plain") == CommandResult {}
    make_disk_odd(odd)
    expect run_command("invent --stations 5 --out rail") == CommandResult {}
    expect railway_in("rail") == railway_in("plain")
  })
}
