// These tests run the real main on a simulated machine.
import file_details
import random
import server/scenarios {
  CommandResult, check_all_or_nothing, check_concurrent, main_host, read_file, read_file_bytes,
  run_command, write_file,
}
import sim
import ./commands/railways { branched, branched_columns, lettered, regional, straight }
import ./commands/scenes {
  OddDisk, earlier_backup, everything, expect_failure, file_error, file_operation_limit, keeping,
  make_disk_odd, on_host, raised_build, refused, regional_build, with_empty_disk, with_image,
  with_inputs,
}
import ./image as images
import ./samples { FewRegions, Link, Special, station_count }
import ./tracks

test "a build says what the image holds" with scenarios {
  with_image(lettered, () => {
    expect run_command("build map.csv fares.csv --out gate.img").stdout.lines() == [
      "3 stations and 1 junction",
      "9 fares: 7 from 2 bands, and 2 special in 1 block",
      "  station labels                48",
      "  tile index                    12",
      "  exception blocks              16",
      "  exception codes                1",
      "  special fares                  8",
      "  junction table                 0",
      "  band index                    12",
      "  bands                         16",
      "  junction list                  2",
      "  station names                  6",
      "  header and checksum          112",
      "233 bytes, or 207.11 bits a fare. No lookup takes more than 10 reads.",
    ]
  })
}

test "a quiet build writes the same image, and prints only errors" with scenarios {
  with_image(lettered, () => {
    expect run_command("build map.csv fares.csv --quiet --out quiet.img") == CommandResult {}
    expect read_file_bytes("quiet.img") == read_file_bytes("gate.img")
    expect run_command("build fares.csv fares.csv --quiet --out quiet.img")
      == refused("fares.csv:1: expected the header from,to,km")
  })
}

test "fares are looked up by name, in each direction" with scenarios {
  with_image(lettered, () => {
    expect run_command("fare gate.img A B") == CommandResult { stdout: "190\n" }
    expect run_command("fare gate.img A C") == CommandResult { stdout: "400\n" }
    expect run_command("fare gate.img C A") == CommandResult { stdout: "240\n" }
    expect run_command("fare gate.img A Z") == refused("the image has no station \"Z\"")
  })
}

test "explain takes the same stations as fare" with scenarios {
  with_image(lettered, () => {
    expect run_command("explain gate.img A C").stdout.starts_with("A to C costs ¥400, in 6 reads.")
    expect run_command("explain gate.img Z A") == refused("the image has no station \"Z\"")
  })
}

test "verify names a fare that differs" with scenarios {
  with_image(lettered, () => {
    expect run_command("verify gate.img fares.csv")
      == CommandResult { stdout: "All 9 fares match.\n" }
    expect run_command("verify gate.img raised.csv")
      == refused("from C to A, the image has ¥240 and the table has ¥241")

    // It's the first by station and not by line, and a mistake in the table comes before it.
    reversed = ",A,B,C\nC,1,190,140\nA,140,2,3\nB,4,140,190\n"
    write_file("reversed.csv", reversed)
    expect run_command("verify gate.img reversed.csv")
      == refused("from A to B, the image has ¥190 and the table has ¥2")
    write_file("reversed.csv", "{reversed}B,4,140,190\n")
    expect run_command("verify gate.img reversed.csv")
      == refused("reversed.csv:5: there are two rows for B")

    write_file("fewer.csv", ",A,B\nA,140,190\nB,190,140\n")
    expect run_command("verify gate.img fewer.csv")
      == refused("the image and the table don't list the same stations in one order")
  })
}

test "lines may end either way, be blank or be quoted, and the last needs no ending"
    with scenarios {
  with_image(lettered, () => {
    ending = each("\n", "\r\n", "\n\r\n")
    lines = [",A,B,C", "B,190,140,190", each("A,140,190,400", `"A",140,"190",400`), "C,240,190,140"]
    write_file("other.csv", lines.join(ending))
    expect run_command("verify gate.img other.csv").stdout == "All 9 fares match.\n"

    write_file("other.csv", "{lines.join(ending)}x\n")
    expect run_command("verify gate.img other.csv").stderr
      .starts_with("faregate: other.csv:{3 * ending.count("\n") + 1}: the fare from C to C isn't")
  })
}

test "an invented railway goes through build and verify" with scenarios {
  with_image(lettered, () => {
    expect run_command("invent --stations 30 --out new") == CommandResult {}
    expect run_command("build new/map.csv new/fares.csv --out gate.img").exit_code == 0
    expect run_command("verify gate.img new/fares.csv").stdout == "All 900 fares match.\n"
    expect run_command("invent --stations 1 --out new").exit_code == 2
  })
}

test "a damaged image gives no fare" with scenarios {
  with_image(lettered, () => {
    var bytes = read_file_bytes("gate.img") else panic("it was built")
    bytes[100] ^= 1
    write_file("gate.img", bytes)
    expect run_command("fare gate.img A B")
      == refused("gate.img: the image is damaged: its checksum is wrong")
    expect run_command("fare map.csv A B") == refused("map.csv: it isn't a fare image")
    expect run_command("fare x A B") == file_error("x", "no such file or folder")
  })
}

test "verify finds a wrong fare on any trip, in whichever line it is" with scenarios {
  with_image(lettered, () => {
    names = ["A", "B", "C"]
    right = [[140, 190, 400], [190, 140, 190], [240, 190, 140]]
    (from, to, first) = (each(0..3), each(0..3), each(0..3))
    var rows = copy right, text = ",A,B,C"
    rows[from][to] += 1
    for line in 0..3 {
      origin = (first + line) % 3
      text.add("\n{names[origin]},{rows[origin].map(fare => "{fare}").join(",")}")
    }

    write_file("other.csv", text)
    expect run_command("verify gate.img other.csv") == refused(
      "from {names[from]} to {names[to]}, the image has ¥{right[from][to]} "
        + "and the table has ¥{rows[from][to]}"
    )
  })
}

test "verify doesn't pass a table that's cut short" with scenarios {
  with_image(lettered, () => {
    write_file("short.csv", ",A,B,C\nA,140,190,400\nB,190,140,190\n")
    expect run_command("verify gate.img short.csv")
      == refused("short.csv: there's no row of fares from C")
  })
}

test "each command refuses a forged label, though the checksum is right" with scenarios {
  with_image(lettered, () => {
    // These are the high bytes of the first station's first junction, and of its distance to that.
    whole = read_file_bytes("gate.img") else panic("it was built")
    write_file("gate.img", samples.forged(whole, images.header_size + each(5, 11), 0xff))
    for arguments in [
      "fare gate.img A B",
      "explain gate.img A B",
      "verify gate.img fares.csv",
      "bands gate.img",
    ] {
      expect run_command(arguments)
        == refused("gate.img: the image is damaged: its parts don't agree")
    }
  })
}

test "a refused build leaves the image and the inputs alone" with scenarios {
  with_image(lettered, () => {
    built = read_file_bytes("gate.img")
    write_file("bad.csv", ",A,B,C\n")
    expect run_command("build map.csv bad.csv --out gate.img")
      == refused("bad.csv: there's no row of fares from A")
    expect run_command("build bad.csv fares.csv --out gate.img")
      == refused("bad.csv:1: expected the header from,to,km")
    expect run_command("build bad.csv bad.csv --out gate.img")
      == refused("bad.csv: there's no row of fares from A")
    for name in ["map.csv", "fares.csv"] {
      expect run_command("build map.csv fares.csv --out ./{name}")
        == refused("./{name}: the image would overwrite an input")
    }

    expect read_file_bytes("gate.img") == built
    expect read_file("map.csv") == lettered.map and read_file("fares.csv") == lettered.fares
  })
}

test "whatever fails, the image is the old one or the new one" with scenarios {
  with_image(lettered, () => {
    check_all_or_nothing(raised_build, reads: ["fare gate.img C A"])
  })
}

table Concurrent | arguments: Str {
  rebuild        | "build map.csv fares.csv --out gate.img"
  raise          | "build map.csv raised.csv --out gate.img"
  look_up        | "fare gate.img C A"
}

test "two commands at once act as if one ran after the other" (
  first: Concurrent,
  second: Concurrent,
) with scenarios {
  with_image(lettered, () => check_concurrent(first.arguments, second.arguments))
}

// Saves a railway of two stations, with every name in quotes, and builds its image.
fn build_with_names(first: Str, second: Str) -> CommandResult {
  (a, b) = (quoted(first), quoted(second))
  write_file("map.csv", "from,to,km\n{a},{b},1\n")
  write_file("fares.csv", ",{a},{b}\n{a},1,2\n{b},3,4\n")
  run_command("build map.csv fares.csv --out gate.img")
}

fn quoted(name: Str) -> Text { "\"{name.replace("\"", "\"\"")}\"" }

test "a name that starts with a byte-order mark is refused" with scenarios {
  with_image(lettered, () => {
    expect build_with_names("\u{feff}A", "B")
      == refused("fares.csv:1: the name in column 2 starts with a byte-order mark")
  })
}

// Characters that some reader of lines, of CSV or of arguments treats specially.
const odd_chars: List<Text> = [
  "",
  " ",
  ",",
  "\"",
  "-",
  "\t",
  "\r",
  "\u{85}",
  "\u{a0}",
  "\u{200b}",
  "\u{2028}",
  "\u{3000}",
  "\u{feff}",
  "\u{fffd}",
  "東",
]

test "any name is refused in the header, or else finds its own fares" with scenarios {
  set_time_limit(120s)
  odd = each(odd_chars)
  with_image(lettered, () => {
    for name in ["{odd}B", "B{odd}", "{odd}{odd}A{odd}A"] {
      for (first, second) in [(name[..], "A"), ("A", name[..])] {
        built = build_with_names(first, second)
        if built.exit_code != 0 {
          expect built.exit_code == 1
            and built.stderr.starts_with("faregate: fares.csv:1: the name")
          expect odd is "\t" | "\r" | "\u{85}" | "\u{2028}" or name.starts_with("\u{feff}")
          continue
        }

        expect run_command("fare -- gate.img '{first}' '{second}'").stdout == "2\n"
        expect run_command("explain -- gate.img '{second}' '{first}'").stdout
          .starts_with("{second} to {first} costs ¥3,")
      }
    }
  })
}

test "a double track doesn't make junctions of its stations" with scenarios {
  with_image(lettered, () => {
    write_file("longer.csv", "{lettered.map}C,D,1\nD,C,1\nB,A,2.5\nC,B,2.5\n")
    write_file("fares.csv", ",A,B,C,D\nA,1,2,2,2\nB,2,1,2,2\nC,2,2,1,2\nD,2,2,2,1\n")
    expect run_command("build longer.csv fares.csv --out gate.img").stdout
      .starts_with("4 stations and 1 junction\n")
  })
}

test "invent refuses a folder that has a railway's own files" with scenarios {
  with_empty_disk(() => {
    write_file("rail/map.csv", straight.map)
    write_file("rail/fares.csv", straight.fares)
    expect run_command("invent --stations 5 --out rail")
      == refused("rail/map.csv: it already exists")
    expect read_file("rail/map.csv") == straight.map
      and read_file("rail/fares.csv") == straight.fares

    // The fare table has no ending on its last line, and its last fare is still whole.
    expect run_command("build rail/map.csv rail/fares.csv --out gate.img").stdout
      .starts_with("3 stations and 1 junction\n9 fares: 6 from 2 bands, and 3 special in 1 block\n")
    expect run_command("fare gate.img Yama Yama") == CommandResult { stdout: "140\n" }
  })
}

test "invent makes neither file if one name is taken" with scenarios {
  with_empty_disk(() => {
    write_file("fares.csv", straight.fares)
    expect run_command("invent --stations 5 --out .") == refused("./fares.csv: it already exists")
    expect run_command("build map.csv fares.csv --out gate.img")
      == file_error("map.csv", "no such file or folder")

    write_file("rail/map.csv", "")
    expect run_command("invent --stations 5 --out rail")
      == refused("rail/map.csv: it already exists")
    expect read_file("rail/fares.csv") is none
  })
}

test "invent writes beside other files, but only once" with scenarios {
  with_empty_disk(() => {
    write_file("trial/notes.txt", "Trial data.\n")
    write_file("trial/old/fares.csv", straight.fares)
    expect run_command("invent --stations 5 --out trial") == CommandResult {}
    expect run_command("invent --stations 5 --seed 2 --out trial")
      == refused("trial/map.csv: it already exists")
    expect run_command("invent --stations 1 --out trial").exit_code == 2
  })
}

type Occupant = nothing | file | empty_file | folder | link | link_out_of_folder | link_to_nowhere

fn occupy(path: Path, occupant: Occupant) {
  match occupant {
    :nothing => {}
    :file => io.save(path, straight.map)
    :empty_file => io.save(path, "")
    :folder => io.make_folders(path)
    :link => file_details.make_symlink("notes.txt", path)
    :link_out_of_folder => file_details.make_symlink("../elsewhere.csv", path)
    :link_to_nowhere => file_details.make_symlink("missing.csv", path)
  }
}

test "whatever has either name, invent refuses and leaves everything as it was" with scenarios {
  (as_map, as_fares) = (each(Occupant.all), each(Occupant.all))
  if as_map is :nothing and as_fares is :nothing { return }
  with_empty_disk(() => {
    write_file("rail/notes.txt", "Our own railway.\n")
    write_file("elsewhere.csv", straight.fares)
    on_host(() => {
      occupy("rail/map.csv", as_map)
      occupy("rail/fares.csv", as_fares)
    })

    found = everything()
    in_the_way = if as_map is :nothing { "fares.csv" } else { "map.csv" }
    expect run_command("invent --stations 5 --out rail")
      == refused("rail/{in_the_way}: it already exists")
    expect run_command("invent --stations 1 --out rail").exit_code == 2
    expect everything() == found
  })
}

test "invent keeps every file that it finds, even what a killed invent left" with scenarios {
  operation = each(1..=file_operation_limit)
  with_empty_disk(() => {
    write_file("rail/notes.txt", "Trial data.\n")
    first = scenarios.start_command("invent --stations 5 --out rail")
    (_, killed) = sim.pause_at_file_operation(
      operation,
      1m,
      () => first.wait_for_exit(1m),
      _ => first.signal(:kill),
    )

    if operation == file_operation_limit { expect killed is none }

    found = everything().filter(entry => entry.1.kind is :file)
    is_free = read_file("rail/map.csv") is none and read_file("rail/fares.csv") is none
    expect run_command("invent --stations 5 --seed 2 --out rail").exit_code
      == if is_free { 0 } else { 1 }
    left = everything()
    for file in found { expect left.has(file) }
  })
}

// Both files of the railway in a folder.
fn railway_in(folder: Str) -> (Text?, Text?) {
  (read_file("{folder}/map.csv"), read_file("{folder}/fares.csv"))
}

test "of two invents at once, just one succeeds, and both files are its own" with scenarios {
  operation = each(1..=file_operation_limit)
  with_empty_disk(() => {
    (first, second) = sim.pause_at_file_operation(
      operation,
      1m,
      () => run_command("invent --stations 5 --seed 1 --out rail"),
      _ => run_command("invent --stations 5 --seed 2 --out rail"),
    )

    other = second else run_command("invent --stations 5 --seed 2 --out rail")
    (winner, loser, seed) = if first.exit_code == 0 { (first, other, 1) } else { (other, first, 2) }
    expect winner == CommandResult {}
    expect loser.exit_code != 0 and loser.stderr.contains("already exists")
    expect run_command("invent --stations 5 --seed {seed} --out alone") == CommandResult {}
    expect railway_in("rail") == railway_in("alone")
  })
}

test "an invent that fills the disk leaves nothing in the way of the next" with scenarios {
  // The map takes 93 bytes, and the fare table 189.
  room = each(0, 93, 189, 93 + 188)
  with_empty_disk(() => {
    main_host().edit_disk(disk => { disk.free_bytes = room })
    failed = run_command("invent --stations 5 --out rail")
    expect failed.exit_code == 2 and failed.stderr.ends_with("the disk is full\n")
    expect not everything().any(entry => entry.0.starts_with("rail/"))
  })
}

test "invent writes the same files on a memory card or a shared disk" with scenarios {
  odd = each(OddDisk.all)
  with_empty_disk(() => {
    expect run_command("invent --stations 5 --out plain") == CommandResult {}
    make_disk_odd(odd)
    expect run_command("invent --stations 5 --out rail") == CommandResult {}
    expect railway_in("rail") == railway_in("plain")
  })
}

test "a build with regions counts them and every pair's bands, and keeps each fare" with scenarios {
  with_image(regional, () => {
    expect run_command(regional_build).stdout.lines()[..2] == [
      "8 stations and 2 junctions, in 3 regions",
      "64 fares: 39 from 11 bands, and 25 special in 1 block",
    ]

    expect read_file_bytes("gate.img") is some(bytes) and bytes.starts_with("FAREIMG2")
    expect run_command("fare gate.img Aoi Umi") == CommandResult { stdout: "200\n" }
    expect run_command("fare gate.img Umi Aoi") == CommandResult { stdout: "1400\n" }
    expect run_command("fare gate.img Aoi West") == refused("the image has no station \"West\"")
    expect run_command("verify gate.img fares.csv")
      == CommandResult { stdout: "All 64 fares match.\n" }

    write_file("other.csv", regional.fares.replace("Umi,1400,320", "Umi,1400,380"))
    expect run_command("verify gate.img other.csv")
      == refused("from Umi to Kita, the image has ¥320 and the table has ¥380")
  })
}

test "explain names the regions, and numbers a band within its pair" with scenarios {
  with_image(regional, () => {
    // The next band in the image is another pair's, and so doesn't end this one.
    expect run_command("explain gate.img Aoi Hama").stdout == """
      Aoi to Hama costs ¥380, in 6 reads.

      read      byte  section           finding
         1        96  station labels    Aoi (station 0, region East) is at the junction Aoi
         2       176  station labels    Hama (station 5, region West) is 15.0 km from Aoi
         3       224  tile index        some trips between these neighborhoods have special fares
         4       236  exception blocks  this trip has none
                                        by Aoi: 0.0 + 15.0 = 15.0 km
         5       397  band index        the shortest, 15.0 km, is in band 1 for East to West
         6       629  bands             9.0 km or more costs ¥380

      """

    expect run_command("explain gate.img Sato Yama").stdout.lines().last_items(2) == [
      "   5       301  band index        the shortest, 4.0 km, is in band 0 for West to East",
      "   6       605  bands             from 4.0 km to under 10.0 km costs ¥320",
    ]

    expect run_command("explain gate.img Aoi Umi").stdout.ends_with("the distance band's ¥380.\n")
    expect run_command("explain gate.img Aoi Oki").stdout.ends_with("so no band applies.\n")
  })
}

test "one region is still a region" with scenarios {
  with_image(lettered, () => {
    write_file("regions.csv", "station,region\nA,All\nB,All\nC,All")
    expect run_command(regional_build).stdout
      .starts_with("3 stations and 1 junction, in 1 region\n9 fares: 7 from 2 bands, and 2 special")
    expect read_file_bytes("gate.img") is some(bytes) and bytes.starts_with("FAREIMG2")
  })
}

test "a mistake in the regions comes after any in the table or the map" with scenarios {
  with_image(lettered, () => {
    built = read_file_bytes("gate.img")
    expect run_command(regional_build) == file_error("regions.csv", "no such file or folder")

    write_file("map.csv", straight.map)
    write_file("fares.csv", straight.fares)
    write_file("regions.csv", "station,region\nAoi,East\n")
    expect run_command(regional_build) == refused("regions.csv: there's no row for Kita")
    write_file("regions.csv", "station,region\nAoi,East\nAoi,West\n")
    expect run_command(regional_build) == refused("regions.csv:3: there are two rows for Aoi")
    write_file("map.csv", "{straight.map}Aoi,Aoi,1")
    expect run_command(regional_build) == refused("map.csv:4: the track joins Aoi to itself")
    write_file("fares.csv", "{straight.fares}\nAoi,1,2,3")
    expect run_command(regional_build) == refused("fares.csv:5: there are two rows for Aoi")
    expect read_file_bytes("gate.img") == built
  })
}

test "the regions are never overwritten" with scenarios {
  with_image(regional, () => {
    expect run_command("build map.csv fares.csv --regions regions.csv --out ./regions.csv")
      == refused("./regions.csv: the image would overwrite an input")
    expect read_file("regions.csv") == regional.regions
  })
}

test "bands lists each pair's, with the regions in their file's order" with scenarios {
  with_image(regional, () => {
    listed = """
      from_region,to_region,km,fare
      West,West,0.0,150
      West,West,6.0,210
      West,East,4.0,320
      West,East,10.0,1400
      East,West,4.0,300
      East,West,9.0,380
      East,East,0.0,140
      East,East,2.5,190
      East,East,5.0,240
      "Isles, North","Isles, North",0.0,100
      "Isles, North","Isles, North",1.2,120

      """

    expect run_command("bands gate.img") == CommandResult { stdout: listed }
  })
}

test "bands leaves the regions empty if the image has none" with scenarios {
  with_image(straight, () => {
    expect run_command("bands gate.img")
      == CommandResult { stdout: "from_region,to_region,km,fare\n,,0.0,140\n,,2.5,190\n" }
  })
}

test "every command refuses a damaged image with regions" with scenarios {
  with_image(regional, () => {
    whole = read_file_bytes("gate.img") else panic("it was built")
    var flipped = copy whole
    flipped[600] ^= 1

    // This puts the first station in a fourth region.
    forged = samples.forged(whole, images.header_size + 11, 3)
    (bytes, message) = each(
      (flipped, "the image is damaged: its checksum is wrong"),
      (forged, "the image is damaged: its parts don't agree"),
      (copy whole[..7], "it isn't a fare image"),
    )

    write_file("x", bytes)
    for arguments in ["fare x Aoi Umi", "explain x Aoi Umi", "verify x fares.csv", "bands x"] {
      expect run_command(arguments) == refused("x: {message}")
    }
  })
}

test "a backup has the previous fares, even if a build is repeated" with scenarios {
  with_inputs(straight, () => {
    expect run_command("build map.csv fares.csv --out gate.img {keeping}") == CommandResult {}
    expect run_command("fare previous.img Aoi Kita")
      == file_error("previous.img", "no such file or folder")

    // The summary and the new image are those of a build without the option.
    plain = run_command("build map.csv raised.csv --out plain.img")
    expect plain.stdout.ends_with("228.44 bits a fare. No lookup takes more than 10 reads.\n")
    expect run_command("{raised_build} --backup previous.img") == plain
    expect read_file_bytes("gate.img") == read_file_bytes("plain.img")

    expect run_command("{raised_build} {keeping}") == CommandResult {}
    expect run_command("verify previous.img fares.csv")
      == CommandResult { stdout: "All 9 fares match.\n" }

    expect run_command("build map.csv fares.csv --regions regions.csv --out gate.img {keeping}")
      == CommandResult {}
    expect run_command("fare previous.img Aoi Yama") == CommandResult { stdout: "400\n" }
    expect run_command("explain previous.img Aoi Yama") == run_command("explain plain.img Aoi Yama")
    expect run_command("bands previous.img") == run_command("bands plain.img")
    expect run_command("{raised_build} --backup ./gate.img")
      == refused("./gate.img: the backup and the image are the same file")
  })
}

test "an old image is kept byte for byte, whichever kind it is and however damaged" with scenarios {
  with_image(straight, () => {
    expect run_command("{raised_build} {each("", "--regions regions.csv")}").exit_code == 0
    whole = read_file_bytes("gate.img") else panic("it was built")
    var flipped = copy whole
    flipped[whole.size - 1] ^= 1
    for bytes in [flipped, copy whole[..100], concat([whole, "\n"]), []] {
      write_file("gate.img", bytes)
      expect run_command("{raised_build} {keeping}") == CommandResult {}
      expect read_file_bytes("previous.img") == bytes
    }
  })
}

test "with nothing to keep, a backup is left alone, even if it couldn't be written" with scenarios {
  with_image(straight, () => {
    (out, backup) = (each("gate.img", "new.img"), each("previous.img", "missing/x", "raised.csv"))
    expect run_command("build map.csv fares.csv --out {out} --backup {backup} --quiet")
      == CommandResult {}
    expect read_file("previous.img") == earlier_backup
      and read_file("raised.csv") == straight.raised
    expect not everything().any(entry => entry.0 == "missing")
  })
}

test "a mistake in any input leaves an earlier backup" with scenarios {
  with_image(straight, () => {
    (name, text, message) = each(
      ("raised.csv", "from,Aoi,Kita,Yama\n", "raised.csv: there's no row of fares from Aoi"),
      ("map.csv", "{straight.map}Aoi,Aoi,1", "map.csv:4: the track joins Aoi to itself"),
      ("regions.csv", "station,region\nAoi,East\n", "regions.csv: there's no row for Kita"),
    )

    write_file(name, text)
    expect_failure("{raised_build} --regions regions.csv {keeping}", refused(message))
  })
}

type Situation = new_fares | repeat | first_build | bad_table | missing_input

test "a backup that is an input is always refused, and no file changes" with scenarios {
  situation = each(Situation.all)
  input: Path = each("map.csv", "raised.csv", "regions.csv")
  building = "{raised_build} --regions regions.csv"
  with_image(straight, () => {
    write_file("folder/notes.txt", "")
    on_host(() => file_details.make_symlink(input, "link"))
    match situation {
      :new_fares => {}
      :repeat => expect run_command(building).exit_code == 0
      :first_build => on_host(() => io.remove("gate.img"))
      :bad_table => write_file("raised.csv", "from,Aoi\n")
      :missing_input => on_host(() => io.remove(input))
    }

    for name in ["", "./", "folder/../"].map(way => "{way}{input.display()}") + ["link"] {
      expect_failure(
        "{building} --backup {name}",
        refused("{name}: the backup would overwrite an input"),
      )
    }
  })
}

test "an image stays if it can't be read, or its backup can't be written" with scenarios {
  with_image(straight, () => {
    write_file("folder/notes.txt", "")
    for (name, reason) in [("missing/x", "no such file or folder"), ("folder", "it's a folder")] {
      expect_failure("{raised_build} --backup {name} --quiet", file_error(name, reason))
    }

    found = everything()
    on_host(() => file_details.chmod("gate.img", 0o200))
    expect run_command("{raised_build} {keeping}") == file_error("gate.img", "access is denied")
    on_host(() => file_details.chmod("gate.img", 0o644))
    expect everything() == found
  })
}

test "an image that's read-only doesn't cost the earlier backup" with scenarios {
  with_image(straight, () => {
    on_host(() => file_details.chmod("gate.img", 0o444))
    expect_failure("{raised_build} {keeping}", file_error("gate.img", "access is denied"))
  })
}

test "nor does a disk that has room for only one of the two" with scenarios {
  // Each image takes 257 bytes.
  (room, name) = each((256, "gate.img"), (257, "previous.img"), (2 * 257 - 1, "previous.img"))
  with_image(straight, () => {
    main_host().edit_disk(disk => { disk.free_bytes = room })
    expect_failure("{raised_build} {keeping}", file_error(name, "the disk is full"))
  })
}

test "whatever fails, running the build again ends with the same backup" with scenarios {
  set_time_limit(120s)
  with_image(straight, () => {
    check_all_or_nothing("{raised_build} {keeping}", reads: ["fare gate.img Aoi Yama"])
  })
}

test "a killed build never loses the old image, or leaves part of a backup" with scenarios {
  operation = each(1..=file_operation_limit)
  with_image(straight, () => {
    before = read_file_bytes("gate.img")
    running = scenarios.start_command("{raised_build} {keeping}")
    (_, killed) = sim.pause_at_file_operation(
      operation,
      1m,
      () => running.wait_for_exit(1m),
      _ => running.signal(:kill),
    )

    if operation == file_operation_limit { expect killed is none }
    expect read_file_bytes("previous.img") == before
      or (read_file_bytes("gate.img") == before and read_file("previous.img") == earlier_backup)
  })
}

test "a script that runs twice at once still keeps the previous fares" with scenarios {
  with_image(
    straight,
    () => check_concurrent("{raised_build} {keeping}", "{raised_build} {keeping}"),
  )
}

test "a backup can be read while a build replaces it" with scenarios {
  with_image(
    straight,
    () => check_concurrent("{raised_build} {keeping}", "fare previous.img Aoi Yama"),
  )
}

test "a backup is kept on a memory card or a shared disk" with scenarios {
  (odd, has_locks) = (each(OddDisk.all), each(true, false))
  with_inputs(straight, () => {
    make_disk_odd(odd)
    main_host().edit_disk(disk => { disk.has_flock = has_locks })
    for table in ["fares.csv", "raised.csv", "fares.csv"] {
      old_image = read_file_bytes("gate.img")
      expect run_command("build map.csv {table} --out gate.img {keeping}") == CommandResult {}
      expect run_command("verify gate.img {table}").exit_code == 0
      expect read_file_bytes("previous.img") == old_image
    }
  })
}

test "sorting the map doesn't lose the previous fares" with scenarios {
  with_inputs(branched, () => {
    write_file("sorted.csv", "from,to,km\nKita,Umi,3\nKita,Yama,4\nAoi,Kita,2.5\n")
    expect run_command("build map.csv fares.csv --out gate.img --quiet") == CommandResult {}
    expect run_command("{raised_build} {keeping}") == CommandResult {}
    expect run_command("build sorted.csv raised.csv --out gate.img {keeping}") == CommandResult {}
    expect run_command("fare previous.img Aoi Kita") == CommandResult { stdout: "190\n" }
  })
}

fn table_text(table: samples.FareTable) -> Text {
  var text = ",{table.names.join(",")}\n"
  for from, row in table.rows {
    text.add("{table.names[from]},{row.map(fare => "{fare}").join(",")}\n")
  }

  text
}

test "the same tracks give the same image, however the map lists them" (
  links: List<Link>,
  specials: List<Special>,
  choices: [FewRegions; station_count],
  seed: Int,
) with scenarios {
  set_time_limit(120s)
  var all = samples.tracks_of(links), rng = random.new(seed)
  for from in 0..station_count {
    if not all.any(track => track.from == from or track.to == from) {
      to = (from + 1 + rng.below(station_count - 1)) % station_count
      all.push(tracks.Track { from, to, length: u32(rng.below(50)) })
    }
  }

  var relisted = all.map(track => {
    if rng.chance(0.5) { tracks.Track { ..track, from: track.to, to: track.from } } else { track }
  })

  rng.shuffle(edit relisted)
  table = samples.table_of(all, specials)
  regions_rows = List.filled_by(station_count, station => "S{station},R{choices[station]}\n")
  with_empty_disk(() => {
    write_file("map.csv", samples.map_text(all, table.names))
    write_file("relisted.csv", samples.map_text(relisted, table.names))
    write_file("fares.csv", table_text(table))
    write_file("regions.csv", "station,region\n{regions_rows.join("")}")
    for options in ["--quiet", "--quiet --regions regions.csv"] {
      expect run_command("build map.csv fares.csv --out a.img {options}") == CommandResult {}
      expect run_command("build relisted.csv fares.csv --out b.img {options}") == CommandResult {}
      expect read_file_bytes("a.img") == read_file_bytes("b.img")
    }
  })
}

test "a table's first cell may have line breaks, which count as lines" with scenarios {
  with_inputs(branched, () => {
    table = branched_columns.replace("190", "200")
    write_file("corner.csv", "\"to\nfrom\"{table}")
    write_file("windows.csv", "\"to, \"\"yen\"\"\n\nfrom\"{table}".replace("\n", "\r\n"))
    write_file("bad.csv", "\"to\nfrom\"{table.replace("Kita,200,140", "Kita,200,x")}")
    expect run_command("build map.csv corner.csv --out corner.img --quiet") == CommandResult {}
    expect run_command("verify corner.img windows.csv")
      == CommandResult { stdout: "All 16 fares match.\n" }
    expect run_command("build map.csv bad.csv --out corner.img") == refused(
      "bad.csv:4: the fare from Kita to Kita isn't a whole number of yen from 0 to 16,777,215"
    )
  })
}

table CornerPiece | text: Str {
  word            | "to 東"
  comma           | ","
  quote           | "\""
  line_feed       | "\n"
  windows_break   | "\r\n"
  carriage_return | "\r"
  line_separator  | "\u{2028}"
  byte_order_mark | "\u{feff}"
  row             | "\nAoi,1,2,3,4\n"
}

test "whatever a quoted first cell holds, it only moves the later lines down" (
  pieces: List<CornerPiece>,
  has_mark: Bool,
  has_blank_line: Bool,
) with scenarios {
  set_time_limit(120s)
  start = "{if has_mark { "\u{feff}" } else { "" }}{if has_blank_line { "\n" } else { "" }}"
  corner = "{start}{quoted(pieces.map(piece => piece.text).join(""))}"
  (first_line, last_line) = (1 + start.count("\n"), 1 + corner.count("\n"))
  with_inputs(branched, () => {
    write_file("t.csv", "{corner}{branched_columns}")
    expect run_command("build map.csv fares.csv --out plain.img --quiet") == CommandResult {}
    expect run_command("build map.csv t.csv --out gate.img --quiet") == CommandResult {}
    expect read_file_bytes("gate.img") == read_file_bytes("plain.img")
    expect run_command("verify gate.img t.csv") == CommandResult { stdout: "All 16 fares match.\n" }

    for (text, line, message) in [
      ("{corner}{branched_columns}Umi,1,2,3,4", last_line + 5, "there are two rows for Umi"),
      ("{corner},Aoi,Aoi\n", last_line, "there are two columns for Aoi"),
      ("{corner}\n", last_line, "the header names no stations"),
      ("{corner},\"A\noi\"\n\"A\noi\",140\n", last_line, "a quote isn't closed"),
      ("{corner[..corner.size - 1]}{branched_columns}", first_line, "a quote isn't closed"),
    ] {
      write_file("t.csv", text)
      for arguments in ["build map.csv t.csv --out gate.img", "verify gate.img t.csv"] {
        expect run_command(arguments) == refused("t.csv:{line}: {message}")
      }
    }
  })
}

test "a first build refuses a backup that is its map" with scenarios {
  with_inputs(
    branched,
    () => expect_failure(
      "build map.csv fares.csv --out first.img --backup ./map.csv",
      refused("./map.csv: the backup would overwrite an input"),
    ),
  )
}

test "a band that only one of a pair's trips pays is left out, and that trip is special"
    with scenarios {
  with_inputs(straight, () => {
    write_file("fares.csv", straight.fares.replace("Yama,240,190", "Yama,390,340"))
    expect run_command("build map.csv fares.csv --regions regions.csv --out gate.img --quiet")
      == CommandResult {}
    expect run_command("bands gate.img").stdout == """
      from_region,to_region,km,fare
      East,East,0.0,140
      East,East,2.5,190
      East,West,4.0,340
      West,East,4.0,340
      West,West,0.0,140

      """

    expect run_command("explain gate.img Aoi Yama").stdout == """
      Aoi to Yama costs ¥390, in 5 reads.

      read      byte  section           finding
         1        96  station labels    Aoi (station 0, region East) is at the junction Aoi
         2       128  station labels    Yama (station 2, region West) is 6.5 km from Aoi
         3       144  tile index        some trips between these neighborhoods have special fares
         4       156  exception blocks  this trip has one
         5       172  special fares     the special fare is ¥390

      This overrides the distance band's ¥340.

      """

    expect run_command("explain gate.img Yama Kita").stdout == """
      Yama to Kita costs ¥340, in 6 reads.

      read      byte  section           finding
         1       128  station labels    Yama (station 2, region West) is 6.5 km from Aoi
         2       112  station labels    Kita (station 1, region East) is 2.5 km from Aoi
         3       144  tile index        some trips between these neighborhoods have special fares
         4       156  exception blocks  this trip has none
                                        by Aoi: 6.5 + 2.5 = 9.0 km
                                        along their own line: 4.0 km
         5       224  band index        the shortest, 4.0 km, is in band 0 for West to East
         6       296  bands             4.0 km or more costs ¥340

      """
  })
}

test "after a backup that couldn't be written, verify finds the old fares" with scenarios {
  with_inputs(straight, () => {
    write_file("fares.csv", straight.fares.replace("Yama,240,190", "Yama,390,340"))
    write_file(
      "raised.csv",
      "from,Aoi,Kita,Yama\nYama,400,340,140\nKita,190,140,350\nAoi,140,190,390\n",
    )
    expect run_command("build map.csv fares.csv --regions regions.csv --out gate.img --quiet")
      == CommandResult {}
    expect_failure(
      "{raised_build} --backup missing/previous.img --quiet",
      file_error("missing/previous.img", "no such file or folder"),
    )

    expect run_command("verify gate.img raised.csv")
      == refused("from Kita to Yama, the image has ¥340 and the table has ¥350")
    expect run_command("fare gate.img Aoi West") == refused("the image has no station \"West\"")
    expect run_command("bands map.csv") == refused("map.csv: it isn't a fare image")
  })
}

test "a refusal spells a path as it was typed, but for two that leave out a /./" with scenarios {
  with_inputs(straight, () => {
    expect run_command("build map.csv fares.csv --out ././map.csv")
      == refused("././map.csv: the image would overwrite an input")
    expect run_command("{raised_build} --backup ././gate.img")
      == refused("././gate.img: the backup and the image are the same file")
    expect run_command("bands ././map.csv") == refused("././map.csv: it isn't a fare image")
    expect run_command("build ././raised.csv raised.csv --out gate.img")
      == refused("././raised.csv:1: expected the header from,to,km")

    expect run_command("{raised_build} --backup ././map.csv")
      == refused("./map.csv: the backup would overwrite an input")
    expect run_command("invent --stations 5 --out ././.") == refused("./map.csv: it already exists")
  })
}
