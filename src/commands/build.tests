import random
import server/scenarios { CommandResult, read_file, read_file_bytes, run_command, write_file }
import ../samples { FewRegions, Link, Special, station_count }
import ../tracks
import ./railways { lettered, regional }
import ./scenes { refused, regional_build, with_built_image, with_empty_disk }

test "a build says what the image holds" with scenarios {
  with_built_image(lettered, () => {
    expect run_command("build map.csv fares.csv --out gate.img").stdout.lines() == [
      "3 stations and 1 junction",
      "9 fares: 7 from 2 bands, and 2 special in 1 block",
      "  station labels                48",
      "  tile index                    12",
      "  exception blocks              16",
      "  exception codes                1",
      "  special fares                  8",
      "  junction table                 0",
      "  band index                    12",
      "  bands                         16",
      "  junction list                  2",
      "  station names                  6",
      "  header and checksum          112",
      "233 bytes, or 207.11 bits a fare. No lookup takes more than 10 reads.",
    ]
  })
}

test "a build with regions counts them and every pair's bands, and keeps each fare" with scenarios {
  with_built_image(regional, () => {
    expect run_command(regional_build).stdout.lines()[..2] == [
      "8 stations and 2 junctions, in 3 regions",
      "64 fares: 39 from 11 bands, and 25 special in 1 block",
    ]

    expect read_file_bytes("gate.img") is some(bytes) and bytes.starts_with("FAREIMG2")
    expect run_command("fare gate.img Aoi Umi") == CommandResult { stdout: "200\n" }
    expect run_command("fare gate.img Umi Aoi") == CommandResult { stdout: "1400\n" }
    expect run_command("fare gate.img Aoi West") == refused("the image has no station \"West\"")
    expect run_command("verify gate.img fares.csv")
      == CommandResult { stdout: "All 64 fares match.\n" }

    write_file("other.csv", regional.fares.replace("Umi,1400,320", "Umi,1400,380"))
    expect run_command("verify gate.img other.csv")
      == refused("from Umi to Kita, the image has ¥320 and the table has ¥380")
  })
}

test "one region is still a region" with scenarios {
  with_built_image(lettered, () => {
    write_file("regions.csv", "station,region\nA,All\nB,All\nC,All")
    expect run_command(regional_build).stdout
      .starts_with("3 stations and 1 junction, in 1 region\n9 fares: 7 from 2 bands, and 2 special")
    expect read_file_bytes("gate.img") is some(bytes) and bytes.starts_with("FAREIMG2")
  })
}

test "a double track doesn't make junctions of its stations" with scenarios {
  with_built_image(lettered, () => {
    write_file("longer.csv", "{lettered.map}C,D,1\nD,C,1\nB,A,2.5\nC,B,2.5\n")
    write_file("fares.csv", ",A,B,C,D\nA,1,2,2,2\nB,2,1,2,2\nC,2,2,1,2\nD,2,2,2,1\n")
    expect run_command("build longer.csv fares.csv --out gate.img").stdout
      .starts_with("4 stations and 1 junction\n")
  })
}

test "a quiet build writes the same image, and prints only errors" with scenarios {
  with_built_image(lettered, () => {
    expect run_command("build map.csv fares.csv --quiet --out quiet.img") == CommandResult {}
    expect read_file_bytes("quiet.img") == read_file_bytes("gate.img")
    expect run_command("build fares.csv fares.csv --quiet --out quiet.img")
      == refused("fares.csv:1: expected the header from,to,km")
  })
}

test "a refused build leaves the image and the inputs alone" with scenarios {
  with_built_image(lettered, () => {
    built = read_file_bytes("gate.img")
    write_file("bad.csv", ",A,B,C\n")
    expect run_command("build map.csv bad.csv --out gate.img")
      == refused("bad.csv: there's no row of fares from A")
    expect run_command("build bad.csv fares.csv --out gate.img")
      == refused("bad.csv:1: expected the header from,to,km")
    expect run_command("build bad.csv bad.csv --out gate.img")
      == refused("bad.csv: there's no row of fares from A")
    expect read_file_bytes("gate.img") == built
    expect read_file("map.csv") == lettered.map and read_file("fares.csv") == lettered.fares
  })
}

fn table_text(table: samples.FareTable) -> Text {
  var text = ",{table.names.join(",")}\n"
  for from, row in table.rows {
    text.add("{table.names[from]},{row.map(fare => "{fare}").join(",")}\n")
  }

  text
}

test "the same tracks give the same image, however the map lists them" (
  links: List<Link>,
  specials: List<Special>,
  choices: [FewRegions; station_count],
  seed: Int,
) with scenarios {
  set_time_limit(120s)
  var all = samples.tracks_of(links), rng = random.new(seed)
  for from in 0..station_count {
    if not all.any(track => track.from == from or track.to == from) {
      to = (from + 1 + rng.below(station_count - 1)) % station_count
      all.push(tracks.Track { from, to, length: u32(rng.below(50)) })
    }
  }

  var relisted = all.map(track => {
    if rng.chance(0.5) { tracks.Track { ..track, from: track.to, to: track.from } } else { track }
  })

  rng.shuffle(edit relisted)
  table = samples.table_of(all, specials)
  regions_rows = List.filled_by(station_count, station => "S{station},R{choices[station]}\n")
  with_empty_disk(() => {
    write_file("map.csv", samples.map_text(all, table.names))
    write_file("relisted.csv", samples.map_text(relisted, table.names))
    write_file("fares.csv", table_text(table))
    write_file("regions.csv", "station,region\n{regions_rows.join("")}")
    for options in ["--quiet", "--quiet --regions regions.csv"] {
      expect run_command("build map.csv fares.csv --out a.img {options}") == CommandResult {}
      expect run_command("build relisted.csv fares.csv --out b.img {options}") == CommandResult {}
      expect read_file_bytes("a.img") == read_file_bytes("b.img")
    }
  })
}
