import file_details
import server/scenarios { CommandResult, read_file, read_file_bytes, run_command, write_file }
import ./railways { branched, by_distance, straight }
import ./scenes {
  earlier_backup, everything, expect_failure, file_error, keeping, on_host, raised_build, refused,
  with_built_image, with_inputs,
}

test "a backup has the previous fares, even if a build is repeated" with scenarios {
  with_inputs(straight, () => {
    expect run_command("build map.csv fares.csv --out gate.img {keeping}") == CommandResult {}
    expect run_command("fare previous.img Aoi Kita")
      == file_error("previous.img", "no such file or folder")

    // The summary and the new image are those of a build without the option.
    plain = run_command("build map.csv raised.csv --out plain.img")
    expect plain.stdout.ends_with("228.44 bits a fare. No lookup takes more than 10 reads.\n")
    expect run_command("{raised_build} --backup previous.img") == plain
    expect read_file_bytes("gate.img") == read_file_bytes("plain.img")

    expect run_command("{raised_build} {keeping}") == CommandResult {}
    expect run_command("verify previous.img fares.csv")
      == CommandResult { stdout: "All 9 fares match.\n" }

    expect run_command("build map.csv fares.csv --regions regions.csv --out gate.img {keeping}")
      == CommandResult {}
    expect run_command("fare previous.img Aoi Yama") == CommandResult { stdout: "400\n" }
    expect run_command("explain previous.img Aoi Yama") == run_command("explain plain.img Aoi Yama")
    expect run_command("bands previous.img") == run_command("bands plain.img")
    expect run_command("{raised_build} --backup ./gate.img")
      == refused("./gate.img: the backup and the image are the same file")
  })
}

test "sorting the map doesn't lose the previous fares" with scenarios {
  with_inputs(branched, () => {
    write_file("sorted.csv", "from,to,km\nKita,Umi,3\nKita,Yama,4\nAoi,Kita,2.5\n")
    expect run_command("build map.csv fares.csv --out gate.img --quiet") == CommandResult {}
    expect run_command("{raised_build} {keeping}") == CommandResult {}
    expect run_command("build sorted.csv raised.csv --out gate.img {keeping}") == CommandResult {}
    expect run_command("fare previous.img Aoi Kita") == CommandResult { stdout: "190\n" }
  })
}

test "an old image is kept byte for byte, whichever kind it is and however damaged" with scenarios {
  with_built_image(straight, () => {
    expect run_command("{raised_build} {each("", "--regions regions.csv")}").exit_code == 0
    whole = read_file_bytes("gate.img") else panic("it was built")
    var flipped = copy whole
    flipped[whole.size - 1] ^= 1
    for bytes in [flipped, copy whole[..100], concat([whole, "\n"]), []] {
      write_file("gate.img", bytes)
      expect run_command("{raised_build} {keeping}") == CommandResult {}
      expect read_file_bytes("previous.img") == bytes
    }
  })
}

test "with nothing to keep, a backup is left alone, even if it couldn't be written" with scenarios {
  with_built_image(straight, () => {
    (out, backup) = (each("gate.img", "new.img"), each("previous.img", "missing/x", "raised.csv"))
    expect run_command("build map.csv fares.csv --out {out} --backup {backup} --quiet")
      == CommandResult {}
    expect read_file("previous.img") == earlier_backup
      and read_file("raised.csv") == straight.raised
    expect not everything().any(entry => entry.0 == "missing")
  })
}

test "a mistake in any input leaves an earlier backup" with scenarios {
  with_built_image(straight, () => {
    (name, text, message) = each(
      ("raised.csv", "from,Aoi,Kita,Yama\n", "raised.csv: there's no row of fares from Aoi"),
      ("map.csv", "{straight.map}Aoi,Aoi,1", "map.csv:4: the track joins Aoi to itself"),
      ("regions.csv", "station,region\nAoi,East\n", "regions.csv: there's no row for Kita"),
    )

    write_file(name, text)
    expect_failure("{raised_build} --regions regions.csv {keeping}", refused(message))
  })
}

test "an image stays if it can't be read, or its backup can't be written" with scenarios {
  with_built_image(straight, () => {
    write_file("folder/notes.txt", "")
    for (name, reason) in [("missing/x", "no such file or folder"), ("folder", "it's a folder")] {
      expect_failure("{raised_build} --backup {name} --quiet", file_error(name, reason))
    }

    found = everything()
    on_host(() => file_details.chmod("gate.img", 0o200))
    expect run_command("{raised_build} {keeping}") == file_error("gate.img", "access is denied")
    on_host(() => file_details.chmod("gate.img", 0o644))
    expect everything() == found
  })
}

test "after a backup that couldn't be written, verify finds the old fares" with scenarios {
  with_built_image(by_distance, () => {
    expect_failure(
      "{raised_build} --backup missing/previous.img --quiet",
      file_error("missing/previous.img", "no such file or folder"),
    )

    expect run_command("verify gate.img raised.csv")
      == refused("from Kita to Yama, the image has ¥340 and the table has ¥350")
    expect run_command("fare gate.img Aoi West") == refused("the image has no station \"West\"")
    expect run_command("bands map.csv") == refused("map.csv: it isn't a fare image")
  })
}
