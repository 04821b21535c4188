import file_details
import sim
import server/scenarios {
  CommandResult, check_all_or_nothing, check_concurrent, main_host, read_file, read_file_bytes,
  run_command,
}
import ./railways { lettered, straight }
import ./scenes {
  OddDisk, earlier_backup, expect_failure, file_error, file_operation_limit, keeping, make_disk_odd,
  on_host, raised_build, with_built_image, with_inputs,
}

test "whatever fails, the image is the old one or the new one" with scenarios {
  with_built_image(lettered, () => {
    check_all_or_nothing(raised_build, reads: ["fare gate.img C A"])
  })
}

test "whatever fails, running the build again ends with the same backup" with scenarios {
  set_time_limit(120s)
  with_built_image(straight, () => {
    check_all_or_nothing("{raised_build} {keeping}", reads: ["fare gate.img Aoi Yama"])
  })
}

test "a killed build never loses the old image, or leaves part of a backup" with scenarios {
  operation = each(1..=file_operation_limit)
  with_built_image(straight, () => {
    before = read_file_bytes("gate.img")
    running = scenarios.start_command("{raised_build} {keeping}")
    (_, killed) = sim.pause_at_file_operation(
      operation,
      1m,
      () => running.wait_for_exit(1m),
      _ => running.signal(:kill),
    )

    if operation == file_operation_limit { expect killed is none }
    expect read_file_bytes("previous.img") == before
      or (read_file_bytes("gate.img") == before and read_file("previous.img") == earlier_backup)
  })
}

test "an image that's read-only doesn't cost the earlier backup" with scenarios {
  with_built_image(straight, () => {
    on_host(() => file_details.chmod("gate.img", 0o444))
    expect_failure("{raised_build} {keeping}", file_error("gate.img", "access is denied"))
  })
}

test "nor does a disk that has room for only one of the two" with scenarios {
  // Each image takes 257 bytes.
  (room, name) = each((256, "gate.img"), (257, "previous.img"), (2 * 257 - 1, "previous.img"))
  with_built_image(straight, () => {
    main_host().edit_disk(disk => { disk.free_bytes = room })
    expect_failure("{raised_build} {keeping}", file_error(name, "the disk is full"))
  })
}

test "a backup is kept on a memory card or a shared disk" with scenarios {
  (odd, has_locks) = (each(OddDisk.all), each(true, false))
  with_inputs(straight, () => {
    make_disk_odd(odd)
    main_host().edit_disk(disk => { disk.has_flock = has_locks })
    for table in ["fares.csv", "raised.csv", "fares.csv"] {
      old_image = read_file_bytes("gate.img")
      expect run_command("build map.csv {table} --out gate.img {keeping}") == CommandResult {}
      expect run_command("verify gate.img {table}").exit_code == 0
      expect read_file_bytes("previous.img") == old_image
    }
  })
}

table Concurrent | arguments: Str {
  rebuild        | "build map.csv fares.csv --out gate.img"
  raise          | "build map.csv raised.csv --out gate.img"
  look_up        | "fare gate.img C A"
}

test "two commands at once act as if one ran after the other" (
  first: Concurrent,
  second: Concurrent,
) with scenarios {
  with_built_image(lettered, () => check_concurrent(first.arguments, second.arguments))
}

test "a script that runs twice at once still keeps the previous fares" with scenarios {
  with_built_image(
    straight,
    () => check_concurrent("{raised_build} {keeping}", "{raised_build} {keeping}"),
  )
}

test "a backup can be read while a build replaces it" with scenarios {
  with_built_image(
    straight,
    () => check_concurrent("{raised_build} {keeping}", "fare previous.img Aoi Yama"),
  )
}
