import server/scenarios { CommandResult, read_file_bytes, run_command, write_file }
import ./railways { lettered }
import ./scenes { file_error, refused, with_built_image }

test "fares are looked up by name, in each direction" with scenarios {
  with_built_image(lettered, () => {
    expect run_command("fare gate.img A B") == CommandResult { stdout: "190\n" }
    expect run_command("fare gate.img A C") == CommandResult { stdout: "400\n" }
    expect run_command("fare gate.img C A") == CommandResult { stdout: "240\n" }
    expect run_command("fare gate.img A Z") == refused("the image has no station \"Z\"")
  })
}

test "a damaged image gives no fare" with scenarios {
  with_built_image(lettered, () => {
    var bytes = read_file_bytes("gate.img") else panic("it was built")
    bytes[100] ^= 1
    write_file("gate.img", bytes)
    expect run_command("fare gate.img A B")
      == refused("gate.img: the image is damaged: its checksum is wrong")
    expect run_command("fare map.csv A B") == refused("map.csv: it isn't a fare image")
    expect run_command("fare x A B") == file_error("x", "no such file or folder")
  })
}
