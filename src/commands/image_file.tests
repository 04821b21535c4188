import server/scenarios { read_file_bytes, run_command, write_file }
import ../samples
import ./railways { lettered, regional }
import ./scenes { refused, with_built_image }

test "each command refuses a forged label, though the checksum is right" with scenarios {
  with_built_image(lettered, () => {
    // These are the high bytes of the first station's first junction, and of its distance to that.
    whole = read_file_bytes("gate.img") else panic("it was built")
    write_file("gate.img", samples.forged(whole, images.header_size + each(5, 11), 0xff))
    for arguments in [
      "fare gate.img A B",
      "explain gate.img A B",
      "verify gate.img fares.csv",
      "bands gate.img",
    ] {
      expect run_command(arguments)
        == refused("gate.img: the image is damaged: its parts don't agree")
    }
  })
}

test "every command refuses a damaged image with regions" with scenarios {
  with_built_image(regional, () => {
    whole = read_file_bytes("gate.img") else panic("it was built")
    var flipped = copy whole
    flipped[600] ^= 1

    // This puts the first station in a fourth region.
    forged = samples.forged(whole, images.header_size + 11, 3)
    (bytes, message) = each(
      (flipped, "the image is damaged: its checksum is wrong"),
      (forged, "the image is damaged: its parts don't agree"),
      (copy whole[..7], "it isn't a fare image"),
    )

    write_file("x", bytes)
    for arguments in ["fare x Aoi Umi", "explain x Aoi Umi", "verify x fares.csv", "bands x"] {
      expect run_command(arguments) == refused("x: {message}")
    }
  })
}
