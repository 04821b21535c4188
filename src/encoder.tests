import codec
import ./image
import ./samples
import ./tracks

fn section_hex(bytes: [u8], section: Section) -> Text {
  extent = image.open(bytes).extent(section)
  codec.hex(bytes[extent.start..extent.start + extent.size])
}

// Gates that are already installed depend on these bytes.
test "the format, worked by hand" {
  // A and B are 0.5 km apart by the shortest of three tracks, so both are junctions. C is on a spur
  // 0.3 km from B. Staying put costs ¥1 and any trip ¥2, except for ¥9 to C from A and ¥7 back.
  table = samples.parse(",A,B,C\nA,1,2,9\nB,2,1,2\nC,7,2,1")
  map = tracks.parse("from,to,km\nA,B,0.5\nA,B,1\nA,B,2\nB,C,0.3", table.names)
  bytes = encode(samples.packed(table, map))
  expect bytes[..16] == "FAREIMG1\u{3}\0\0\0\0\0\0\0".bytes
  expect section_hex(bytes, :labels)
    == [
      "00000000000000000000000000000000",
      "01000100010001000000000000000000",
      "02000200010001000300000003000000",
    ].join("")

  // Trips 2 and 16 of the only tile are special, with the codes 1 and 0 at one bit each.
  expect section_hex(bytes, :tile_index) == "010000000000000000000000"
  expect section_hex(bytes, :blocks) == "04000100000000000000000100000000"
  expect section_hex(bytes, :codes) == "01"
  expect section_hex(bytes, :special_fares) == "0700000009000000"

  expect section_hex(bytes, :junction_distances) == "05"
  expect section_hex(bytes, :band_index) == "090000000000000000000000"
  expect section_hex(bytes, :bands) == "00000000010000000300000002000000"
  expect section_hex(bytes, :junction_stations) == "00000100"
  expect section_hex(bytes, :names) == "410a420a430a"
}
