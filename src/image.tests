import ./encoder
import ./samples

fn sample(names: Str = "Aoi\n東\n", junction: u8 = 1, regions: NamedRegions = 0) -> List<u8> {
  encoder.assemble(9, regions, (section, edit bytes) => bytes.append(match section {
    :labels => List.filled_by(32, at => u8(at))
    :bands => [7, 8, 9]
    :junction_stations => [junction, 0]
    :names => copy names.bytes
    else => []
  }))
}

test "an image gives back what was put in it" {
  bytes = sample()
  opened = open(bytes)
  expect opened.header.junction_width == 9
  expect opened.names == ["Aoi", "東"] and opened.junction_names == ["東"]
  expect opened.read(:labels, 16) == List.filled_by(16, at => u8(16 + at))[..]
  expect opened.read(:bands, 2) is some([9, ..])
}

test "a read has to start inside its section" {
  bytes = sample()
  opened = open(bytes)
  expect opened.read(:bands, each(-1, 3, Int.max_value())) is none
  expect opened.read(:blocks, 0) is none
}

test "an image with any bit flipped, or cut short anywhere, is refused" {
  whole = each(sample(), sample(names: "Aoi\n東\nEast\n", regions: 1))
  for at in 0..whole.size {
    expected: Damaged = if at < magic.size { :not_an_image } else { :bad_checksum }
    expect refusal(whole[..at]) == expected
    for bit in 0..8 {
      var flipped = copy whole
      flipped[at] ^= u8(1) << bit
      expect refusal(flipped) == expected
    }
  }
}

test "an image whose parts disagree is refused, though its checksum is right" {
  expect refusal(sample(names: each("Aoi\n", "A\nB\nC\n", "A\n\u{1b}\n"))) == :inconsistent
  expect refusal(sample(junction: 2)) == :inconsistent
}

test "the regions' names follow the stations', and are as many as the header says" {
  bytes = sample(names: "Aoi\n東\nEast\nAoi\n", regions: 2)
  expect open(bytes).names == ["Aoi", "東"] and open(bytes).region_names == ["East", "Aoi"]
  expect refusal(sample(names: "Aoi\n東\nEast\nWest\n", regions: each(0, 1, 3))) == :inconsistent
  expect refusal(sample(names: "Aoi\n東\n\u{1b}\n", regions: 1)) == :inconsistent
}

test "an image has regions just if it's of the second kind, and no more than sixteen" {
  (kind, regions) = each((1, 1), (2, 0), (2, 17))
  var bytes = sample(names: "Aoi\n東\n{"East\n".repeat(regions)}")
  bytes[7] = '0' + u8(kind)
  bytes[named_regions_at] = u8(regions)
  expect refusal(samples.resealed(bytes)) == :inconsistent
}

fn refusal(bytes: [u8]) -> Damaged? {
  _ = open(bytes) catch reason { return reason }
  none
}
