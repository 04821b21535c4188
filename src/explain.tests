import ./image as images
import ./samples { Link, Special, Station, ladder_image }

test "a band's fare is explained" {
  expect trip(images.open(ladder_image()), 1, 7) == """
    S1 to S7 costs ¥200, in 10 reads.

    read      byte  section           finding
       1       112  station labels    S1 (station 1) is 2.0 km from S0 and 4.3 km from S3
       2       208  station labels    S7 (station 7) is 2.6 km from S6 and 5.5 km from S9
       3       288  tile index        some trips between these neighborhoods have special fares
       4       300  exception blocks  this trip has none
       5       325  junction table    by S0 and S6: 2.0 + 6.5 + 2.6 = 11.1 km
       6       327  junction table    by S0 and S9: 2.0 + 8.9 + 5.5 = 16.4 km
       7       326  junction table    by S3 and S6: 4.3 + 10.1 + 2.6 = 17.0 km
       8       328  junction table    by S3 and S9: 4.3 + 4.5 + 5.5 = 14.3 km
       9       343  band index        the shortest, 11.1 km, is in band 2
      10       383  bands             10.0 km or more costs ¥200

    """
}

test "a special fare is explained, with the band that it overrides" {
  expect trip(images.open(ladder_image()), 2, 8).lines()[6..] == [
    "   4       300  exception blocks  this trip has one",
    "   5       316  exception codes   it's special fare number 1",
    "   6       321  special fares     the special fare is ¥1,200",
    "",
    "This overrides the distance band's ¥170.",
  ]
}

test "events that need no read are shown without one" {
  // The next band starts at the shortest trip that pays its fare, which is S7 to S10.
  expect trip(images.open(ladder_image()), 1, 2).lines()[6..] == [
    "                                  by S0: 2.0 + 4.1 = 6.1 km",
    "   4       325  junction table    by S0 and S3: 2.0 + 4.4 + 2.2 = 8.6 km",
    "   5       325  junction table    by S3 and S0: 4.3 + 4.4 + 4.1 = 12.8 km",
    "                                  by S3: 4.3 + 2.2 = 6.5 km",
    "                                  along their own line: 2.1 km",
    "   6       331  band index        the shortest, 2.1 km, is in band 0",
    "   7       367  bands             from 0.0 km to under 5.2 km costs ¥140",
  ]
}

test "a trip between islands has no band to override" {
  bytes = samples.image_of(samples.table_of([], []), [])
  expect trip(images.open(bytes), 0, 1)
    .ends_with("No track connects these stations, so no band applies.\n")
}

test "an explanation has the table's fare, and a row for each read" (
  links: List<Link>,
  specials: List<Special>,
  from: Station,
  to: Station,
) {
  map = samples.tracks_of(links)
  table = samples.table_of(map, specials)
  lines = trip(images.open(samples.image_of(table, map)), from, to).lines().map(line => "{line}")
  reads = lines.count(line => line.first_bytes(4).trim().to_int() is not none)
  expect lines[0] == "S{from} to S{to} costs {yen_text(table.rows[from][to])}, in {reads} reads."
}

test "the bytes that an explanation names are all that its fare depends on" {
  whole = each(ladder_image(), samples.regional_ladder_image())
  image = images.open(whole)
  (from, to) = (each(0..samples.station_count), each(0..samples.station_count))
  var erased = copy whole, count = 0
  erased[image.extent(:labels).start..image.extent(:junction_stations).start].fill(0xff)
  text = trip(image, from, to)
  for line in text.lines() {
    number = line.first_bytes(4).trim().to_int() else continue
    count += 1
    expect number == count
    at = line[4..14].trim().to_int() else panic("a read has a byte")
    erased[at..at + 16].copy_from(whole[at..at + 16])
  }

  bytes = samples.resealed(erased)
  expect gate.fare(images.open(bytes), from, to) is some(fare)
    and fare == gate.fare(image, from, to)
}

test "a forged image with a right checksum is explained or refused, without a panic" {
  whole = each(ladder_image(), samples.regional_ladder_image())
  byte = u8(each(0, 1, 0x80, 0xff))
  var explained = 0, refused = 0
  for at in 0..whole.size - 4 {
    forged = samples.forged(whole, at, byte)
    for (from, to) in [(1, 7), (2, 8), (1, 2)] {
      text = trip(images.open(forged), from, to) catch _ { "" }
      if text.is_empty() { refused += 1 } else { explained += 1 }
    }
  }

  expect explained > 0 and refused > 0
}
