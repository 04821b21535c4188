import ./encoder
import ./regions { Regions }
import ./samples { Link, Special, station_count }
import ./tracks

fn skimmed(bytes: [u8], from: Str, to: Str, piece_size: Size = header_size) -> Yen? {
  fare(
    bytes.size,
    from,
    to,
    (at, edit into) => into.copy_from(bytes[at..at + into.size]),
    piece_size,
  )
}

fn from_whole(bytes: [u8], from: Str, to: Str) -> Yen? {
  image = images.open(bytes) catch _ { return none }
  gate.fare(image, try image.names.find(from), try image.names.find(to))
}

// The ladder's image, with names that a build might refuse.
fn image_named(names: [Text], regions: Regions? = none) -> List<u8> {
  var table = samples.ladder_table()
  table.names = copy names
  encoder.encode(samples.packed(table, samples.ladder(), regions))
}

// They fill several pieces, and some are the start or the end of others.
fn long_names(stem: Str) -> List<Text> {
  List.filled_by(station_count, number => stem.repeat(station_count - number))
}

test "every fare is the table's" (links: List<Link>, specials: List<Special>) {
  map = samples.tracks_of(links)
  table = samples.table_of(map, specials)
  bytes = samples.image_of(table, map)
  for from, row in table.rows {
    for to, expected in row {
      expect skimmed(bytes, "S{from}", "S{to}", usual_piece_size) == expected
    }
  }
}

test "so it is with regions, whose names aren't taken for stations'" {
  var (table, regions) = samples.regional_ladder()
  regions.names = ["S3", "East", "West"]
  bytes = samples.image_of(table, samples.ladder(), regions)
  for from, row in table.rows {
    for to, expected in row { expect skimmed(bytes, "S{from}", "S{to}") == expected }
  }

  expect skimmed(bytes, "S0", "East") is none and skimmed(bytes, "West", "S0") is none
}

test "names are found in any piece, and only as whole lines" {
  stem = each("Aoi", "東京", " a")
  names = long_names(stem)
  bytes = image_named(names)
  for from in names {
    for to in names {
      expect skimmed(bytes, from, to) is some(found) and found == from_whole(bytes, from, to)
    }
  }

  expect skimmed(bytes, names[0], each("", "oi", "{names[10]}\n{names[11]}")) is none
}

test "an image with any bit flipped, or cut short anywhere, gives no fare" {
  whole =
    each(image_named(long_names("A")), image_named(long_names("A"), samples.regional_ladder().1))
  expect skimmed(whole, "A", "AA") is not none
  for at in 0..whole.size {
    expect skimmed(whole[..at], "A", "AA") is none
    for bit in 0..8 {
      var flipped = copy whole
      flipped[at] ^= u8(1) << bit
      expect skimmed(flipped, "A", "AA") is none
    }
  }
}

test "a name that the image can't have, or has in another form, is left to image.open" {
  var names = long_names("A")
  names[each(0, 5, 11)] =
    each("", " ", "\u{3000}", "B\u{7f}", "B\r", "B\nC", "B\u{202e}", "B".repeat(99))
  expect skimmed(image_named(names), names[1], names[2]) is none

  names = ["\u{feff}B"] + long_names("A")[1..]
  expect skimmed(image_named(names), names[0], names[2]) is none
}

test "a forged image with a right checksum gives the whole image's fare, or none" {
  names = long_names("A")
  whole = each(image_named(names), image_named(names, samples.regional_ladder().1))
  byte = u8(each(0, 1, 0x0a, 0x41, 0x80, 0xff))
  var priced = 0
  for at in 0..whole.size - 4 {
    forged = samples.forged(whole, at, byte)
    for (from, to) in [(1, 7), (2, 8), (11, 0)] {
      found = skimmed(forged, names[from], names[to]) else continue
      expect found == from_whole(forged, names[from], names[to])
      priced += 1
    }
  }

  expect priced > 0
}

test "an image that's rewritten in place gives no fare that neither version has" {
  // The fares are the same, but A and B have traded numbers.
  images_in_turn = [
    ",A,B,C\nA,1,100,200\nB,300,1,400\nC,500,600,1",
    ",B,A,C\nB,1,300,400\nA,100,1,200\nC,600,500,1",
  ].map(text => {
    table = samples.parse(text)
    samples.image_of(table, tracks.parse("from,to,km\nA,B,1\nB,C,1", table.names))
  })

  reads_before = each(0..20)
  var reads = 0
  found = fare(images_in_turn[0].size, "A", "B", (at, edit into) => {
    into.copy_from(images_in_turn[Int(reads >= reads_before)][at..at + into.size])
    reads += 1
  })

  expect found is none or found == 100
}

test "whichever byte of whichever read has changed, the fare is the image's or there's none" {
  names = long_names("A")
  bytes = image_named(names)
  (from, to) = each((1, 7), (2, 8), (11, 0))
  var sizes = List<Size>()
  right = fare(bytes.size, names[from], names[to], (at, edit into) => {
    into.copy_from(bytes[at..at + into.size])
    sizes.push(into.size)
  }, header_size)

  expect right is not none and right == from_whole(bytes, names[from], names[to])

  // The last of these turns a letter into a line feed, and back.
  flip = u8(each(1, 0x40, 0x4b))
  for changed_read, size in sizes {
    for changed_byte in 0..size {
      var reads = 0
      found = fare(bytes.size, names[from], names[to], (at, edit into) => {
        // Past the image's end, a real read fails.
        into.copy_from(bytes.slice(at, at + into.size) else fail images.Damaged.inconsistent)
        if reads == changed_read { into[changed_byte] ^= flip }
        reads += 1
      }, header_size) catch _ {
        none
      }

      expect found is none or found == right
    }
  }
}
