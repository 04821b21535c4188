import codec
import random
import ./image
import ./samples { FareTable, Link, Special }
import ./tracks { Track }
import ./units { Yen }

fn section_hex(bytes: [u8], section: Section) -> Text {
  extent = image.open(bytes).extent(section)
  codec.hex(bytes[extent.start..extent.start + extent.size])
}

// Gates that are already installed depend on these bytes.
test "the format, worked by hand" {
  // A and B are 0.5 km apart by the shortest of three tracks, so both are junctions. C is on a spur
  // 0.3 km from B. Staying put costs ¥1 and any trip ¥2, except for ¥9 to C from A and ¥7 back.
  table = samples.parse(",A,B,C\nA,1,2,9\nB,2,1,2\nC,7,2,1")
  map = [(0, 1, 5), (0, 1, 10), (0, 1, 20), (1, 2, 3)].map(((from, to, length)) => Track {
    from,
    to,
    length: u32(length),
  })

  bytes = encode(samples.packed(table, map))
  expect bytes[..16] == "FAREIMG1\u{3}\0\0\0\0\0\0\0".bytes
  expect section_hex(bytes, :labels)
    == [
      "00000000000000000000000000000000",
      "01000100010001000000000000000000",
      "02000200010001000300000003000000",
    ].join("")

  // Trips 2 and 16 of the only tile are special, with the codes 1 and 0 at one bit each.
  expect section_hex(bytes, :tile_index) == "010000000000000000000000"
  expect section_hex(bytes, :blocks) == "04000100000000000000000100000000"
  expect section_hex(bytes, :codes) == "01"
  expect section_hex(bytes, :special_fares) == "0700000009000000"

  expect section_hex(bytes, :junction_distances) == "05"
  expect section_hex(bytes, :band_index) == "090000000000000000000000"
  expect section_hex(bytes, :bands) == "00000000010000000300000002000000"
  expect section_hex(bytes, :junction_stations) == "00000100"
  expect section_hex(bytes, :names) == "410a420a430a"
}

test "the format with regions, worked by hand" {
  // A is in region R0, and B is 7 km away in R1. So each pair has two entries of the band index.
  table = samples.parse(",A,B\nA,1,2\nB,3,4")
  map = [Track { from: 0, to: 1, length: 70 }]
  bytes = encode(samples.packed(table, map, samples.regions_of([0, 1])))
  expect bytes[..16] == "FAREIMG2\u{1}\0\0\0\u{2}\0\0\0".bytes
  expect section_hex(bytes, :labels)
    == ["00000000000000000000000000000000", "01000100000000004600000146000000"].join("")
  expect section_hex(bytes, :blocks) == ""
  expect section_hex(bytes, :band_index)
    == [
      "010000000000000000000000000000000000000001000000",
      "000000000000000001000000400000000000000001000000",
      "000000000000000002000000400000000000000002000000",
      "010000000000000003000000000000000000000004000000",
    ].join("")

  expect section_hex(bytes, :bands)
    == ["0000000001000000", "4600000102000000", "4600000203000000", "0000000304000000"].join("")
  expect section_hex(bytes, :names) == "410a420a52300a52310a"
}

data PlainBlock { tile: Size, mask: u64, fares: List<u32> }

// Looks at every trip of every tile.
fn plain_blocks(table: FareTable, railway: Railway, tariff: Tariff) -> List<PlainBlock> {
  count = table.names.size
  by_slot = List.filled_by(count, station => station).sorted_by(at => railway.labels[at].slot)
  distances = List.filled_by(count, origin => railway.distances_from(origin))
  var blocks = List<PlainBlock>(), tile = 0
  for origins in by_slot.chunks(8) {
    for destinations in by_slot.chunks(8) {
      var block = PlainBlock { tile, mask: 0, fares: [] }
      for row, from in origins {
        for column, to in destinations {
          (fare, distance) = (table.rows[from][to], distances[from][to])
          band = tariff.bands.last_where(band => band.start <= distance)
          if distance != no_route and band?.fare == fare { continue }
          block.mask |= u64(1) << (8 * row + column)
          block.fares.push(fare)
        }
      }

      if block.mask != 0 { blocks.push(block) }
      tile += 1
    }
  }

  blocks
}

fn expect_plain_blocks(table: FareTable, map: [Track]) {
  packed = samples.packed(table, map)
  blocks = plain_blocks(table, packed.railway, packed.tariffs[0])
  fares = Set.of(blocks.flat_map(block => block.fares)).keys().sorted()
  var records = List<u8>(), bits = low_bits.Writer.new()
  for block in blocks {
    codes = block.fares.map(fare => fares.partition_point(other => other < fare))
    lowest = codes.min() else panic("no block is empty")
    width = u64((codes.max() else panic("no block is empty")) - lowest).bit_width()
    records.put_le64(block.mask)
    records.put_le64(u64((bits.bytes().size << 29) + (width << 24) + lowest))
    for code in codes { bits.put(code - lowest, width) }
    bits.align()
  }

  bytes = encode(packed)
  index = rank_writer.encode(blocks.map(block => block.tile), table.names.size.ceil_div(8).pow(2))
  expect section_hex(bytes, :tile_index) == codec.hex(index)
  expect section_hex(bytes, :blocks) == codec.hex(records)
  expect section_hex(bytes, :codes) == codec.hex(bits.finish())
  expect section_hex(bytes, :special_fares)
    == codec.hex(fares.flat_map(fare => copy fare.le_bytes()[..]))
}

test "a small table's blocks are those of a plain search" (
  links: List<Link>,
  specials: List<Special>,
) {
  map = samples.tracks_of(links)
  expect_plain_blocks(samples.table_of(map, specials), map)
}

test "so are an invented railway's, with odd fares on either side of 16 bits" {
  set_time_limit(120s)
  seed = each(1, 2, 3)
  var (table, map) = samples.invented(50 * seed, seed)
  expect_plain_blocks(table, map)

  var rng = random.new(seed)
  for edit row in table.rows { row[rng.below(row.size)] = Yen(65_530 + rng.below(12)) }
  expect_plain_blocks(table, map)
}

test "more tracks between neighbors change nothing, unless they're shorter" (
  links: List<Link>,
  extras: List<(u8, samples.Length, Bool)>,
) {
  // The ladder reaches every station.
  map = samples.ladder() + samples.tracks_of(links)
  more = extras.map(((choice, excess, is_reversed)) => {
    track = map[Int(choice) % map.size]
    (from, to) = if is_reversed { (track.to, track.from) } else { (track.from, track.to) }
    Track { from, to, length: track.length + u32(excess) }
  })

  table = samples.table_of(map, [])
  expect encode(samples.packed(table, as_read(map + more, table.names)))
    == encode(samples.packed(table, as_read(map, table.names)))
  expect samples.plain_distances(table.names.size, as_read(more + map, table.names))
    == samples.plain_distances(table.names.size, map)
}

fn as_read(map: [Track], names: [Text]) -> List<Track> {
  tracks.parse(samples.map_text(map, names), names)
}
