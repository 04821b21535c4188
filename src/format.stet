// What an image's bytes mean, as FORMAT.md says. It's only for claims: the gate, the row checks and
// the explanation are each proved to follow it.
//
// Where one of these returns none, the image is damaged.
import ./image { Image }
import ./layout { End, Label, Section, distance_along_line, read_size }
import ./ones
import ./units { Pair, max_distance, max_yen, no_route }

part proofs/format

pub spec fn fare(image: Image, from: Size, to: Size) -> u32? {
  opaque
  (origin, destination) = (try label(image, from), try label(image, to))
  match try special(image, origin.slot, destination.slot) {
    :code(code) => coded_fare(image, code)
    :no_special =>
      band_fare(image, pair(image, origin, destination), try distance(image, origin, destination))
  }
}

pub spec fn record(image: Image, section: Section, offset: Int) -> [u8]? {
  opaque

  claim if result is some(bytes) {
    bytes.size == read_size and 0 <= offset < image.extent(section).size
  }

  if 0 <= offset < image.extent(section).size { image.read(section, offset) } else { none }
}

pub spec fn label(image: Image, station: Int) -> Label? {
  opaque

  claim if result is some(found) { found.region < image.header.region_count() }

  bytes = try record(image, :labels, 16 * station)
  (region, to_first) = (bytes.load_le32(8) / (1 << 24), bytes.load_le32(8) % (1 << 24))
  if region >= image.header.region_count() or bytes.load_le32(12) > max_distance { return none }
  Label {
    slot: bytes.load_le16(0),
    line: bytes.load_le16(2),
    region: u8(region),
    first: End { junction: bytes.load_le16(4), distance: to_first },
    second: End { junction: bytes.load_le16(6), distance: bytes.load_le32(12) },
  }
}

// Whether a number is in an index, and how many members are below it.
pub spec fn in_index(image: Image, index: Section, number: Int) -> (Bool, Int)? {
  require number >= 0

  entry = try record(image, index, number / 64 * 12)
  mask = entry.load_le64(0)
  (has_bit(mask, number % 64), entry.load_le32(8) + ones.count(mask, number % 64))
}

pub spec type Special = no_special | code(Int)

// It takes the two stations' slots.
pub spec fn special(image: Image, from: Int, to: Int) -> Special? {
  opaque

  require from >= 0, to >= 0

  (has_block, number) = try in_index(image, :tile_index, first_tile(image, from) + to / 8)
  if not has_block { return :no_special }

  block = try record(image, :blocks, 16 * number)
  (mask, trip) = (block.load_le64(0), from % 8 * 8 + to % 8)
  if not has_bit(mask, trip) { return :no_special }
  :code(try code(image, block.load_le64(8), ones.count(mask, trip)))
}

pub spec fn first_tile(image: Image, slot: Int) -> Int {
  require slot >= 0
  claim result >= 0

  slot / 8 * ((image.header.station_count + 7) / 8)
}

// The code at a position in a block, given the block's second word.
pub spec fn code(image: Image, word: u64, position: Int) -> Int? {
  opaque

  require position >= 0

  (lowest, width, offset) = (Int(word % (1 << 24)), Int((word >> 24) % 32), Int(word >> 29))
  if width == 0 { return lowest }
  lowest + Int(try field(image, :codes, 8 * offset + position * width, width))
}

pub spec fn field(image: Image, section: Section, first_bit: Int, width: Int) -> u64? {
  opaque

  require first_bit >= 0, 0 <= width < 32
  claim if result is some(bits) { bits < 1 << width }

  bytes = try record(image, section, first_bit / 8)
  ones.low_bits(bytes.load_le64(0) >> (first_bit % 8), width)
}

pub spec fn coded_fare(image: Image, code: Int) -> u32? {
  opaque

  claim if result is some(fare) { fare <= max_yen }

  yen((try record(image, :special_fares, 4 * code)).load_le32(0))
}

// It's `no_route` if there's none.
pub spec fn distance(image: Image, from: Label, to: Label) -> Int? {
  opaque
  by_first = min(try way(image, from.first, to.first), try way(image, from.first, to.second))
  by_second = min(try way(image, from.second, to.first), try way(image, from.second, to.second))
  direct = if from.line == to.line { Int(distance_along_line(from, to)) } else { Int(no_route) }
  min(min(by_first, by_second), direct)
}

pub spec fn way(image: Image, from: End, to: End) -> Int? {
  Int(from.distance) + (try between(image, from.junction, to.junction)) + to.distance
}

pub spec fn between(image: Image, a: Int, b: Int) -> Int? {
  opaque

  require a >= 0, b >= 0
  claim if result is some(tenths) { 0 <= tenths < 1 << 25 or tenths == no_route }

  if a == b { return 0 }
  (high, low, width) = (max(a, b), min(a, b), image.header.junction_width)
  entry = try field(image, :junction_distances, (high * (high - 1) / 2 + low) * width, width)
  if entry == (1 << width) - 1 { Int(no_route) } else { Int(entry) }
}

pub spec fn pair(image: Image, from: Label, to: Label) -> Pair {
  Int(from.region) * image.header.region_count() + to.region
}

pub spec fn band_fare(image: Image, pair: Pair, distance: Int) -> u32? {
  opaque

  claim if result is some(fare) { fare <= max_yen and 0 <= distance < image.header.band_span() }

  if not (0 <= distance < image.header.band_span()) { return none }
  key = 64 * (pair * image.header.band_entries) + distance
  (is_start, earlier) = try in_index(image, :band_index, key)
  band = try record(image, :bands, 8 * (earlier + Int(is_start) - 1))
  if band.load_le32(0) / (1 << 24) != pair { return none }
  yen(band.load_le32(4))
}

spec fn yen(number: u32) -> u32? {
  if number <= max_yen { number } else { none }
}
