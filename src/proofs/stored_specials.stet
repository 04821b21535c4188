part of stored_specials

spec fn Found.has_room(self, image: Image, stations: [u16]) -> Bool {
  stations.size == (image.header.tiles_across() + 1) * tile_side
    and @destinations.size == stations.size
    and @codes.size == stations.size
}

// The slots below `end` to which there's a special fare.
spec fn special_slots(image: Image, from: u16, end: Int) -> [Int] {
  decreases end
  claim result.size <= max(end, 0)
  claim every to in result { 0 <= to < end }
  claim every to in 0..end {
    if format.special(image, from, to) is some(:code(_)) { result.has(to) }
  }

  if end <= 0 { return [] }
  special_slots(image, from, end - 1)
    + if format.special(image, from, end - 1) is some(:code(_)) { [end - 1] } else { [] }
}

// Its first `count` trips are the special ones to the slots below `end`, none of which is damaged.
spec fn Found.has_slots(
  self,
  image: Image,
  from: u16,
  stations: [u16],
  end: Int,
  count: Int,
) -> Bool {
  0 <= end <= stations.size
    and count <= @destinations.size
    and count <= @codes.size
    and count == special_slots(image, from, end).size
    and (every to in 0..end { format.special(image, from, to) is not none })
    and every at, to in special_slots(image, from, end) {
      @destinations[at] == stations[to]
        and format.special(image, from, to) is some(:code(code))
        and code == @codes[at]
    }
}

// The same for the first few tiles in a row.
spec fn Found.has_trips(
  self,
  image: Image,
  from: u16,
  stations: [u16],
  columns: Int,
  count: Int,
) -> Bool {
  opaque

  claim if result { 0 <= count <= tile_side * columns }

  @has_slots(image, from, stations, tile_side * columns, count)
}

proof fn found_or_not(found: Found, image: Image, from: u16, stations: [u16], count: Int, to: Int) {
  require found.has_room(image, stations),
    found.has_trips(image, from, stations, image.header.tiles_across(), count)
  require 0 <= to < image.header.station_count,
    every slot, station in stations { station != stations[to] or slot == to }
  claim match format.special(image, from, to) {
    some(:code(code)) => any at in 0..count {
      found.destinations[at] == stations[to] and found.codes[at] == code
    }
    some(:no_special) => every at in 0..count { found.destinations[at] != stations[to] }
    none => false
  }
}

// Tiles that aren't in the index add nothing.
proof fn skip_tiles(
  found: Found,
  image: Image,
  from: u16,
  stations: [u16],
  count: Int,
  entry: [u8],
  entry_number: Int,
  column: Int,
  start: Int,
  end: Int,
) {
  require 0 <= start <= end <= 64, column >= 0, tile_side * (column + end - start) <= stations.size
  require entry.size == 16, format.record(image, :tile_index, entry_number * 12) == entry
  require format.first_tile(image, from) + column == 64 * entry_number + start
  require every bit in start..end { not has_bit(entry.load_le64(0), bit) }
  require found.has_trips(image, from, stations, column, count)
  claim found.has_trips(image, from, stations, column + end - start, count)

  no_more_slots(image, from, tile_side * column, tile_side * (column + end - start))
}

proof fn no_more_slots(image: Image, from: u16, start: Int, end: Int) {
  require 0 <= start <= end,
    every to in start..end { format.special(image, from, to) is some(:no_special) }
  decreases end
  claim special_slots(image, from, end) == special_slots(image, from, start)

  if start < end { no_more_slots(image, from, start, end - 1) }
}

spec fn is_block(image: Image, from: u16, column: Int, block: [u8]) -> Bool {
  column >= 0
    and format.in_index(image, :tile_index, format.first_tile(image, from) + column)
      is some((true, number))
    and format.record(image, :blocks, 16 * number) == block
}

proof fn add_block(
  was: Found,
  now: Found,
  image: Image,
  from: u16,
  stations: [u16],
  column: Int,
  block: [u8],
  trips: u8,
  count: Int,
) {
  require block.size == 16,
    is_block(image, from, column, block),
    column < image.header.tiles_across()
  require was.has_room(image, stations),
    now.has_room(image, stations),
    was.has_trips(image, from, stations, column, count)
  require every k in 0..8 {
    has_bit(trips, k) == has_bit(block.load_le64(0), from % 8 * 8 + k)
  }

  require every at in 0..count {
    now.destinations[at] == was.destinations[at] and now.codes[at] == was.codes[at]
  }

  require every k in 0..8 {
    if has_bit(trips, k) {
      now.destinations[count + ones.count(trips, k)] == stations[8 * column + k]
    }
  }

  require every k in 0..ones.count(trips, 8) {
    format.code(image, block.load_le64(8), ones.count(block.load_le64(0), from % 8 * 8) + k)
      == Int(now.codes[count + k])
  }

  claim now.has_trips(image, from, stations, column + 1, count + ones.count(trips, 8))

  prove every k in 0..8 {
    now.has_trip(
      image,
      from,
      stations,
      8 * column + k,
      has_bit(trips, k),
      count + ones.count(trips, k),
    )
  } by {
    ones.count_of_part(block.load_le64(0), from % 8 * 8, trips, 8)
    ones.count_grows(trips, k + 1, 8)
  }

  add_trips(now, image, from, stations, 8 * column, trips, count, 8)
}

spec fn Found.has_trip(
  self,
  image: Image,
  from: u16,
  stations: [u16],
  to: Int,
  is_special: Bool,
  at: Int,
) -> Bool {
  0 <= to < stations.size
    and 0 <= at < @destinations.size
    and at < @codes.size
    and match format.special(image, from, to) {
      some(:code(code)) => is_special and @destinations[at] == stations[to] and @codes[at] == code
      some(:no_special) => not is_special
      none => false
    }
}

proof fn add_trips(
  found: Found,
  image: Image,
  from: u16,
  stations: [u16],
  first: Int,
  trips: u8,
  count: Int,
  size: Int,
) {
  require size >= 0, found.has_slots(image, from, stations, first, count)
  require every k in 0..size {
    found.has_trip(
      image,
      from,
      stations,
      first + k,
      has_bit(trips, k),
      count + ones.count(trips, k),
    )
  }

  decreases size
  claim found.has_slots(image, from, stations, first + size, count + ones.count(trips, size))

  if size > 0 {
    add_trips(found, image, from, stations, first, trips, count, size - 1)
  }
}

// The gate reads each code by itself, and finds the bits that are in the first code's record.
proof fn code_in_record(
  image: Image,
  word: u64,
  position: Int,
  width: Int,
  first_bit: Int,
  record: [u8],
  k: Int,
) {
  require position >= 0, 0 <= k < 8, 0 <= width <= 8, width == (word >> 24) % 32
  require first_bit == 8 * Int(word >> 29) + position * width
  require image.is_whole(), first_bit / 8 + 8 <= image.extent(:codes).size
  require record.size == 16, image.read(:codes, first_bit / 8) == record
  claim format.code(image, word, position + k)
    == Int(word % (1 << 24))
      + Int(ones.low_bits((record.load_le64(0) >> (first_bit % 8)) >> (k * width), width))

  if width > 0 { field_in_record(image, first_bit, record, k * width, width) }
}

proof fn field_in_record(image: Image, first_bit: Int, record: [u8], skipped: Int, width: Int) {
  require first_bit >= 0, skipped >= 0, 0 < width <= 8, first_bit % 8 + skipped + width <= 64
  require image.is_whole(), first_bit / 8 + 8 <= image.extent(:codes).size
  require record.size == 16, image.read(:codes, first_bit / 8) == record
  claim format.field(image, :codes, first_bit + skipped, width)
    == ones.low_bits((record.load_le64(0) >> (first_bit % 8)) >> skipped, width)

  bit = first_bit % 8 + skipped
  images.reads_overlap(image, :codes, first_bit / 8, bit / 8)
  if image.read(:codes, first_bit / 8 + bit / 8) is some(later) {
    same_field(record, later, bit, width)
    shifts_add(record.load_le64(0), first_bit % 8, skipped)
  }
}

proof fn shifts_add(word: u64, first: Int, second: Int) {
  require 0 <= first < 8, 0 <= second < 64, first + second < 64
  claim (word >> first) >> second == word >> (first + second) by bits
}

proof fn same_field(record: [u8], later: [u8], bit: Int, width: Int) {
  require record.size == 16, later.size == 16, 0 <= bit, 0 < width <= 8, bit + width <= 64
  require later[0] == record[bit / 8], later[1] == record[bit / 8 + 1]
  claim ones.low_bits(later.load_le64(0) >> (bit % 8), width)
    == ones.low_bits(record.load_le64(0) >> bit, width)

  vectors.byte_of_word(later, 0, 0)
  vectors.byte_of_word(later, 0, 1)
  vectors.byte_of_word(record, 0, bit / 8)
  same_bits(record.load_le64(0), later.load_le64(0), bit, width)
}

proof fn same_bits(word: u64, later: u64, bit: Int, width: Int) {
  require 0 <= bit < 64, 0 < width <= 8, bit + width <= 64
  require u8.wrap(later) == u8.wrap(word >> (8 * (bit / 8)))
  require bit >= 56 or u8.wrap(later >> 8) == u8.wrap(word >> (8 * (bit / 8 + 1)))
  claim ones.low_bits(later >> (bit % 8), width) == ones.low_bits(word >> bit, width) by bits
}
