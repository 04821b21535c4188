// What a ticket gate runs: it prices one trip from an open image. FORMAT.md lists the steps.
//
// Nothing here trusts the image, so a number that points outside its section is a failure.

import ./format
import ./image { Damaged, Image }
import ./layout {
  BlockCodes, End, Label, Section, band_size, block_size, distance_bits, label_size,
  special_fare_size, tile_side,
}
import ./ones
import ./rank { Rank }
import ./units { Distance, Pair, Yen, no_route, pair_of }

pub const max_reads = 10

// What a lookup does, in order. Each read is followed by what was found there.
pub type Event =
  | read(section: Section, offset: Int)
  | label(station: Size, Label)
  | tile(has_block: Bool)
  | block(is_special: Bool)
  | code(Int)
  | special_fare(Yen)
  | along_line(Distance)
  | by_junctions(from: End, to: End, between: Size?)
  | band_number(pair: Pair, distance: Size, band: Int)  // It counts the earlier pairs' bands too.
  | band(start: Distance, next_start: Distance?, fare: Yen)

// Returns the fare between two stations, or none if the image doesn't have it.
pub fn fare(image: Image, from: Size, to: Size) -> Yen? {
  claim result == format.fare(image, from, to)
  claim Image.read.calls.size <= max_reads
  claim never panics
  claim never allocates
  claim terminates

  look_up(image, from, to, _ => {}) catch _ { return none }
}

// Returns the fare, and passes each event to `watch`.
pub fn look_up(image: Image, from: Size, to: Size, watch: fn(Event)) -> Yen fails Damaged {
  spec meant = format.fare(image, from, to)
  claim if succeeds { meant is some(value) and value == result } else { meant is none }
  claim Image.read.calls.size <= max_reads except [watch]

  // A special fare is the answer, and a band is used only once it's known that there's none.
  claim if succeeds {
    every special_fare returned found {
      if found is some(special) { result == special }
    }
  } except [watch]

  claim before band_fare(_, _, _, _) { special_fare returned none } except [watch]

  origin = read_label(image, from, watch)
  destination = read_label(image, to, watch)
  if special_fare(image, origin, destination, watch) is some(special) { return special }
  band_fare(image, origin, destination, watch)
}

// Returns what the band would charge if there were no special fare, or none if there's no route.
// This is for explanations, and a gate never asks it.
pub fn overridden_fare(image: Image, from: Size, to: Size) -> Yen? fails Damaged {
  origin = read_label(image, from, _ => {})
  destination = read_label(image, to, _ => {})
  if shortest_distance(image, origin, destination, _ => {}) is none { return none }
  band_fare(image, origin, destination, _ => {})
}

// Returns how many bands come before a pair's. A gate never asks this either.
pub fn bands_before(image: Image, pair: Pair) -> Size fails Damaged {
  if image.header.band_span() == 0 { fail :inconsistent }
  read_rank(image, :band_index, image.header.band_key(pair, 0), _ => {}).members_below
}

fn special_fare(image: Image, from: Label, to: Label, watch: fn(Event)) -> Yen? fails Damaged {
  claim match format.special(image, from.slot, to.slot) {
    none => fails
    some(:no_special) => succeeds and result is none
    some(:code(code)) => match format.coded_fare(image, code) {
      some(special) => succeeds and result == special
      none => fails
    }
  }

  tile = Int(from.slot) / tile_side * image.header.tiles_across() + Int(to.slot) / tile_side
  in_index = read_rank(image, :tile_index, tile, watch)
  watch(:tile(in_index.is_member))
  if not in_index.is_member { return none }

  block = fetch(image, :blocks, in_index.members_below * block_size, watch)
  trip = Int(from.slot) % tile_side * tile_side + Int(to.slot) % tile_side
  in_block = rank.in_mask(block.load_le64(0), trip)
  watch(:block(in_block.is_member))
  if not in_block.is_member { return none }

  fare_of_code(image, read_code(image, block.load_le64(8), in_block.members_below, watch), watch)
}

pub fn fare_of_code(image: Image, code: Size, watch: fn(Event)) -> Yen fails Damaged {
  spec meant = format.coded_fare(image, code)
  claim if succeeds { meant is some(value) and value == result } else { meant is none }

  record = fetch(image, :special_fares, code * special_fare_size, watch)
  special = Yen.of(record.load_le32(0)) else fail :inconsistent
  watch(:special_fare(special))
  special
}

// Returns the code at a position in a block, given the block's second word.
pub fn read_code(image: Image, word: u64, position: Size, watch: fn(Event)) -> Size fails Damaged {
  require position <= 64
  claim if succeeds { result < 1 << 32 }
  spec meant = format.code(image, word, position)
  claim if succeeds { meant is some(value) and value == result } else { meant is none }

  stored = BlockCodes.of_word(word)
  if stored.width == 0 { return stored.lowest }

  excess = read_bits(image, :codes, stored.first_bit(position), stored.width, watch)
  code = Int(stored.lowest) + Int(excess)
  watch(:code(code))
  code
}

fn band_fare(image: Image, from: Label, to: Label, watch: fn(Event)) -> Yen fails Damaged {
  spec meant = format.band_fare(
    image,
    format.pair(image, from, to),
    format.distance(image, from, to) else no_route,
  )
  claim if succeeds { meant is some(value) and value == result } else { meant is none }

  // A trip with no route always has a special fare.
  distance = shortest_distance(image, from, to, watch) else fail :inconsistent
  pair = pair_of(from.region, to.region, image.header.region_count())
  fare_at_distance(image, pair, distance, watch)
}

pub fn fare_at_distance(image: Image, pair: Pair, distance: Size, watch: fn(Event)) -> Yen
    fails Damaged {
  spec meant = format.band_fare(image, pair, distance)
  claim if succeeds { meant == u32(result) } else { meant is none }

  if distance >= image.header.band_span() { fail :inconsistent }
  in_index = read_rank(image, :band_index, image.header.band_key(pair, distance), watch)
  band = in_index.members_below + Int(in_index.is_member) - 1
  watch(:band_number(pair, distance, band))

  // Below a pair's first band, the index leads to the last of an earlier pair.
  stored = read_band(image, band, watch)
  if stored.pair != pair { fail :inconsistent }

  watch(:band(stored.start, stored.next_start, stored.fare))
  stored.fare
}

// Its read holds the next band too, whose start is given if that's of the same pair.
pub data StoredBand { pair: Pair, start: Distance, next_start: Distance?, fare: Yen }

pub inline fn read_band(image: Image, number: Int, watch: fn(Event)) -> StoredBand fails Damaged {
  record = fetch(image, :bands, number * band_size, watch)
  (pair, start) = split_distance(record.load_le32(0))
  fare = Yen.of(record.load_le32(4)) else fail :inconsistent
  (next_pair, next_start) = split_distance(record.load_le32(band_size))
  has_next = (number + 1) * band_size < image.extent(:bands).size and next_pair == pair
  StoredBand { pair, start, next_start: if has_next { next_start } else { none }, fare }
}

// Returns the region or the pair in a word's high byte, and the distance below it.
inline fn split_distance(word: u32) -> (u8, Distance) {
  (u8(word / (1 << distance_bits)), word % (1 << distance_bits))
}

fn shortest_distance(image: Image, from: Label, to: Label, watch: fn(Event)) -> Size?
    fails Damaged {
  spec meant = format.distance(image, from, to)
  claim if succeeds {
    meant == (result else no_route) and (result else 0) < no_route
  } else {
    meant is none
  }

  (exit, other_exit) = ways_out(from)
  var best = distance_from_end(image, exit, to, watch)
  if other_exit is some(end) {
    best = shorter(best, distance_from_end(image, end, to, watch))
  }

  if from.line != to.line { return best }

  direct = layout.distance_along_line(from, to)
  watch(:along_line(direct))
  shorter(best, Size(direct))
}

fn distance_from_end(image: Image, exit: End, to: Label, watch: fn(Event)) -> Size? fails Damaged {
  claim if format.way(image, exit, to.first) is some(first)
      and format.way(image, exit, to.second) is some(second) {
    succeeds
      and (result else no_route) == min(min(first, second), no_route)
      and (result else 0) < no_route
  } else {
    fails
  }

  (entry, other_entry) = ways_out(to)
  best = distance_by_junctions(image, exit, entry, watch)
  end = other_entry else return best
  shorter(best, distance_by_junctions(image, exit, end, watch))
}

fn distance_by_junctions(image: Image, from: End, to: End, watch: fn(Event)) -> Size?
    fails Damaged {
  claim if format.way(image, from, to) is some(way) {
    succeeds and (result else no_route) == min(way, no_route) and (result else 0) < no_route
  } else {
    fails
  }

  between = junction_distance(image, from.junction, to.junction, watch)
  watch(:by_junctions(from, to, between.map(distance => Size(distance))))
  Int(from.distance) + Int(try between) + Int(to.distance)
}

// Returns none if there's no route between the two junctions.
pub inline fn junction_distance(image: Image, a: u16, b: u16, watch: fn(Event)) -> u32?
    fails Damaged {
  spec meant = format.between(image, a, b)
  claim if succeeds {
    meant == Int(result else no_route) and (result else 0) < 1 << 25
  } else {
    meant is none
  }

  if a == b { return 0 }

  (high, low) = (Int(max(a, b)), Int(min(a, b)))
  width = image.header.junction_width
  entry = read_bits(image, :junction_distances, (high * (high - 1) / 2 + low) * width, width, watch)
  if Int(entry) == (1 << width) - 1 { none } else { entry }
}

// If both ends of a line are at one junction, only the nearer is worth a read.
fn ways_out(label: Label) -> (End, End?) {
  if label.first.junction != label.second.junction { return (label.first, label.second) }
  (if label.first.distance <= label.second.distance { label.first } else { label.second }, none)
}

fn shorter(a: Size?, b: Size?) -> Size? {
  if a is some(x) and b is some(y) { min(x, y) } else { a else b }
}

pub fn read_label(image: Image, station: Size, watch: fn(Event)) -> Label fails Damaged {
  spec meant = format.label(image, station)
  claim if succeeds { meant is some(value) and value == result } else { meant is none }

  record = fetch(image, :labels, station * label_size, watch)
  (region, to_first) = split_distance(record.load_le32(8))
  if region >= image.header.region_count() { fail :inconsistent }
  to_second = Distance.of(record.load_le32(12)) else fail :inconsistent
  label = Label {
    slot: record.load_le16(0),
    line: record.load_le16(2),
    region,
    first: End { junction: record.load_le16(4), distance: to_first },
    second: End { junction: record.load_le16(6), distance: to_second },
  }

  watch(:label(station, label))
  label
}

fn read_rank(image: Image, index: Section, number: Size, watch: fn(Event)) -> Rank fails Damaged {
  spec meant = format.in_index(image, index, number)
  claim if succeeds { meant == (result.is_member, result.members_below) } else { meant is none }

  rank.in_entry(fetch(image, index, rank.entry_offset(number), watch), number)
}

inline fn read_bits(
  image: Image,
  section: Section,
  first_bit: Size,
  width: Int,
  watch: fn(Event),
) -> u32 fails Damaged {
  require 0 <= width < 32
  spec meant = format.field(image, section, first_bit, width)
  claim if succeeds { meant is some(value) and value == result } else { meant is none }

  word = fetch(image, section, first_bit / 8, watch).load_le64(0)
  u32(ones.low_bits(word >> (first_bit % 8), width))
}

pub inline fn fetch(image: Image, section: Section, offset: Int, watch: fn(Event)) -> [u8]
    fails Damaged {
  spec meant = format.record(image, section, offset)
  claim if succeeds { meant is some(value) and value == result } else { meant is none }

  watch(:read(section, offset))
  image.read(section, offset) else fail :inconsistent
}
