// Reads all of an image's special fares from one station, and compares them with those expected.
import masks
import cpu/simd
import ./exceptions { Workspace }
import ./format
import ./gate
import ./image as images { Damaged, Image }
import ./labels { Railway }
import ./layout { BlockCodes, block_size, special_fare_size, tile_side }
import ./ones
import ./predictor { no_fare }
import ./rank { entry_span }
import ./units { max_yen }
import ./vectors

part proofs/stored_specials

pub type StoredSpecials {
  pub readonly image: read Image,
  pub readonly railway: Frozen<Railway>,
  fares_by_code: List<u32>,

  // A vector holds two tiles' stations, so a station that doesn't exist fills this to a spare tile.
  stations_by_slot: List<u16>,
  found: Found,
  expected: List<u32>,  // Indexed by destination, and all `no_fare` between rows.
}
  claim @image.header.station_count == @railway.labels.size
  claim every code, fare in @fares_by_code { format.coded_fare(@image, code) == fare }
  claim @found.has_room(@image, @stations_by_slot)
  claim every station, label in @railway.labels {
    label.slot < @railway.labels.size and @stations_by_slot[label.slot] == station
  }
  claim every slot, station in @stations_by_slot {
    station == @railway.labels.size
      or (station < @railway.labels.size and @railway.labels[station].slot == slot)
  }
  claim @expected.size == @railway.labels.size + 1 and every fare in @expected { fare == no_fare }

// The special trips that have been found in a row, in slot order.
data Found { destinations: List<u16>, codes: List<u32> }

// Returns none unless each slot has one station, and each code a fare.
pub fn StoredSpecials.new(image: Image, take railway: Frozen<Railway>) -> StoredSpecials? {
  require image.header.station_count == railway.labels.size
  claim if result is some(specials) { specials.image == image and specials.railway == railway }
  claim never panics

  count = railway.labels.size
  var stations_by_slot = try labels.stations_by_slot(railway.labels)
  room = (image.header.tiles_across() + 1) * tile_side
  stations_by_slot.grow_to(room, u16(count))

  var fares_by_code = List<u32>()
  code_count = image.extent(:special_fares).size / special_fare_size
  if code_count > max_yen + 1 { return none }
  for code in 0..code_count {
    fares_by_code.push(gate.fare_of_code(image, code, _ => {}) catch _ { return none })
  }

  StoredSpecials {
    image,
    railway,
    fares_by_code,
    found: Found { destinations: List.filled(room, 0), codes: List.filled(room, 0) },
    expected: List.filled(count + 1, no_fare),
    stations_by_slot,
  }
}

// Returns true only if the gate finds the row's exceptions from the station, and no other special
// fares.
pub fn StoredSpecials.are(
  edit self,
  from: Size,
  row: Workspace,
  supplied: ProofOnly<List<u32>>,
  predicted: ProofOnly<List<u32>>,
) -> Bool {
  require from < @railway.labels.size
  proved require supplied.size == @railway.labels.size and row.holds(supplied, predicted)
  proved require every fare in supplied { fare <= max_yen }
  claim @image == old @image and @railway == old @railway
  claim if result {
    every to, label in @railway.labels {
      is_stored(@image, @railway.labels[from].slot, label.slot, supplied[to], predicted[to])
    }
  }

  claim never panics

  slot = @railway.labels[from].slot
  count = @found.read_row(@image, slot, @stations_by_slot) catch _ { return false }
  if count != row.fares().size { return false }

  put_in(row, edit @expected, supplied, predicted)
  if not take_out(
    @found.destinations[..count],
    @found.codes[..count],
    @fares_by_code,
    edit @expected,
  ) {
    @expected.fill(no_fare)
    return false
  }

  // As many were taken out as were put in, so none is left.
  proof count_range(@expected, fare => fare != no_fare)
  prove every to, label in @railway.labels {
    is_stored(@image, slot, label.slot, supplied[to], predicted[to])
  } by {
    found_or_not(@found, @image, slot, @stations_by_slot, count, label.slot)
  }

  true
}

// Between these slots, the image has the supplied fare as a special one, or needs and has none.
pub spec fn is_stored(image: Image, from: u16, to: u16, supplied: u32, predicted: u32) -> Bool {
  match format.special(image, from, to) {
    some(:code(code)) => format.coded_fare(image, code) == supplied
    some(:no_special) => supplied == predicted
    none => false
  }
}

fn put_in(
  row: Workspace,
  edit expected: [u32],
  supplied: ProofOnly<List<u32>>,
  predicted: ProofOnly<List<u32>>,
) {
  proved require supplied.size <= expected.size and row.holds(supplied, predicted)
  proved require every fare in expected { fare == no_fare }
  claim fare_count(expected) <= row.fares().size
  claim every to, fare in supplied {
    expected[to] == if fare == predicted[to] { no_fare } else { fare }
  }

  (destinations, fares) = (row.destinations(), row.fares())
  for at, to in destinations {
    invariant every done in 0..at { expected[destinations[done]] == supplied[destinations[done]] }
    invariant every station, fare in supplied {
      fare != predicted[station] or expected[station] == no_fare
    }

    expected[to] = fares[at]
  }
}

spec fn fare_count(expected: [u32]) -> Int { expected.count(fare => fare != no_fare) }

// Puts `no_fare` in place of each of these fares, and returns true if they were all there.
fn take_out(destinations: [u16], codes: [u32], fares_by_code: [u32], edit expected: [u32]) -> Bool {
  require codes.size == destinations.size
  proved require every to in destinations { to < expected.size }
  proved require every fare in fares_by_code { fare != no_fare }
  claim if result {
    fare_count(expected) == fare_count(old expected) - destinations.size
  }

  claim if result {
    every at, to in destinations { fares_by_code.get(codes[at]) == (old expected)[to] }
  }

  claim every station, fare in expected {
    fare == (old expected)[station] or any to in destinations { to == station }
  }

  for at, to in destinations {
    invariant every done in 0..at {
      fares_by_code.get(codes[done]) == (old expected)[destinations[done]]
    }

    invariant every station, fare in expected {
      fare == (old expected)[station]
        or (fare == no_fare and any taken in destinations { taken == station })
    }

    if fares_by_code.get(codes[at]) != replace(edit expected[to], no_fare) { return false }
  }

  true
}

// Lists the special trips from the slot's station, and returns how many there are.
simd fn Found.read_row(edit self, image: Image, slot: u16, stations: [u16]) -> Size fails Damaged {
  proved require @has_room(image, stations)
  claim @has_room(image, stations)
  claim if succeeds {
    @has_trips(image, slot, stations, image.header.tiles_across(), result)
  }

  first_tile = Int(slot) / tile_side * image.header.tiles_across()
  var count: Size = 0, column: Size = 0
  while column < image.header.tiles_across() {
    // Each pass takes the tiles that are in one entry of the index.
    tile = first_tile + column
    size = min(entry_span - tile % entry_span, image.header.tiles_across() - column)
    count = @read_tiles(image, slot, stations, column, tile, size, count)
    column += size
  }

  count
}

inline fn Found.read_tiles(
  edit self,
  image: Image,
  slot: u16,
  stations: [u16],
  first_column: Size,
  tile: Size,
  size: Size,
  earlier: Size,
) -> Size fails Damaged {
  require size > 0, tile % 64 + size <= 64
  proved require tile == format.first_tile(image, slot) + first_column
    and first_column + size <= image.header.tiles_across()
  proved require @has_room(image, stations)
    and @has_trips(image, slot, stations, first_column, earlier)
  claim @has_room(image, stations)
  claim if succeeds {
    @has_trips(image, slot, stations, first_column + size, result)
  }

  entry = gate.fetch(image, :tile_index, rank.entry_offset(tile), _ => {})
  (members, start) = (entry.load_le64(0), tile % entry_span)
  var tiles = bits_between(members, start, start + size), count = earlier
  var number = rank.in_entry(entry, tile).members_below
  spec var next = start
  while tiles != 0 {
    invariant start <= next <= start + size and @has_room(image, stations)
    invariant every k in 0..64 {
      has_bit(tiles, k) == (next <= k < start + size and has_bit(members, k))
    }

    invariant number == entry.load_le32(8) + ones.count(members, next)
    invariant @has_trips(image, slot, stations, first_column + next - start, count)

    bit = masks.first_set_bit(tiles)
    tiles = masks.clear_first_set_bit(tiles)
    column = first_column + bit - start
    proof ones.count_grows(members, next, bit)
    proof skip_tiles(
      self,
      image,
      slot,
      stations,
      count,
      entry,
      tile / 64,
      first_column + next - start,
      next,
      bit,
    )
    prove format.in_index(image, :tile_index, format.first_tile(image, slot) + column)
      == (true, number)

    block = gate.fetch(image, :blocks, number * block_size, _ => {})
    count = @read_block(image, slot, stations, column, block, count)
    number += 1
    spec next = bit + 1
  }

  proof skip_tiles(
    self,
    image,
    slot,
    stations,
    count,
    entry,
    tile / 64,
    first_column + next - start,
    next,
    start + size,
  )
  count
}

inline fn Found.read_block(
  edit self,
  image: Image,
  slot: u16,
  stations: [u16],
  column: Size,
  block: [u8],
  count: Size,
) -> Size fails Damaged {
  require block.size == block_size
  proved require column < image.header.tiles_across() and is_block(image, slot, column, block)
  proved require @has_room(image, stations) and @has_trips(image, slot, stations, column, count)
  claim @has_room(image, stations)
  claim if succeeds { @has_trips(image, slot, stations, column + 1, result) }

  first_trip = Int(slot) % tile_side * tile_side
  trips = byte_at(block.load_le64(0), first_trip)
  position = rank.in_mask(block.load_le64(0), first_trip).members_below
  read_codes(image, block.load_le64(8), position, trips, edit @codes[count..count + tile_side])

  neighbors = stations[column * tile_side..][..2 * tile_side]
  var lanes = [u16(0); 2 * tile_side]
  for k in 0..2 * tile_side { lanes[k] = neighbors[k] }
  end = ones.append_u16(lanes, trips, edit @destinations, count)
  proof add_block(old self, self, image, slot, stations, column, block, trips, count)
  end
}

inline fn byte_at(mask: u64, start: Int) -> u8 {
  require 0 <= start <= 56
  claim every k in 0..8 { has_bit(result, k) == has_bit(mask, start + k) }

  u8.wrap(mask >> start)
}

inline fn bits_between(mask: u64, start: Int, end: Int) -> u64 {
  require 0 <= start < end <= 64
  claim every k in 0..64 {
    has_bit(result, k) == (start <= k < end and has_bit(mask, k))
  }

  mask & (~u64(0) <<% start) & (~u64(0) >> (64 - end))
}

// Reads a code for each of the trips, from a position in a block, given the block's second word.
inline fn read_codes(image: Image, word: u64, position: Size, trips: u8, edit codes: [u32])
    fails Damaged {
  require position <= 64, codes.size == tile_side
  proved require position + tile_side <= 64
  claim if succeeds {
    every k in 0..ones.count(trips, 8) { format.code(image, word, position + k) == Int(codes[k]) }
  }

  stored = BlockCodes.of_word(word)
  (lowest, width, first_bit) = (stored.lowest, stored.width, stored.first_bit(position))

  // Eight codes of up to a byte each are all in one u64, wherever in its first byte they start.
  is_inside = image.is_whole() and first_bit / 8 + 8 <= image.extent(:codes).size
  if width <= 8 and is_inside and image.read(:codes, first_bit / 8) is some(record) {
    spread = spread_fields(record.load_le64(0) >> (first_bit % 8), width)
    for k in 0..tile_side { codes[k] = lowest + spread[k] }
    prove every k in 0..tile_side { format.code(image, word, position + k) == Int(codes[k]) } by {
      code_in_record(image, word, position, width, first_bit, record, k)
    }
  } else {
    for k in 0..ones.low_bits(trips, 8).count_ones() {
      codes[k] = u32(gate.read_code(image, word, position + k, _ => {}))
    }
  }
}

inline fn spread_fields(bits: u64, width: Int) -> [u8; 8] {
  require 0 <= width <= 8
  claim every k in 0..8 { result[k] == ones.low_bits(bits >> (k * width), width) }

  simd.deposit_bits(bits, ((u64(1) << width) - 1) * 0x0101_0101_0101_0101).le_bytes()
}
