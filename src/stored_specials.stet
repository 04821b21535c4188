// Reads all of an image's special fares from one station, and compares them with those expected.
import masks
import cpu/filters
import cpu/simd
import ./exceptions { Workspace }
import ./gate
import ./image { Damaged, Image }
import ./labels
import ./layout {
  Label, block_size, code_width_bits, lowest_code_bits, special_fare_size, tile_side,
}
import ./predictor { no_fare }
import ./rank

pub type StoredSpecials {
  image: read Image,
  fares_by_code: List<u32>,

  // A vector holds two tiles' stations, so a station that doesn't exist fills this to a spare tile.
  stations_by_slot: List<u16>,

  // The latest row's, in slot order.
  destinations: List<u16>,
  codes: List<u32>,

  expected: List<u32>,  // Indexed by destination, and all `no_fare` between rows.
}

// Returns none unless each slot has one station, and each code a fare.
pub fn StoredSpecials.new(image: Image, all: [Label]) -> StoredSpecials? {
  var stations_by_slot = try labels.stations_by_slot(all)
  stations_by_slot.grow_to(all.size.round_up(tile_side) + tile_side, u16(all.size))
  fares_by_code = List.filled_by(image.extent(:special_fares).size / special_fare_size, code => {
    u32(gate.fare_of_code(image, code, _ => {}))
  }) catch _ {
    return none
  }

  StoredSpecials {
    image,
    fares_by_code,
    destinations: List.filled(stations_by_slot.size, 0),
    codes: List.filled(stations_by_slot.size, 0),
    expected: List.filled(all.size + 1, no_fare),
    stations_by_slot,
  }
}

// Returns true only if the gate finds these special fares from the slot's station, and no others.
pub fn StoredSpecials.are(edit self, slot: u16, row: Workspace) -> Bool {
  count = read_row(@image, slot, @stations_by_slot, edit @destinations, edit @codes) catch _ {
    return false
  }

  fares = row.fares()
  if count != fares.size { return false }
  edit expected = @expected[..]
  for at, to in row.destinations() { expected[to] = fares[at] }
  if take_out(@destinations[..count], @codes[..count], @fares_by_code, edit expected) {
    return true
  }

  expected.fill(no_fare)
  false
}

// Puts `no_fare` in place of each of these fares, and returns true if they were all there.
fn take_out(destinations: [u16], codes: [u32], fares_by_code: [u32], edit expected: [u32]) -> Bool {
  require codes.size == destinations.size

  for at, to in destinations {
    if fares_by_code.get(codes[at]) != replace(edit expected[to], no_fare) { return false }
  }

  true
}

// Lists the special trips from the slot's station, and returns how many there are.
simd fn read_row(
  image: Image,
  slot: u16,
  stations_by_slot: [u16],
  edit destinations: [u16],
  edit codes: [u32],
) -> Size fails Damaged {
  tiles_across = stations_by_slot.size / tile_side - 1
  first_tile = Int(slot) / tile_side * tiles_across
  first_trip = Int(slot) % tile_side * tile_side
  var count: Size = 0
  for base in first_tile / 64 * 64..first_tile + tiles_across by 64 {
    entry = image.read(:tile_index, rank.entry_offset(base)) else fail :inconsistent
    var tiles =
      entry.load_le64(0) & bits_between(first_tile - base, first_tile + tiles_across - base)
    var block_at = rank.in_entry(entry, max(first_tile, base)).members_below * block_size
    while tiles != 0 {
      column = base + masks.first_set_bit(tiles) - first_tile
      tiles = masks.clear_first_set_bit(tiles)
      block = image.read(:blocks, block_at) else fail :inconsistent
      block_at += block_size

      trips = u8.wrap(block.load_le64(0) >> first_trip)
      position = rank.in_mask(block.load_le64(0), first_trip).members_below
      read_codes(image, block.load_le64(8), position, trips, edit codes[count..count + tile_side])

      neighbors = stations_by_slot[column * tile_side..][..2 * tile_side]
      var stations = [u16(0); 2 * tile_side]
      for k in 0..2 * tile_side { stations[k] = neighbors[k] }
      count = filters.append_selected_u16(stations, trips, edit destinations, count)
    }
  }

  count
}

// Returns a mask of the bits from `start` up to `end`, which may reach outside it.
inline fn bits_between(start: Int, end: Int) -> u64 {
  require start < 64, end > 0

  (~u64(0) <<% max(start, 0)) & (~u64(0) >> (64 - min(end, 64)))
}

// Reads a code for each of the trips, from a position in a block, given the block's second word.
inline fn read_codes(image: Image, word: u64, position: Size, trips: u8, edit codes: [u32])
    fails Damaged {
  require position <= 64, codes.size == tile_side

  lowest = u32(word % (1 << lowest_code_bits))
  width = Int((word >> lowest_code_bits) % (1 << code_width_bits))
  first_bit = 8 * Int(word >> (lowest_code_bits + code_width_bits)) + position * width

  // Eight codes of up to a byte each are all in one u64, wherever in its first byte they start.
  is_inside = first_bit / 8 + 8 <= image.extent(:codes).size
  if width <= 8 and is_inside and image.read(:codes, first_bit / 8) is some(record) {
    bits = record.load_le64(0) >> (first_bit % 8)
    spread = simd.deposit_bits(bits, ((u64(1) << width) - 1) * 0x0101_0101_0101_0101).le_bytes()
    for k in 0..tile_side { codes[k] = lowest + spread[k] }
  } else {
    for k in 0..trips.count_ones() {
      codes[k] = u32(gate.read_code(image, word, position + k, _ => {}))
    }
  }
}
