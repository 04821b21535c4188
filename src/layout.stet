// What the builder and the gate agree on: the image's sections and records, as in FORMAT.md.
import ./rank { entry_span }
import ./units { Distance, Pair, Region, no_route }

pub const magic = "FAREIMG1"
pub const regional_magic = "FAREIMG2"  // For an image with regions, which older gates can't price.
pub const section_count = 10
pub const read_size = 16

// Zeros and then the checksum, so that a read from any section's last byte is inside the image.
pub const trailer_size = read_size
pub const checksum_size = 4

pub const label_size = 16
pub const block_size = 16
pub const band_size = 8
pub const special_fare_size = 4
pub const tile_side = 8

// A label's first distance has the station's region above it, and a band's start has its pair.
pub const distance_bits = 24

// The number of bits in an entry of the junction table.
pub type JunctionWidth = Int where 1 <= it <= 25

pub table Section    | title: Str {
  labels             | "station labels"
  tile_index         | "tile index"
  blocks             | "exception blocks"
  codes              | "exception codes"
  special_fares      | "special fares"
  junction_distances | "junction table"
  band_index         | "band index"
  bands              | "bands"
  junction_stations  | "junction list"
  names              | "station names"
}

pub data End { junction: u16, distance: Distance }

pub data Label {
  // The station's position when all are listed line by line, which keeps neighbors together.
  slot: u16,
  line: u16,
  region: Region = 0,

  // A junction is a line of its own, and is at both of its ends. On a line that has a dead end, the
  // second end repeats the first, which keeps terminals out of the junction table.
  first: End,
  second: End,
}

pub fn Label.has_junctions_below(self, count: Int) -> Bool {
  @first.junction < count and @second.junction < count
}

pub fn distance_along_line(a: Label, b: Label) -> Distance {
  max(a.first.distance, b.first.distance) - min(a.first.distance, b.first.distance)
}

// The fare table is cut into this many tiles each way.
pub inline fn tiles_across(station_count: Size) -> Size {
  (station_count + tile_side - 1) / tile_side
}

// A pair's share of the band index. Each pair of regions has the same number of whole entries.
pub type BandEntries = Int where 0 <= it <= no_route / entry_span

pub fn band_entries_for(distance_count: Size) -> BandEntries {
  require distance_count <= no_route

  distance_count.ceil_div(entry_span)
}

// Returns how many distances a share covers.
pub fn band_span(entries: BandEntries) -> Size { entry_span * entries }

// Returns the number in the band index that stands for a distance in a pair's bands.
pub fn band_key(entries: BandEntries, pair: Pair, distance: Size) -> Size {
  require distance < band_span(entries)

  entry_span * (pair * entries) + distance
}

const lowest_code_bits = 24
const code_width_bits = 5
const code_offset_bits = 64 - lowest_code_bits - code_width_bits

// A block's second word, from its lowest bits up. Each code is stored as its excess over the
// lowest.
pub data BlockCodes {
  lowest: u32 where it < 1 << lowest_code_bits,
  width: Int where 0 <= it < 1 << code_width_bits,
  offset: Int where 0 <= it < 1 << code_offset_bits,  // In bytes, from the start of their section.
}

pub fn BlockCodes.word(self) -> u64 {
  (((u64(@offset) << code_width_bits) | u64(@width)) << lowest_code_bits) | u64(@lowest)
}

pub inline fn BlockCodes.of_word(word: u64) -> BlockCodes {
  BlockCodes {
    lowest: u32(word % (1 << lowest_code_bits)),
    width: Int((word >> lowest_code_bits) % (1 << code_width_bits)),
    offset: Int(word >> (lowest_code_bits + code_width_bits)),
  }
}

// Returns where the code at a position in the block starts.
pub inline fn BlockCodes.first_bit(self, position: Size) -> Size {
  require position <= tile_side * tile_side

  8 * @offset + position * @width
}

test "a block's codes are read as they were written" (codes: BlockCodes) {
  expect BlockCodes.of_word(codes.word()) == codes
}
