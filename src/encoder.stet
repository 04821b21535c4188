// Writes an image, as FORMAT.md lays it out.
import crc
import cursor/low_bits
import ./bands { Tariff }
import ./labels { Railway, no_route }
import ./layout {
  JunctionWidth, Label, Section, checksum_size, code_width_bits, lowest_code_bits, magic, tile_side,
  trailer_size,
}
import ./packed { PackedTable }
import ./rank
import ./specials

pub fn encode(table: PackedTable) -> List<u8> {
  (railway, tariff) = (table.railway, table.tariff)
  blocks = pack_blocks(table)
  width = junction_width(railway)
  tiles_across = table.names.size.ceil_div(tile_side)

  assemble(width, section => match section {
    :labels => encode_labels(railway.labels)
    :tile_index => rank.encode(blocks.tiles, tiles_across * tiles_across)
    :blocks => blocks.records
    :codes => blocks.codes
    :special_fares => blocks.fares.flat_map(fare => copy fare.le_bytes()[..])
    :junction_distances => encode_junction_distances(railway, width)
    :band_index => rank.encode(tariff.bands.map(band => Size(band.start)), tariff.distance_count)
    :bands => encode_bands(tariff)
    :junction_stations => railway.junction_stations.flat_map(at => copy u16(at).le_bytes()[..])
    :names => table.names.flat_map(name => concat([name, "\n"]))
  })
}

pub fn assemble(junction_width: JunctionWidth, contents: fn(Section) -> List<u8>) -> List<u8> {
  sections = Section.all.map(section => contents(section))
  var bytes = copy magic.bytes
  bytes.put_le64(u64(junction_width))
  for section in sections { bytes.put_le64(u64(section.size)) }
  for section in sections { bytes.extend(section) }
  bytes.grow_by(trailer_size - checksum_size, 0)
  bytes.put_le32(crc.crc32(0, bytes))
  bytes
}

fn encode_labels(all: [Label]) -> List<u8> {
  var bytes = List<u8>()
  for label in all {
    bytes.put_le16(label.slot)
    bytes.put_le16(label.line)
    bytes.put_le16(label.first.junction)
    bytes.put_le16(label.second.junction)
    bytes.put_le32(label.first.distance)
    bytes.put_le32(label.second.distance)
  }

  bytes
}

fn encode_bands(tariff: Tariff) -> List<u8> {
  var bytes = List<u8>()
  for band in tariff.bands {
    bytes.put_le32(band.start)
    bytes.put_le32(band.fare)
  }

  bytes
}

// An entry of all ones means that there's no route, so every real distance has to be less.
fn junction_width(railway: Railway) -> JunctionWidth {
  (railway.longest_between_junctions + 1).bit_width()
}

// Distances are the same both ways, so only the triangle below the diagonal is kept.
fn encode_junction_distances(railway: Railway, width: JunctionWidth) -> List<u8> {
  var bits = low_bits.Writer.new()
  for junction, row in railway.junction_distances {
    for distance in row[..junction] {
      bits.put(if distance == no_route { (1 << width) - 1 } else { Int(distance) }, width)
    }
  }

  bits.finish()
}

data PackedBlocks { tiles: List<Size>, records: List<u8>, codes: List<u8>, fares: List<u32> }

// The fares in one block are close, so the block keeps its lowest code, and a few bits above that
// for each.
fn pack_blocks(table: PackedTable) -> PackedBlocks {
  numbering = Numbering.of(table)
  var tiles = List<Size>(), records = List<u8>(), bits = low_bits.Writer.new()
  specials.each_block(table, block => {
    lowest = numbering.code(block.fares.min() else panic("no block is empty"))
    highest = numbering.code(block.fares.max() else panic("no block is empty"))
    width = (highest - lowest).bit_width()
    offset = u64(bits.bytes().size)
    tiles.push(block.tile)
    records.put_le64(block.mask)
    records.put_le64((((offset << code_width_bits) | u64(width)) << lowest_code_bits) | u64(lowest))
    if width > 0 {
      for fare in block.fares { bits.put(numbering.code(fare) - lowest, width) }
      bits.align()
    }
  })

  PackedBlocks { tiles, records, codes: bits.finish(), fares: numbering.fares }
}

// Few fares are larger, so those go in a map.
const small_fare_limit = 1 << 16

// A special fare's code is its position among all the different special fares, in order.
data Numbering { fares: List<u32>, small_codes: List<u16>, large_codes: Map<u32, u32> }

fn Numbering.of(table: PackedTable) -> Numbering {
  var is_seen = List.filled(small_fare_limit, u8(0)), large = Set<u32>()
  for row in table.specials {
    row.each_fare(fare => {
      if fare < small_fare_limit { is_seen[fare] = 1 } else { _ = large.add(fare) }
    })
  }

  var numbering = Numbering { fares: [], small_codes: [], large_codes: Map() }
  var small = is_seen.find_or_end(1)
  while small < small_fare_limit {
    numbering.small_codes.grow_to(small + 1, u16(numbering.fares.size))
    numbering.fares.push(u32(small))
    small += 1 + is_seen[small + 1..].find_or_end(1)
  }

  for fare in large.keys().sorted() {
    numbering.large_codes[fare] = u32(numbering.fares.size)
    numbering.fares.push(fare)
  }

  numbering
}

inline fn Numbering.code(self, fare: u32) -> u32 {
  if @small_codes.get(fare) is some(code) { return code }
  @large_codes.get(fare) else panic("every special fare has a code")
}
