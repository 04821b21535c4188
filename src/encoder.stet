// Writes an image, as FORMAT.md lays it out.
import crc
import cursor/low_bits
import ./bands { Tariff }
import ./image { NamedRegions }
import ./labels { Railway }
import ./layout {
  BlockCodes, JunctionWidth, Label, Section, checksum_size, distance_bits, magic, regional_magic,
  section_count, trailer_size,
}
import ./packed { PackedTable }
import ./rank_writer
import ./specials
import ./units { no_route }

// The image is written where it stays, since a second copy would be much of a build's memory.
pub fn encode(table: PackedTable) -> List<u8> {
  railway = table.railway
  numbering = Numbering.of(table)
  width = junction_width(railway)
  var codes = List<u8>(), index_at = 0

  assemble(width, railway.region_names.size, (section, edit bytes) => match section {
    :labels => write_labels(railway.labels, edit bytes)
    :tile_index => {
      index_at = bytes.size
      bytes.grow_by(rank_writer.size_for(layout.tiles_across(table.names.size).pow(2)), 0)
    }
    :blocks => codes = write_blocks(table, numbering, index_at, edit bytes)
    :codes => bytes.append(replace(edit codes, []))
    :special_fares => for fare in numbering.fares { bytes.put_le32(fare) }
    :junction_distances => bytes.append(encode_junction_distances(railway, width))
    :band_index => write_band_index(table.tariffs, edit bytes)
    :bands => write_bands(table.tariffs, edit bytes)
    :junction_stations => for station in railway.junction_stations { bytes.put_le16(u16(station)) }
    :names => {
      write_names(table.names, edit bytes)
      write_names(railway.region_names, edit bytes)
    }
  })
}

// `write` adds a section to the end of the bytes.
pub fn assemble(
  junction_width: JunctionWidth,
  named_regions: NamedRegions,
  write: fn(Section, edit List<u8>),
) -> List<u8> {
  var bytes = List<u8>()
  bytes.extend(if named_regions > 0 { regional_magic } else { magic })
  bytes.put_le32(u32(junction_width))
  bytes.put_le32(u32(named_regions))
  sizes_at = bytes.size
  bytes.grow_by(8 * section_count, 0)
  for index, section in Section.all {
    start = bytes.size
    write(section, edit bytes)
    bytes.store_le64(sizes_at + 8 * index, u64(bytes.size - start))
  }

  bytes.grow_by(trailer_size - checksum_size, 0)
  bytes.put_le32(crc.crc32(0, bytes))
  bytes
}

fn write_labels(all: [Label], edit bytes: List<u8>) {
  for label in all {
    bytes.put_le16(label.slot)
    bytes.put_le16(label.line)
    bytes.put_le16(label.first.junction)
    bytes.put_le16(label.second.junction)
    bytes.put_le32((u32(label.region) << distance_bits) | label.first.distance)
    bytes.put_le32(label.second.distance)
  }
}

fn write_names(names: [Text], edit bytes: List<u8>) {
  for name in names {
    bytes.extend(name)
    bytes.push('\n')
  }
}

// It's one index, in which each pair has the same number of entries.
fn write_band_index(tariffs: [Tariff], edit bytes: List<u8>) {
  (start, entries) = (bytes.size, tariffs[0].band_entries())
  bytes.grow_by(rank_writer.size_for(tariffs.size * layout.band_span(entries)), 0)
  for pair, tariff in tariffs {
    for band in tariff.bands {
      rank_writer.add_member(edit bytes[start..], layout.band_key(entries, pair, band.start))
    }
  }

  rank_writer.count_members(edit bytes[start..])
}

fn write_bands(tariffs: [Tariff], edit bytes: List<u8>) {
  for pair, tariff in tariffs {
    for band in tariff.bands {
      bytes.put_le32((u32(pair) << distance_bits) | band.start)
      bytes.put_le32(band.fare)
    }
  }
}

// An entry of all ones means that there's no route, so every real distance has to be less.
fn junction_width(railway: Railway) -> JunctionWidth {
  (railway.longest_between_junctions + 1).bit_width()
}

// Distances are the same both ways, so only the triangle below the diagonal is kept.
fn encode_junction_distances(railway: Railway, width: JunctionWidth) -> List<u8> {
  var bits = low_bits.Writer.new()
  for junction, row in railway.junction_distances {
    for distance in row[..junction] {
      bits.put(if distance == no_route { (1 << width) - 1 } else { Int(distance) }, width)
    }
  }

  bits.finish()
}

// Adds the blocks, fills in the blank tile index that the bytes end with, and returns the codes.
//
// The fares in one block are close, so the block keeps its lowest code, and a few bits above that
// for each.
fn write_blocks(
  table: PackedTable,
  numbering: Numbering,
  index_at: Int,
  edit bytes: List<u8>,
) -> List<u8> {
  index_end = bytes.size
  var bits = low_bits.Writer.new()
  specials.each_block(table, block => {
    lowest = numbering.code(block.fares.min() else panic("no block is empty"))
    highest = numbering.code(block.fares.max() else panic("no block is empty"))
    width = (highest - lowest).bit_width()
    rank_writer.add_member(edit bytes[index_at..index_end], block.tile)
    bytes.put_le64(block.mask)
    bytes.put_le64(BlockCodes { lowest, width, offset: bits.bytes().size }.word())
    if width > 0 {
      for fare in block.fares { bits.put(numbering.code(fare) - lowest, width) }
      bits.align()
    }
  })

  rank_writer.count_members(edit bytes[index_at..index_end])
  bits.finish()
}

// Few fares are larger, so those go in a map.
const small_fare_limit = 1 << 16

// A special fare's code is its position among all the different special fares, in order.
data Numbering { fares: List<u32>, small_codes: List<u16>, large_codes: Map<u32, u32> }

fn Numbering.of(table: PackedTable) -> Numbering {
  var is_seen = List.filled(small_fare_limit, u8(0)), large = Set<u32>()
  for row in table.specials {
    row.each_fare(fare => {
      if fare < small_fare_limit { is_seen[fare] = 1 } else { _ = large.add(fare) }
    })
  }

  var numbering = Numbering { fares: [], small_codes: [], large_codes: Map() }
  var small = is_seen.find_or_end(1)
  while small < small_fare_limit {
    numbering.small_codes.grow_to(small + 1, u16(numbering.fares.size))
    numbering.fares.push(u32(small))
    small += 1 + is_seen[small + 1..].find_or_end(1)
  }

  for fare in large.keys().sorted() {
    numbering.large_codes[fare] = u32(numbering.fares.size)
    numbering.fares.push(fare)
  }

  numbering
}

inline fn Numbering.code(self, fare: u32) -> u32 {
  if @small_codes.get(fare) is some(code) { return code }
  @large_codes.get(fare) else panic("every special fare has a code")
}
