// Writes an image, as FORMAT.md lays it out.
import crc
import cursor/low_bits
import ./bands { Tariff }
import ./fares { FareTable }
import ./labels { Railway, no_route }
import ./layout {
  JunctionWidth, Label, Section, checksum_size, code_width_bits, lowest_code_bits, magic, tile_side,
  trailer_size,
}
import ./rank
import ./specials { Block }
import ./tracks { Track }
import ./units { Yen }

pub fn encode(table: FareTable, map: [Track]) -> List<u8> {
  railway = Railway.new(table.names.size, map)
  tariff = bands.learn(table, railway)
  blocks = specials.find(table, railway, tariff)
  packed = pack_blocks(blocks)
  width = junction_width(railway)
  tiles_across = table.names.size.ceil_div(tile_side)

  assemble(width, section => match section {
    :labels => encode_labels(railway.labels)
    :tile_index => rank.encode(blocks.map(block => block.tile), tiles_across * tiles_across)
    :blocks => packed.records
    :codes => packed.codes
    :special_fares => packed.fares.flat_map(fare => copy fare.le_bytes()[..])
    :junction_distances => encode_junction_distances(railway, width)
    :band_index => rank.encode(tariff.bands.map(band => Size(band.start)), tariff.distance_count)
    :bands => encode_bands(tariff)
    :junction_stations => railway.junction_stations.flat_map(at => copy u16(at).le_bytes()[..])
    :names => table.names.flat_map(name => concat([name, "\n"]))
  })
}

pub fn assemble(junction_width: JunctionWidth, contents: fn(Section) -> List<u8>) -> List<u8> {
  sections = Section.all.map(section => contents(section))
  var bytes = copy magic.bytes
  bytes.put_le64(u64(junction_width))
  for section in sections { bytes.put_le64(u64(section.size)) }
  for section in sections { bytes.extend(section) }
  bytes.grow_by(trailer_size - checksum_size, 0)
  bytes.put_le32(crc.crc32(0, bytes))
  bytes
}

fn encode_labels(all: [Label]) -> List<u8> {
  var bytes = List<u8>()
  for label in all {
    bytes.put_le16(label.slot)
    bytes.put_le16(label.line)
    bytes.put_le16(label.first.junction)
    bytes.put_le16(label.second.junction)
    bytes.put_le32(label.first.distance)
    bytes.put_le32(label.second.distance)
  }

  bytes
}

fn encode_bands(tariff: Tariff) -> List<u8> {
  var bytes = List<u8>()
  for band in tariff.bands {
    bytes.put_le32(band.start)
    bytes.put_le32(band.fare)
  }

  bytes
}

// An entry of all ones means that there's no route, so every real distance has to be less.
fn junction_width(railway: Railway) -> JunctionWidth {
  (railway.longest_between_junctions + 1).bit_width()
}

// Distances are the same both ways, so only the triangle below the diagonal is kept.
fn encode_junction_distances(railway: Railway, width: JunctionWidth) -> List<u8> {
  var bits = low_bits.Writer.new()
  for junction, row in railway.junction_distances {
    for distance in row[..junction] {
      bits.put(if distance == no_route { (1 << width) - 1 } else { Int(distance) }, width)
    }
  }

  bits.finish()
}

data PackedBlocks { records: List<u8>, codes: List<u8>, fares: List<Yen> }

// A special fare's code is its position among all the different special fares, in order. The fares
// in one block are close, so the block keeps its lowest code, and a few bits above that for each.
fn pack_blocks(blocks: [Block]) -> PackedBlocks {
  var different = Set<Yen>()
  for block in blocks { different.extend(block.fares) }
  sorted_fares = different.keys().sorted()
  code_of = Map.of_pairs(List.filled_by(sorted_fares.size, code => (sorted_fares[code], code)))

  var records = List<u8>(), bits = low_bits.Writer.new()
  for block in blocks {
    codes = block.fares.map(fare => code_of.get(fare) else panic("every fare has a code"))
    lowest = codes.min() else panic("no block is empty")
    width = u64((codes.max() else panic("no block is empty")) - lowest).bit_width()
    offset = u64(bits.bytes().size)
    records.put_le64(block.mask)
    records.put_le64((((offset << code_width_bits) | u64(width)) << lowest_code_bits) | u64(lowest))
    for code in codes { bits.put(code - lowest, width) }
    bits.align()
  }

  PackedBlocks { records, codes: bits.finish(), fares: sorted_fares }
}
