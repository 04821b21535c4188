// The image's container: a header, the sections and a checksum. FORMAT.md describes it.
//
// An open image's bytes are private to this module, so `read` is a lookup's only way to reach them.
must not panic

import crc
import ./units { max_stations }

pub const read_size = 16
pub const label_size = 16

const magic = "FAREIMG1"
const section_count = 10
const sizes_at = 16
const header_size = sizes_at + 8 * section_count

// Zeros and then the checksum, so that a read from any section's last byte is inside the image.
const trailer_size = read_size
const checksum_size = 4

pub table Section    | title: Str {
  labels             | "station labels"
  tile_index         | "tile index"
  blocks             | "exception blocks"
  codes              | "exception codes"
  special_fares      | "special fares"
  junction_distances | "junction table"
  band_index         | "band index"
  bands              | "bands"
  junction_stations  | "junction list"
  names              | "station names"
}

pub table Damaged | message: Str {
  not_an_image    | "it isn't a fare image"
  bad_checksum    | "the image is damaged: its checksum is wrong"
  inconsistent    | "the image is damaged: its parts don't agree"
}

// The number of bits in an entry of the junction table.
pub type JunctionWidth = Int where 1 <= it <= 25

pub data Extent { start: Size, size: Size }

pub type Image {
  bytes: [u8],
  pub readonly extents: [Extent; section_count],
  pub readonly junction_width: JunctionWidth,

  // These are for people. A gate knows stations only by their numbers.
  pub readonly names: List<Str>,
  pub readonly junction_names: List<Str>,
}

pub fn assemble(junction_width: JunctionWidth, contents: fn(Section) -> List<u8>) -> List<u8> {
  sections = Section.all.map(section => contents(section))
  var bytes = copy magic.bytes
  bytes.put_le64(u64(junction_width))
  for section in sections { bytes.put_le64(u64(section.size)) }
  for section in sections { bytes.extend(section) }
  bytes.grow_by(trailer_size - checksum_size, 0)
  bytes.put_le32(crc.crc32(0, bytes))
  bytes
}

pub fn open(bytes: [u8]) -> Image fails Damaged {
  claim if succeeds { has_right_checksum(bytes) }

  if not bytes.starts_with(magic) { fail :not_an_image }
  if not has_right_checksum(bytes) { fail :bad_checksum }
  parse(bytes) else fail :inconsistent
}

// Fetches 16 bytes, starting inside the section. This is what counts as one read.
pub inline fn Image.read(self, section: Section, offset: Int) -> [u8]? {
  claim if result is some(record) { record.size == read_size }

  extent = @extent(section)
  if offset < 0 or offset >= extent.size { return none }
  @bytes.slice(extent.start + offset, extent.start + offset + read_size)
}

pub fn Image.extent(self, section: Section) -> Extent { @extents[Int(section)] }

fn has_right_checksum(bytes: [u8]) -> Bool {
  end = bytes.size - checksum_size
  end >= 0 and bytes.le32(end) == crc.crc32(0, bytes[..end])
}

fn parse(bytes: [u8]) -> Image? {
  junction_width = try JunctionWidth.of(try bytes.le64(magic.size))
  var extents = [Extent { start: 0, size: 0 }; section_count], end: Size = header_size
  for index in 0..section_count {
    size = try Size.of(try bytes.le64(sizes_at + 8 * index))
    extents[index] = Extent { start: end, size }
    end = try Size.of(end + size)
  }

  if end != bytes.size - trailer_size { return none }

  names = try parse_names(try contents_of(bytes, extents[Int(Section.names)]))
  if names.size * label_size != extents[Int(Section.labels)].size { return none }

  junction_stations = try contents_of(bytes, extents[Int(Section.junction_stations)])
  var junction_names = List<Str>()
  for at in 0..junction_stations.size by 2 {
    junction_names.push(try names.get(try junction_stations.le16(at)))
  }

  Image { bytes, extents, junction_width, names, junction_names }
}

fn contents_of(bytes: [u8], extent: Extent) -> [u8]? {
  bytes.slice(extent.start, extent.start + extent.size)
}

fn parse_names(section: [u8]) -> List<Str>? {
  names = (try section.utf8()).lines()
  if names.size > max_stations or not names.all(units.is_station_name) { return none }
  names
}
