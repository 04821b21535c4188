// Opens an image, by checking its checksum and finding its sections. FORMAT.md describes them.
//
// An open image's bytes are private to this module, so `read` is a lookup's only way to reach them.
must not panic

import crc
import ./layout {
  JunctionWidth, Section, checksum_size, label_size, magic, read_size, section_count, trailer_size,
}
import ./units { max_stations }

const sizes_at = 16
const header_size = sizes_at + 8 * section_count

pub table Damaged | message: Str {
  not_an_image    | "it isn't a fare image"
  bad_checksum    | "the image is damaged: its checksum is wrong"
  inconsistent    | "the image is damaged: its parts don't agree"
}

pub data Extent { start: Size, size: Size }

pub type Image {
  bytes: [u8],
  pub readonly extents: [Extent; section_count],
  pub readonly junction_width: JunctionWidth,

  // These are for people. A gate knows stations only by their numbers.
  pub readonly names: List<Str>,
  pub readonly junction_names: List<Str>,
} where names.size <= max_stations

pub fn open(bytes: [u8]) -> Image fails Damaged {
  claim if succeeds { has_right_checksum(bytes) }

  if not bytes.starts_with(magic) { fail :not_an_image }
  if not has_right_checksum(bytes) { fail :bad_checksum }
  parse(bytes) else fail :inconsistent
}

// Fetches 16 bytes, starting inside the section. This is what counts as one read.
pub inline fn Image.read(self, section: Section, offset: Int) -> [u8]? {
  claim if result is some(record) { record.size == read_size }

  extent = @extent(section)
  if offset < 0 or offset >= extent.size { return none }
  @bytes.slice(extent.start + offset, extent.start + offset + read_size)
}

pub fn Image.extent(self, section: Section) -> Extent { @extents[Int(section)] }

fn has_right_checksum(bytes: [u8]) -> Bool {
  end = bytes.size - checksum_size
  end >= 0 and bytes.le32(end) == crc.crc32(0, bytes[..end])
}

fn parse(bytes: [u8]) -> Image? {
  junction_width = try JunctionWidth.of(try bytes.le64(magic.size))
  var extents = [Extent { start: 0, size: 0 }; section_count], end: Size = header_size
  for index in 0..section_count {
    size = try Size.of(try bytes.le64(sizes_at + 8 * index))
    extents[index] = Extent { start: end, size }
    end = try Size.of(end + size)
  }

  if end != bytes.size - trailer_size { return none }

  names = try parse_names(try contents_of(bytes, extents[Int(Section.names)]))
  if names.size * label_size != extents[Int(Section.labels)].size { return none }

  junction_stations = try contents_of(bytes, extents[Int(Section.junction_stations)])
  var junction_names = List<Str>()
  for at in 0..junction_stations.size by 2 {
    junction_names.push(try names.get(try junction_stations.le16(at)))
  }

  Image { bytes, extents, junction_width, names, junction_names }
}

fn contents_of(bytes: [u8], extent: Extent) -> [u8]? {
  bytes.slice(extent.start, extent.start + extent.size)
}

fn parse_names(section: [u8]) -> List<Str>? {
  names = (try section.utf8()).lines()
  if names.size > max_stations or not names.all(units.is_station_name) { return none }
  names
}
