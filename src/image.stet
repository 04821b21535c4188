// Opens an image, by checking its checksum and finding its sections. FORMAT.md describes them.
//
// An open image's bytes are private to this module, so `read` is a lookup's only way to reach them.
must not panic

import crc
import ./layout {
  BandEntries, JunctionWidth, Section, checksum_size, label_size, magic, read_size, regional_magic,
  section_count, trailer_size,
}
import ./name_lines
import ./rank
import ./units { Pair, RegionCount, max_regions, max_stations }

const named_regions_at = 12
const sizes_at = 16
pub const header_size = sizes_at + 8 * section_count

pub table Damaged | message: Str {
  not_an_image    | "it isn't a fare image"
  bad_checksum    | "the image is damaged: its checksum is wrong"
  inconsistent    | "the image is damaged: its parts don't agree"
}

pub data Extent { start: Size, size: Size }

pub type StationCount = Int where 0 <= it <= max_stations
pub type NamedRegions = Int where 0 <= it <= max_regions

// What a gate keeps from the start of an image.
pub data Header {
  extents: [Extent; section_count],
  junction_width: JunctionWidth,
  station_count: StationCount,
  named_regions: NamedRegions,  // It's 0 in an image without regions.
  band_entries: BandEntries,
}

// What one read gives, and where that is in the image.
pub data Record { at: Int, bytes: [u8; read_size] }

type Contents = whole([u8]) | excerpt([Record])

pub type Image {
  contents: Contents,
  pub readonly header: Header,

  // These are for people. A gate knows stations only by their numbers, so an excerpt has none.
  pub readonly names: List<Str>,
  pub readonly junction_names: List<Str>,
  pub readonly region_names: List<Str>,
} where names.size <= max_stations
  claim if @contents is :whole(bytes) {
    @header.fits(bytes.size)
      and @names.size == @header.station_count
      and @region_names.size == @header.named_regions
  }

pub spec fn Extent.end(self) -> Int { @start + @size }

pub spec fn Header.ends_with_names(self, size: Int) -> Bool {
  @extent(:junction_stations).end() == @extent(:names).start
    and @extent(:names).end() + trailer_size == size
}

// A read from anywhere in any section is inside an image of this size.
pub spec fn Header.fits(self, size: Int) -> Bool {
  every extent in @extents { extent.start + extent.size + trailer_size <= size }
}

pub fn open(bytes: [u8]) -> Image fails Damaged {
  claim if succeeds { has_right_checksum(bytes) }
  claim if succeeds {
    result.has_bytes(bytes) and header_of(bytes) == result.header
  }

  claim if is_plainly_sound(bytes) {
    succeeds and result.has_names(section_of(bytes, result.extent(:names)).line_list())
  }

  if not has_magic(bytes) { fail :not_an_image }
  if not has_right_checksum(bytes) { fail :bad_checksum }
  parse(bytes) else fail :inconsistent
}

pub fn has_magic(bytes: [u8]) -> Bool {
  bytes.starts_with(magic) or bytes.starts_with(regional_magic)
}

// Returns an image in which only these records can be read. The caller has checked the whole of it.
pub fn excerpt(header: Header, records: [Record]) -> Image {
  Image { contents: :excerpt(records), header, names: [], junction_names: [], region_names: [] }
}

// Fetches 16 bytes, starting inside the section. This is what counts as one read.
pub inline fn Image.read(self, section: Section, offset: Int) -> [u8]? {
  claim if result is some(record) { record.size == read_size }

  at = try @header.position(section, offset)
  match @contents {
    :whole(bytes) => bytes.slice(at, at + read_size)
    :excerpt(records) => records[try records.find_where(record => record.at == at)].bytes[..]
  }
}

pub inline fn Image.is_whole(self) -> Bool { @contents is :whole(_) }

pub proof fn reads_overlap(image: Image, section: Section, offset: Size, step: Size) {
  require image.is_whole(), offset + step < image.extent(section).size, step < read_size
  claim image.read(section, offset) is some(first)
    and image.read(section, offset + step) is some(second)
    and every at in 0..read_size - step { second[at] == first[step + at] }
}

pub fn Image.extent(self, section: Section) -> Extent { @header.extent(section) }

// Returns the names of the origin's region and the destination's, if the image has regions.
pub fn Image.names_of_pair(self, pair: Pair) -> (Str, Str)? {
  count = @header.region_count()
  (try @region_names.get(pair / count), try @region_names.get(pair % count))
}

pub fn Header.extent(self, section: Section) -> Extent { @extents[Int(section)] }

pub fn Header.region_count(self) -> RegionCount { max(@named_regions, 1) }

pub fn Header.pair_count(self) -> Size { @region_count() * @region_count() }

pub inline fn Header.tiles_across(self) -> Size { layout.tiles_across(@station_count) }

// The band index has this many distances for each pair.
pub fn Header.band_span(self) -> Size { layout.band_span(@band_entries) }

pub fn Header.band_key(self, pair: Pair, distance: Size) -> Size {
  require distance < @band_span()
  claim result % 64 == distance % 64 and result / 64 == pair * @band_entries + distance / 64

  layout.band_key(@band_entries, pair, distance)
}

// Returns where an offset in a section is in the image, or none if it's outside the section.
pub inline fn Header.position(self, section: Section, offset: Int) -> Int? {
  extent = @extent(section)
  if 0 <= offset < extent.size { extent.start + offset } else { none }
}

// Reads the first bytes of an image that has the given size.
pub fn Header.parse(bytes: [u8], image_size: Size) -> Header? {
  claim if result is some(header) { header.fits(image_size) }
  claim if result is some(header) { header.ends_with_names(image_size) }
  claim if result is some(header) { header.extent(:junction_stations).start >= header_size }

  junction_width = try JunctionWidth.of(try bytes.le32(magic.size))
  named_regions = try NamedRegions.of(try bytes.le32(named_regions_at))
  if (named_regions > 0) != bytes.starts_with(regional_magic) { return none }

  var extents = [Extent { start: 0, size: 0 }; section_count], end: Size = header_size
  for index in 0..section_count {
    invariant every extent in extents { extent.start + extent.size <= end }

    size = try Size.of(try bytes.le64(sizes_at + 8 * index))
    extents[index] = Extent { start: end, size }
    end = try Size.of(end + size)
  }

  labels_size = extents[Int(Section.labels)].size
  if end != image_size - trailer_size or labels_size % label_size != 0 { return none }
  station_count = try StationCount.of(labels_size / label_size)

  entries = extents[Int(Section.band_index)].size.ceil_div(rank.entry_size)
  band_entries = try BandEntries.of(entries / max(named_regions * named_regions, 1))
  Header { extents, junction_width, station_count, named_regions, band_entries }
}

pub fn has_right_checksum(bytes: [u8]) -> Bool {
  end = bytes.size - checksum_size
  end >= 0 and bytes.le32(end) == crc.crc32(0, bytes[..end])
}

pub fn header_of(bytes: [u8]) -> Header? {
  claim if result is some(header) { header.fits(bytes.size) }

  Header.parse(try bytes.slice(0, header_size), bytes.size)
}

// Enough for an image to open. It leaves out names with a byte-order mark or a carriage return.
pub spec fn is_plainly_sound(bytes: [u8]) -> Bool {
  header = header_of(bytes) else return false
  names = section_of(bytes, header.extent(:names))
  has_magic(bytes)
    and has_right_checksum(bytes)
    and name_lines.are_names(names)
    and not name_lines.starts_with_mark(names)
    and names.line_list().size == header.station_count + header.named_regions
    and are_stations(section_of(bytes, header.extent(:junction_stations)), header.station_count)
}

pub spec fn section_of(bytes: [u8], extent: Extent) -> [u8] {
  if extent.start + extent.size <= bytes.size {
    bytes[extent.start..extent.start + extent.size]
  } else {
    []
  }
}

pub spec fn are_stations(bytes: [u8], station_count: Int) -> Bool {
  bytes.size % 2 == 0 and every at in 0..bytes.size - 1 {
    at % 2 == 1 or bytes[at] + 256 * Int(bytes[at + 1]) < station_count
  }
}

pub spec fn Image.has_bytes(self, bytes: [u8]) -> Bool { @contents is :whole(own) and own == bytes }

// The stations' names come first, and any other lines are the regions'.
pub spec fn Image.has_names(self, lines: [List<u8>]) -> Bool {
  @names.size + @header.named_regions == lines.size
    and every number, name in @names { name.bytes == lines[number] }
}

pub spec fn are_records_of(bytes: [u8], records: [Record]) -> Bool {
  every record in records { appears_at(bytes, record.bytes, record.at) }
}

pub proof fn excerpt_reads_alike(
  whole: Image,
  bytes: [u8],
  records: [Record],
  section: Section,
  offset: Size,
) {
  require whole.has_bytes(bytes), are_records_of(bytes, records)
  claim if excerpt(whole.header, records).read(section, offset) is some(record) {
    whole.read(section, offset) == record
  }
}

fn parse(bytes: [u8]) -> Image? {
  claim if result is some(image) { image.has_bytes(bytes) and header_of(bytes) == image.header }
  claim if is_plainly_sound(bytes) {
    result is some(image) and image.has_names(section_of(bytes, image.extent(:names)).line_list())
  }

  header = try header_of(bytes)
  var names = try parse_names(try contents_of(bytes, header.extent(:names)))
  if names.size != header.station_count + header.named_regions { return none }
  region_names = names.split_off(header.station_count)

  junction_stations = try contents_of(bytes, header.extent(:junction_stations))
  junction_names = try names_of(junction_stations, names)
  Image { contents: :whole(bytes), header, names, junction_names, region_names }
}

fn names_of(stations: [u8], names: [Str]) -> List<Str>? {
  claim if are_stations(stations, names.size) { result is not none }

  var found = List<Str>()
  for at in 0..stations.size by 2 { found.push(try names.get(try stations.le16(at))) }
  found
}

fn contents_of(bytes: [u8], extent: Extent) -> [u8]? {
  bytes.slice(extent.start, extent.start + extent.size)
}

fn parse_names(section: [u8]) -> List<Str>? {
  claim if name_lines.are_names(section) and not name_lines.starts_with_mark(section) {
    result is some(names)
      and names.size == section.line_list().size
      and every number, name in names { name.bytes == section.line_list()[number] }
  }

  proof if name_lines.are_names(section) { name_lines.lines_are_names(section) }
  names = (try section.utf8()).lines()
  if names.all(units.is_printable_name) { names } else { none }
}
