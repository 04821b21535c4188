// Prices one trip from an image that isn't in memory.
//
// Loading an image costs far more than checking it does. So this passes it through a small buffer,
// checks all that `image.open` does, and then fetches just the records that the gate asks for. It
// gives up on anything that's wrong or unusual, and leaves that to `image.open`.
import masks

must not panic

import cpu/simd512
import ./checksum
import ./gate
import ./image as images { Extent, Header, Record, StationCount, header_size }
import ./layout { checksum_size, magic, read_size }
import ./units { Yen }

// Smaller pieces take more system calls, and larger ones more pages of memory.
const usual_piece_size = 64 * 1024

// Returns the fare that the gate would charge from the whole image, or none if it gave up.
// `read_at` fills a buffer from an offset in the image, which mustn't change meanwhile.
pub fn fare<E>(
  size: Size,
  from: Str,
  to: Str,
  read_at: fn(Int, edit [u8]) fails E,
  piece_size: Size = usual_piece_size,
) -> Yen? fails E {
  require piece_size >= header_size, piece_size % 2 == 0

  if size < header_size or from.has('\n') or to.has('\n') { return none }
  var buffer = List.filled(piece_size, u8(0))
  read_at(0, edit buffer[..header_size])
  if not buffer.starts_with(magic) { return none }
  header = try Header.parse(buffer[..header_size], size)

  (origin, destination) = try check_and_find(header, from, to, edit buffer, read_at)
  look_up(header, origin, destination, read_at)
}

// Reads the whole image, and if it's sound, returns the numbers of the two stations.
fn check_and_find<E>(
  header: Header,
  from: Str,
  to: Str,
  edit buffer: [u8],
  read_at: fn(Int, edit [u8]) fails E,
) -> (Size, Size)? fails E {
  (junctions, names) = (header.extent(:junction_stations), header.extent(:names))
  var sum = u32(0), search = NameSearch { from, to }
  for_gates = Extent { start: 0, size: junctions.start }
  try each_piece(for_gates, edit buffer, edit sum, read_at, piece => piece.size)
  try each_piece(junctions, edit buffer, edit sum, read_at, piece => {
    if lists_stations(piece, header.station_count) { piece.size } else { none }
  })

  try each_piece(names, edit buffer, edit sum, read_at, piece => search.add_lines(piece))

  edit trailer = buffer[..layout.trailer_size]
  read_at(names.start + names.size, edit trailer)
  end = trailer.size - checksum_size
  if checksum.crc32(sum, trailer[..end]) != trailer.load_le32(end) { return none }
  if search.count != header.station_count { return none }
  (Size(try search.origin), Size(try search.destination))
}

// Adds an extent to the checksum, and passes it to `use` in pieces. That returns how many bytes it
// used, and the next piece starts after those. If it returns none, so does this.
fn each_piece<E>(
  extent: Extent,
  edit buffer: [u8],
  edit sum: u32,
  read_at: fn(Int, edit [u8]) fails E,
  use: fn([u8]) -> Size?,
) -> ()? fails E {
  var done = 0
  while done < extent.size {
    edit piece = buffer[..min(buffer.size, extent.size - done)]
    read_at(extent.start + done, edit piece)
    used = try use(piece)
    sum = checksum.crc32(sum, piece[..used])
    done += used
  }

  some(())
}

fn lists_stations(bytes: [u8], station_count: Int) -> Bool {
  bytes.chunks(2).all(pair => pair.le16(0) is some(station) and station < station_count)
}

// Checks and counts the stations' names, and looks for two of them.
type NameSearch {
  from: Str,
  to: Str,
  count: StationCount = 0,
  origin: StationCount? = none,
  destination: StationCount? = none,
}

// Takes the piece's whole lines and returns their size, or none unless each is a station's name.
fn NameSearch.add_lines(edit self, piece: [u8]) -> Size? {
  lines = piece[..(try piece.find_last('\n')) + 1]
  if not are_ascii_names(lines) and not are_names(lines) { return none }
  if @origin is none { @origin = @number_in(lines, @from) }
  if @destination is none { @destination = @number_in(lines, @to) }
  @count = try StationCount.of(@count + line_count(lines))
  lines.size
}

fn NameSearch.number_in(self, lines: [u8], name: Str) -> StationCount? {
  StationCount.of(@count + (try line_number(lines, name)))
}

// A byte-order mark at the start of the section isn't part of the first name.
fn are_names(lines: [u8]) -> Bool {
  require lines.size > 0

  text = lines[..lines.size - 1].utf8() else return false
  not text.starts_with("\u{feff}") and text.split('\n').all(units.is_station_name)
}

// Returns true if each line is printable ASCII, and starts with something other than a space.
simd fn are_ascii_names(lines: [u8]) -> Bool {
  require lines.size > 0

  simd512.enable()
  var faults = u8(not (' ' < lines[0] <= '~'))
  for at in 1..lines.size {
    byte = lines[at]
    is_printable = (byte -% ' ' <= '~' - ' ') | (byte == '\n')
    starts_blank = (lines[at - 1] == '\n') & (byte <= ' ')
    faults |= u8(not is_printable) | u8(starts_blank)
  }

  faults == 0
}

fn line_number(lines: [u8], name: Str) -> Size? {
  whole_line = "\n{name}\n"
  if lines.starts_with(whole_line[1..]) { return 0 }
  line_count(lines[..=try lines.find_bytes(whole_line)])
}

simd fn line_count(text: [u8]) -> Size {
  var count = 0, at: Size = 0
  while at + 64 <= text.size {
    count += masks.bitmask_x64(k => text[at + k] == '\n').count_ones()
    at += 64
  }

  count + text[at..].count(byte => byte == '\n')
}

// Runs the gate's lookup on an excerpt, which gains the record that it lacked until it has them
// all.
fn look_up<E>(header: Header, from: Size, to: Size, read_at: fn(Int, edit [u8]) fails E) -> Yen?
    fails E {
  var records = List<Record>()
  loop {
    var last_read: Int? = none
    {
      return gate.look_up(images.excerpt(header, records), from, to, step => {
        if step is :read(section, offset) { last_read = header.position(section, offset) }
      })
    } catch _ {}

    var record = Record { at: try last_read, bytes: [0; read_size] }
    if records.any(earlier => earlier.at == record.at) { return none }
    read_at(record.at, edit record.bytes)
    records.push(record)
  }
}
