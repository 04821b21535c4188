// Prices one trip from an image that isn't in memory.
//
// Loading an image costs far more than checking it does. So this passes it through a small buffer,
// checks all that `image.open` does, and then fetches just the records that the gate asks for. It
// gives up on anything that's wrong or unusual, and leaves that to `image.open`.
must not panic

import crc
import ./checksum
import ./format
import ./gate
import ./image as images {
  Header, Record, StationCount, are_records_of, are_stations, header_size, section_of,
}
import ./layout { Section, checksum_size, magic, read_size, trailer_size }
import ./name_lines
import ./units { Yen }

part proofs/skim

// Smaller pieces take more system calls, and larger ones more pages of memory.
const usual_piece_size = 64 * 1024

// The bytes have a right checksum, and once they're opened whole, the gate charges this fare.
pub spec fn is_fare_in(bytes: [u8], from: Str, to: Str, fare: Yen) -> Bool {
  images.has_right_checksum(bytes)
    and images.open(bytes) returns image
    and image.names.find(from) is some(origin)
    and image.names.find(to) is some(destination)
    and gate.fare(image, origin, destination) == fare
}

// Every read so far has given what these bytes have there.
pub spec fn has_read_from(bytes: [u8]) -> Bool {
  every fetch(at, into, _) returned _ { appears_at(bytes, into, at) }
}

// Every read goes through here, so that claims can name it.
fn fetch<E>(at: Int, edit into: [u8], read_at: fn(Int, edit [u8]) fails E) fails E {
  read_at(at, edit into)
}

// Returns the fare that the gate would charge from the whole image, or none if it gave up.
// `read_at` fills a buffer from an offset in the image, which mustn't change meanwhile.
pub fn fare<E>(
  size: Size,
  from: Str,
  to: Str,
  read_at: fn(Int, edit [u8]) fails E,
  piece_size: Size = usual_piece_size,
) -> Yen? fails E {
  require piece_size >= header_size, piece_size % 2 == 0
  claim every bytes: List<u8> {
    if succeeds and result is some(found) and bytes.size == size and has_read_from(bytes) {
      is_fare_in(bytes, from, to, found)
    }
  }

  if size < header_size or from.has('\n') or to.has('\n') { return none }
  var start = [u8(0); header_size]
  fetch(0, edit start, read_at)
  if not start.starts_with(magic) { return none }
  header = try Header.parse(start, size)

  var buffer = List.filled(piece_size, u8(0))
  (origin, destination) = try check_and_find(header, from, to, edit buffer, read_at)
  var records = List<Record>()
  found = try look_up(header, origin, destination, edit records, read_at)
  prove every bytes: List<u8> {
    if bytes.size == size and has_read_from(bytes) { is_fare_in(bytes, from, to, found) }
  } by {
    prove bytes[..header_size] == start
    excerpt_has_same_fare(bytes, header, records, from, to, origin, destination, found)
  }

  found
}

// Reads the whole image, and if it's sound, returns the numbers of the two stations.
fn check_and_find<E>(
  header: Header,
  from: Str,
  to: Str,
  edit buffer: [u8],
  read_at: fn(Int, edit [u8]) fails E,
) -> (Size, Size)? fails E {
  require buffer.size >= trailer_size
  proved require not from.has('\n') and not to.has('\n')
  claim every bytes: List<u8> {
    if succeeds
        and result is some((origin, destination))
        and header.ends_with_names(bytes.size)
        and has_read_from(bytes) {
      is_sound_with(bytes, header, from, to, origin, destination)
    }
  }

  (junctions, names) = (header.extent(:junction_stations), header.extent(:names))
  var pass = Pass {}, search = NameSearch { from, to }
  while pass.at < junctions.start {
    invariant pass.at <= junctions.start and pass.is_right()

    size = pass.read_piece(junctions.start, edit buffer, read_at)
    pass.add(buffer[..size])
  }

  while pass.at < names.start {
    invariant junctions.start <= pass.at
      and pass.is_right()
      and pass.at <= max(names.start, junctions.start)
    invariant are_stations(pass.seen[junctions.start..], header.station_count)

    size = pass.read_piece(names.start, edit buffer, read_at)
    if not lists_stations(buffer[..size], header.station_count) { return none }
    pass.add(buffer[..size])
  }

  spec before_names = pass.seen
  names_end = try Size.of(names.start + names.size)
  while pass.at < names_end {
    invariant pass.is_right() and pass.seen == before_names + search.lines
    invariant pass.at <= max(names_end, before_names.size)
      and search.from == from
      and search.to == to

    size = pass.read_piece(names_end, edit buffer, read_at)
    lines = buffer[..(try buffer[..size].find_last('\n')) + 1]
    if not search.add_lines(lines) { return none }
    pass.add(lines)
  }

  var trailer = [u8(0); trailer_size]
  fetch(names_end, edit trailer, read_at)
  end = trailer_size - checksum_size
  if checksum.crc32(pass.sum, trailer[..end]) != trailer.load_le32(end) { return none }
  if search.count != header.station_count { return none }

  (origin, destination) = (Size(try search.origin), Size(try search.destination))
  prove every bytes: List<u8> {
    if header.ends_with_names(bytes.size) and has_read_from(bytes) {
      is_sound_with(bytes, header, from, to, origin, destination)
    }
  } by {
    checksum_is_right(bytes, pass.seen, trailer)
    sections_were_seen(bytes, header, before_names, search.lines)
  }

  (origin, destination)
}

// One pass through the image from its start.
type Pass { at: Size = 0, sum: u32 = 0, seen: ProofOnly<List<u8>> = proof_only([]) }
  claim @at == @seen.size and @sum == crc.crc32_of(0, @seen)

spec fn Pass.is_right(self) -> Bool {
  every bytes: List<u8> {
    if has_read_from(bytes) { appears_at(bytes, @seen, 0) }
  }
}

// Reads as much of what comes before `end` as the buffer holds, and returns its size.
fn Pass.read_piece<E>(
  self,
  end: Size,
  edit buffer: [u8],
  read_at: fn(Int, edit [u8]) fails E,
) -> Size fails E {
  require @at <= end
  claim if succeeds { result <= buffer.size and @at + result <= end }
  claim every bytes: List<u8> {
    if succeeds and has_read_from(bytes) { appears_at(bytes, buffer[..result], @at) }
  }

  size = min(buffer.size, end - @at)
  fetch(@at, edit buffer[..size], read_at)
  size
}

fn Pass.add(edit self, piece: [u8]) {
  require @at + piece.size <= 1 << 56
  claim @seen == old @seen + piece and @at == old @at + piece.size

  @sum = checksum.crc32(@sum, piece)
  @at += piece.size
  @seen = proof_only(@seen + piece)
}

fn lists_stations(bytes: [u8], station_count: Int) -> Bool {
  claim if result { are_stations(bytes, station_count) }

  for number in 0..bytes.size / 2 {
    if bytes.load_le16(2 * number) >= station_count { return false }
  }

  bytes.size % 2 == 0
}

// Checks and counts the stations' names, and looks for two of them.
type NameSearch {
  from: Str,
  to: Str,
  count: StationCount = 0,
  origin: StationCount? = none,
  destination: StationCount? = none,
  lines: ProofOnly<List<u8>> = proof_only([]),
}
  claim not @from.has('\n') and not @to.has('\n')
  claim name_lines.are_names(@lines) and not name_lines.starts_with_mark(@lines)
  claim @count == @lines.line_list().size
  claim @origin == @lines.line_list().find(@from.bytes)
  claim @destination == @lines.line_list().find(@to.bytes)

// Returns false unless each line is a station's name.
fn NameSearch.add_lines(edit self, lines: [u8]) -> Bool {
  require lines.size > 0, lines[lines.size - 1] == '\n'
  claim if result { @lines == old @lines + lines }

  if not name_lines.check(lines) { return false }
  count = StationCount.of(@count + name_lines.count(lines)) else return false
  proof { name_lines.names_join(@lines, lines) }

  if @origin is none and name_lines.find(lines, @from) is some(line) { @origin = @count + line }
  if @destination is none and name_lines.find(lines, @to) is some(line) {
    @destination = @count + line
  }

  (@count, @lines) = (count, proof_only(@lines + lines))
  true
}

// Runs the gate's lookup on an excerpt, which gains the record that it lacked until it has them
// all.
fn look_up<E>(
  header: Header,
  from: Size,
  to: Size,
  edit records: List<Record>,
  read_at: fn(Int, edit [u8]) fails E,
) -> Yen? fails E {
  proved require records.is_empty()
  claim if succeeds and result is some(found) {
    format.fare(images.excerpt(header, records), from, to) == u32(found)
  }

  claim every bytes: List<u8> {
    if has_read_from(bytes) { are_records_of(bytes, records) }
  }

  loop {
    invariant every bytes: List<u8> {
      if has_read_from(bytes) { are_records_of(bytes, records) }
    }

    var last_read: Int? = none
    {
      return gate.look_up(images.excerpt(header, records), from, to, step => {
        if step is :read(section, offset) { last_read = header.position(section, offset) }
      })
    } catch _ {}

    var record = Record { at: try last_read, bytes: [0; read_size] }
    if records.any(earlier => earlier.at == record.at) { return none }
    fetch(record.at, edit record.bytes, read_at)
    records.push(record)
  }
}
