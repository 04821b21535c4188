// Prices one trip from an image that isn't in memory.
//
// Loading an image costs far more than checking it does. So this fetches just the records that the
// gate asks for, and then passes the image through a small buffer. That pass checks all that
// `image.open` does, and that it sees the same records, since the file may have changed between
// reads. It gives up on anything that's wrong or unusual, and leaves that to `image.open`.
must not panic

import crc
import ./checksum
import ./format
import ./gate
import ./image as images { Header, Record, are_records_of, are_stations, header_size, section_of }
import ./layout { Section, checksum_size, read_size, trailer_size }
import ./name_lines
import ./units { Yen, max_regions, max_stations }

part proofs/skim

// Smaller pieces take more system calls, and larger ones more pages of memory.
const usual_piece_size = 64 * 1024

// The bytes have a right checksum, and once they're opened whole, the gate charges this fare.
pub spec fn is_fare_in(bytes: [u8], from: Str, to: Str, fare: Yen) -> Bool {
  images.has_right_checksum(bytes)
    and images.open(bytes) returns image
    and image.names.find(from) is some(origin)
    and image.names.find(to) is some(destination)
    and gate.fare(image, origin, destination) == fare
}

// Every read so far has given what these bytes have there.
pub spec fn has_read_from(bytes: [u8]) -> Bool {
  every fetch(at, into, _) returned _ { appears_at(bytes, into, at) }
}

// Every read goes through here, so that claims can name it.
fn fetch<E>(at: Int, edit into: [u8], read_at: fn(Int, edit [u8]) fails E) fails E {
  read_at(at, edit into)
}

// Returns the fare that the gate would charge from the whole image, or none if it gave up.
// `read_at` fills a buffer from an offset in the image.
pub fn fare<E>(
  size: Size,
  from: Str,
  to: Str,
  read_at: fn(Int, edit [u8]) fails E,
  piece_size: Size = usual_piece_size,
) -> Yen? fails E {
  require piece_size >= header_size, piece_size % 2 == 0

  // Whatever the reads give, the fare comes from the very bytes whose checksum was checked.
  claim if succeeds and result is some(found) {
    any read_through returned some(seen) { is_fare_in(seen, from, to, found) }
  }

  // If the file stays as it is, those are its bytes.
  claim every bytes: List<u8> {
    if succeeds and result is some(found) and bytes.size == size and has_read_from(bytes) {
      is_fare_in(bytes, from, to, found)
    }
  }

  if not (header_size <= size <= Size.max_items()) or from.has('\n') or to.has('\n') { return none }
  var start = [u8(0); header_size]
  fetch(0, edit start, read_at)
  if not images.has_magic(start) { return none }
  header = try Header.parse(start, size)

  var buffer = List.filled(piece_size, u8(0))
  trip = try find_trip(header, from, to, edit buffer, read_at)
  var records = List<Record>()
  found = try look_up(header, trip.origin, trip.destination, edit records, read_at)

  seen = try read_through(start, header, trip, records, edit buffer, read_at)
  proof excerpt_has_same_fare(seen, header, records, trip, found)
  prove every bytes: List<u8> {
    if bytes.size == size and has_read_from(bytes) { bytes == seen }
  }

  found
}

// Two stations' names, and their numbers.
data Trip { from: Str, to: Str, origin: Size, destination: Size }

// Reads the names until it has found both stations. Checking them is left to the pass.
fn find_trip<E>(
  header: Header,
  from: Str,
  to: Str,
  edit buffer: [u8],
  read_at: fn(Int, edit [u8]) fails E,
) -> Trip? fails E {
  claim if succeeds and result is some(trip) { trip.from == from and trip.to == to }

  names = header.extent(:names)
  var origin: Size? = none, destination: Size? = none, count: Size = 0, done: Size = 0
  loop {
    invariant count <= done <= names.size

    if origin is some(first) and destination is some(second) {
      return Trip { from, to, origin: first, destination: second }
    }

    size = min(buffer.size, names.size - done)
    fetch(names.start + done, edit buffer[..size], read_at)
    lines = buffer[..(try buffer[..size].find_last('\n')) + 1]
    if origin is none and name_lines.find(lines, from) is some(line) { origin = count + line }
    if destination is none and name_lines.find(lines, to) is some(line) {
      destination = count + line
    }

    count += name_lines.count(lines)
    done += lines.size
  }
}

// Reads all of the image that follows its start, using each byte once. Returns the whole of it, for
// proofs, if it's sound and has the trip's stations and the records.
fn read_through<E>(
  start: [u8],
  header: Header,
  trip: Trip,
  records: [Record],
  edit buffer: [u8],
  read_at: fn(Int, edit [u8]) fails E,
) -> ProofOnly<List<u8>>? fails E {
  require buffer.size >= trailer_size, start.size == header_size
  proved require not trip.from.has('\n') and not trip.to.has('\n')
  proved require header_size <= header.extent(:junction_stations).start
  proved require header.extent(:junction_stations).end() == header.extent(:names).start
  proved require header.extent(:names).end() + trailer_size <= Size.max_items()
  claim if succeeds and result is some(seen) {
    header.ends_with_names(seen.size)
      and appears_at(seen, start, 0)
      and is_sound_with(seen, header, trip)
      and are_records_of(seen, records)
  }

  claim every bytes: List<u8> {
    if succeeds and result is some(seen) and appears_at(bytes, start, 0) and has_read_from(bytes) {
      appears_at(bytes, seen, 0)
    }
  }

  (junctions, names) = (header.extent(:junction_stations), header.extent(:names))
  var pass = Pass { records }, search = NameSearch { from: trip.from, to: trip.to }
  pass.add(start)
  while pass.at < junctions.start {
    invariant pass.at <= junctions.start and pass.is_right(start) and pass.records == records

    size = pass.read_piece(junctions.start, edit buffer, read_at)
    pass.add(buffer[..size])
  }

  while pass.at < names.start {
    invariant junctions.start <= pass.at <= names.start
    invariant pass.is_right(start) and pass.records == records
    invariant are_stations(pass.seen[junctions.start..], header.station_count)

    size = pass.read_piece(names.start, edit buffer, read_at)
    if not lists_stations(buffer[..size], header.station_count) { return none }
    pass.add(buffer[..size])
  }

  spec before_names = pass.seen
  names_end = names.start + names.size
  while pass.at < names_end {
    invariant pass.is_right(start) and pass.records == records
    invariant pass.at <= names_end and pass.seen == before_names + search.lines
    invariant search.from == trip.from and search.to == trip.to

    size = pass.read_piece(names_end, edit buffer, read_at)
    lines = buffer[..(try buffer[..size].find_last('\n')) + 1]
    if not search.add_lines(lines) { return none }
    pass.add(lines)
  }

  // The last names are those of the regions.
  if search.count != header.station_count + header.named_regions { return none }
  if max(trip.origin, trip.destination) >= header.station_count { return none }
  if search.origin != trip.origin or search.destination != trip.destination { return none }

  var trailer = [u8(0); trailer_size]
  fetch(names_end, edit trailer, read_at)
  end = trailer_size - checksum_size
  if checksum.crc32(pass.sum, trailer[..end]) != trailer.load_le32(end) { return none }

  spec before_trailer = pass.seen
  pass.add(trailer)
  if not pass.has_seen_records() { return none }
  proof checksum_is_right(pass.seen, before_trailer, trailer)
  proof sections_were_seen(pass.seen, header, before_names, search.lines)
  pass.seen
}

// One pass through the image from its start, which compares it with records that were read before.
type Pass {
  records: [Record],
  has_change: Bool = false,
  at: Size = 0,
  sum: u32 = 0,
  seen: ProofOnly<List<u8>> = proof_only([]),
}
  claim @at == @seen.size and @sum == crc.crc32_of(0, @seen)
  claim @has_change or every record in @records {
    every k in 0..read_size {
      if 0 <= record.at + k < @at { @seen[record.at + k] == record.bytes[k] }
    }
  }

spec fn Pass.is_right(self, start: [u8]) -> Bool {
  appears_at(@seen, start, 0) and every bytes: List<u8> {
    if appears_at(bytes, start, 0) and has_read_from(bytes) { appears_at(bytes, @seen, 0) }
  }
}

// Reads as much of what comes before `end` as the buffer holds, and returns its size.
fn Pass.read_piece<E>(
  self,
  end: Size,
  edit buffer: [u8],
  read_at: fn(Int, edit [u8]) fails E,
) -> Size fails E {
  require @at <= end
  claim if succeeds { result <= buffer.size and @at + result <= end }
  claim every bytes: List<u8> {
    if succeeds and has_read_from(bytes) { appears_at(bytes, buffer[..result], @at) }
  }

  size = min(buffer.size, end - @at)
  fetch(@at, edit buffer[..size], read_at)
  size
}

fn Pass.add(edit self, piece: [u8]) {
  require @at + piece.size <= 1 << 56
  claim @seen == old @seen + piece and @at == old @at + piece.size and @records == old @records

  if not @records.all(record => agrees(record, piece, @at)) { @has_change = true }
  @sum = checksum.crc32(@sum, piece)
  @at += piece.size
  @seen = proof_only(@seen + piece)
}

fn Pass.has_seen_records(self) -> Bool {
  claim if result { are_records_of(@seen, @records) }

  not @has_change and @records.all(record => 0 <= record.at <= @at - read_size)
}

// Returns true if a record has the same bytes as a piece of the image, wherever they overlap.
fn agrees(record: Record, piece: [u8], piece_at: Size) -> Bool {
  claim every k in 0..read_size {
    at = record.at + k - piece_at
    if result and 0 <= at < piece.size { piece[at] == record.bytes[k] }
  }

  if not (piece_at - read_size < record.at < piece_at + piece.size) { return true }
  first = record.at - piece_at
  every k in max(-first, 0)..min(read_size, piece.size - first) {
    piece[first + k] == record.bytes[k]
  }
}

fn lists_stations(bytes: [u8], station_count: Int) -> Bool {
  claim if result { are_stations(bytes, station_count) }

  for number in 0..bytes.size / 2 {
    if bytes.load_le16(2 * number) >= station_count { return false }
  }

  bytes.size % 2 == 0
}

type NameCount = Int where 0 <= it <= max_stations + max_regions

// Checks and counts the names, and looks for two of them.
type NameSearch {
  from: Str,
  to: Str,
  count: NameCount = 0,
  origin: NameCount? = none,
  destination: NameCount? = none,
  lines: ProofOnly<List<u8>> = proof_only([]),
}
  claim not @from.has('\n') and not @to.has('\n')
  claim name_lines.are_names(@lines) and not name_lines.starts_with_mark(@lines)
  claim @count == @lines.line_list().size
  claim @origin == @lines.line_list().find(@from.bytes)
  claim @destination == @lines.line_list().find(@to.bytes)

// Returns false unless each line is a station's name.
fn NameSearch.add_lines(edit self, lines: [u8]) -> Bool {
  require lines.size > 0, lines[lines.size - 1] == '\n'
  claim if result { @lines == old @lines + lines }

  if not name_lines.check(lines) { return false }
  count = NameCount.of(@count + name_lines.count(lines)) else return false
  proof { name_lines.names_join(@lines, lines) }

  if @origin is none and name_lines.find(lines, @from) is some(line) { @origin = @count + line }
  if @destination is none and name_lines.find(lines, @to) is some(line) {
    @destination = @count + line
  }

  (@count, @lines) = (count, proof_only(@lines + lines))
  true
}

// Runs the gate's lookup on an excerpt, which gains the record that it lacked until it has them
// all.
fn look_up<E>(
  header: Header,
  from: Size,
  to: Size,
  edit records: List<Record>,
  read_at: fn(Int, edit [u8]) fails E,
) -> Yen? fails E {
  claim if succeeds and result is some(found) {
    format.fare(images.excerpt(header, records), from, to) == u32(found)
  }

  loop {
    var last_read: Int? = none
    {
      return gate.look_up(images.excerpt(header, records), from, to, event => {
        if event is :read(section, offset) { last_read = header.position(section, offset) }
      })
    } catch _ {}

    var record = Record { at: try last_read, bytes: [0; read_size] }
    if records.any(earlier => earlier.at == record.at) { return none }
    fetch(record.at, edit record.bytes, read_at)
    records.push(record)
  }
}
