// The supplied fare table, and its reader.
//
// The file is CSV. Its header names the destinations, after one cell that's ignored. Each later row
// has an origin and then its fares, and the rows may come in any order. A station's number is the
// position of its column, from 0.
import ./input { InputError }
import ./units { Yen, max_stations, max_yen }

pub data FareTable {
  names: List<Text>,
  rows: List<List<Yen>>,  // Indexed by the origin's number, and then by the destination's.
}

// Takes the file a line at a time, since its text can be larger than the table.
pub type Reader {
  line_number: Size = 0,
  names: List<Text> = [],
  numbers: Map<Text, Size> = Map(),
  rows: List<List<Yen>> = [],  // A row is empty until it has been read.
}

pub fn Reader.new() -> Reader { Reader {} }

pub fn Reader.add_line(edit self, line: [u8]) {
  @line_number += 1
  if line.is_empty() { return }
  if @names.is_empty() { return @add_header(input.cells(line, @line_number)) }

  // Most rows have nothing for the CSV library to unquote or refuse, and are split in place.
  if line.has('"') or line.has('\r') {
    @add_row(input.cells(line, @line_number).map(cell => cell.bytes))
  } else {
    @add_row(line.split(',').list())
  }
}

pub fn Reader.finish(take self) -> FareTable {
  if @names.is_empty() {
    fail InputError { line: none, message: "the fare table is empty" }
  }

  if @rows.find_where(row => row.is_empty()) is some(missing) {
    fail InputError { line: none, message: "there's no row of fares from {@names[missing]}" }
  }

  FareTable { names: take @names, rows: take @rows }
}

// Reads a table whose text is already in memory.
pub fn parse(text: [u8]) -> FareTable {
  var reader = Reader.new()
  for line in text.lines() { reader.add_line(line) }
  reader.finish()
}

fn Reader.add_header(edit self, cells: [Text]) {
  if cells.size < 2 { fail @error("the header names no stations") }
  names = cells[1..]
  if names.size > max_stations {
    fail @error("an image holds at most {max_stations.with_commas()} stations")
  }

  for number, name in names {
    if not units.is_station_name(name) {
      fail @error("the name in column {number + 2} is blank or has a control character")
    }

    if @numbers.has(name) { fail @error("there are two columns for {name}") }
    @numbers[name] = number
  }

  @names = copy names
  @rows = List.filled(names.size, List<Yen>())
}

fn Reader.add_row(edit self, cells: [[u8]]) {
  if cells.size != @names.size + 1 {
    fail @error("expected a station and {@names.size.with_noun("fare", "fares")}")
  }

  name = cells[0].utf8() else fail @error("the line isn't UTF-8")
  origin = @numbers.get(name) else fail @error("the header has no station \"{name}\"")
  if not @rows[origin].is_empty() { fail @error("there are two rows for {name}") }

  var row = List<Yen>()
  row.reserve(@names.size)
  for destination, cell in cells[1..] {
    fare = parse_yen(cell) else fail @error(
      "the fare from {name} to {@names[destination]} isn't a whole number of yen"
        + " from 0 to {max_yen.with_commas()}"
    )

    row.push(fare)
  }

  @rows[origin] = row
}

fn parse_yen(cell: [u8]) -> Yen? { Yen.of(try cell.parse_digits(10)) }

fn Reader.error(self, take message: Text) -> InputError {
  InputError { line: @line_number, message }
}
