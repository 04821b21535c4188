// Reads the supplied fare table.
//
// The file is CSV. Its header names the destinations, after one cell that's ignored. Each later row
// has an origin and then its fares, and the rows may come in any order. A station's number is the
// position of its column, from 0. Only the ignored cell may have line breaks.
import ./fare_cells
import ./input { InputError }
import ./units { Yen, max_stations, max_yen }

const cell_ends = ascii_set(",\n")

// Takes the file a line at a time, and keeps only the latest row.
pub type Reader {
  pub readonly names: List<Text> = [],
  pub readonly fares: List<u32> = [],  // The latest row's.
  pub readonly has_row: List<Bool> = [],
  pub readonly rows: ProofOnly<List<List<u32>>> = proof_only([]),  // Each as it was read.
  line_number: Size = 0,
  open_quote: Size? = none,  // The line where the first cell began, while its quote is open.
  numbers: Map<Text, Size> = Map(),
  next_origin: Size = 0,  // Rows usually come in order, which saves looking up their names.
  longest_row: Size = 0,
}
  claim @names.size <= max_stations and @fares.size == @names.size and @has_row.size == @names.size
  claim every name, number in @numbers { @names.get(number) == name }
  claim @rows.size == @names.size
  claim every origin, row in @rows {
    row.size == if @has_row[origin] { @names.size } else { 0 }
  }

// A table that has been read to its end. Only proofs remember its fares.
pub type Table { pub readonly names: List<Text>, pub readonly rows: ProofOnly<List<List<u32>>> }
  // It has a fare for every trip.
  claim 0 < @names.size <= max_stations and @rows.size == @names.size
  claim every row in @rows { row.size == @names.size }

// A line is ignored if it's blank, or all inside the first cell.
pub type Line = ignored | header | row(origin: Size)

spec fn Reader.has_yen(self) -> Bool {
  every fare in @fares { fare <= max_yen }
}

// The reader is the earlier one after one more line.
pub spec fn Reader.follows(self, earlier: Reader, line: Line) -> Bool {
  match line {
    :ignored => @has_table_of(earlier)
    :header => earlier.names.is_empty() and not @names.is_empty() and not @has_row.has(true)
    :row(origin) => {
      @names == earlier.names
        and earlier.has_row.get(origin) == false
        and @has_yen()
        and @has_row == earlier.has_row.with_item_at(origin, true)
        and @rows == earlier.rows.with_item_at(origin, @fares)
    }
  }
}

pub spec fn Reader.has_table_of(self, other: Reader) -> Bool {
  @names == other.names and @has_row == other.has_row and @rows == other.rows
}

pub fn Reader.new() -> Reader { Reader {} }

pub fn Reader.add_line(edit self, line: [u8]) -> Line {
  claim if succeeds { @follows(old self, result) }

  @count_line()
  if line.is_empty() { return :ignored }
  if @names.is_empty() {
    // The first cell's earlier lines are ignored with it, so only its opening quote is put back.
    header = concat([if @open_quote is none { "" } else { "\"" }, line])
    if input.ends_inside_first_cell(header) {
      @open_quote = @open_quote else @line_number
      return :ignored
    }

    @open_quote = none
    @add_header(input.cells(header, @line_number))
    return :header
  }

  @longest_row = max(@longest_row, line.size)
  if @read_usual_row(line) is some((origin, end)) and end == line.size { return @accept(origin) }
  @accept(@read_any_row(line))
}

// Takes the next line from the start of some text, if it's a usual row and is all there. Returns it
// and its size, with its ending. That saves searching the text for the line's end.
pub fn Reader.add_row_from(edit self, text: [u8]) -> (Line, Size)? {
  claim match result {
    some((line, size)) => @follows(old self, line) and size <= text.size
    none => @has_table_of(old self)
  }

  // The text has the origin's name, and then the row's fares.
  claim if result is some((:row(origin), _)) {
    text.strip_prefix(@names[origin]) is some(cells)
      and fare_cells.plain_parse(cells, @names.size)?.0 == @fares
  }

  if text.starts_with("\"") { return none }
  (origin, end) = try @read_usual_row(text)
  rest = try (text[end..].strip_prefix("\n") else text[end..].strip_prefix("\r\n"))
  @count_line()
  @longest_row = max(@longest_row, end)
  (@accept(origin), text.size - rest.size)
}

// Returns how much text is likely to hold the next row.
pub fn Reader.likely_row_size(self) -> Int { @longest_row + @longest_row / 16 + 2 }

fn Reader.count_line(edit self) { @line_number += 1 }

fn Reader.accept(edit self, origin: Size) -> Line {
  @has_row[origin] = true
  @rows = proof_only(@rows.with_item_at(origin, @fares))
  @next_origin = origin + 1
  :row(origin)
}

// Fails unless the lines made a whole table.
pub fn Reader.finish(take self) -> Table {
  claim if succeeds {
    result.names == @names and result.rows == @rows and not @has_row.has(false)
  }

  if @open_quote is some(line) { fail InputError { line, message: "a quote isn't closed" } }
  if @names.is_empty() {
    fail InputError { line: none, message: "the fare table is empty" }
  }

  if @has_row.find(false) is some(missing) {
    fail InputError { line: none, message: "there's no row of fares from {@names[missing]}" }
  }

  Table { rows: @rows, names: take @names }
}

fn Reader.add_header(edit self, cells: [Text]) {
  claim if succeeds { not @names.is_empty() and not @has_row.has(true) }

  if cells.size < 2 { fail @error("the header names no stations") }
  names = cells[1..]
  if names.size > max_stations {
    fail @error("an image holds at most {max_stations.with_commas()} stations")
  }

  var numbers = Map<Text, Size>()
  for number, name in names {
    if input.fault_in_name(name) is some(fault) {
      fail @error("the name in column {number + 2} {fault}")
    }

    if numbers.has(name) { fail @error("there are two columns for {name}") }
    numbers[name] = number
  }

  @names = copy names
  @numbers = numbers
  @rows = proof_only(names.map(_ => List<u32>()))
  @fares = List.filled(names.size, 0)
  @has_row = List.filled(names.size, false)
}

// Reads a row that has no mistake and only plain fares. Returns its origin, and where they end.
fn Reader.read_usual_row(edit self, text: [u8]) -> (Size, Size)? {
  claim @has_table_of(old self)
  claim if result is some((origin, end)) {
    @has_row.get(origin) == false and end <= text.size and @has_yen()
  }

  claim if result is some((origin, _)) and not text.starts_with("\"") {
    text.strip_prefix(@names[origin]) is some(cells)
      and fare_cells.plain_parse(cells, @names.size)?.0 == @fares
  }

  (origin, name_size) = try @usual_origin(text)
  if @has_row[origin] { return none }
  (origin, name_size + (try fare_cells.parse(text[name_size..], edit @fares)))
}

// Returns the station that a row's first cell names, and the cell's size.
fn Reader.usual_origin(self, line: [u8]) -> (Size, Size)? {
  if not line.starts_with("\"") {
    name = line[..try line.find_in(cell_ends)]
    if name.has('"') { return none }
    if @names.get(@next_origin) is some(next) and next.bytes == name {
      return (@next_origin, name.size)
    }

    return (try @numbers.get(try name.utf8()), name.size)
  }

  size = (try line.find_last('"')) + 1
  cells = input.cells(line[..size], @line_number) catch _ { return none }
  [name] = cells else return none
  (try @numbers.get(name), size)
}

fn Reader.read_any_row(edit self, line: [u8]) -> Size {
  // Most rows have nothing for the CSV library to unquote or refuse, and are split in place.
  if line.has('"') or line.has('\r') {
    @read_cells(input.cells(line, @line_number).map(cell => cell.bytes))
  } else {
    @read_cells(line.split(',').list())
  }
}

fn Reader.read_cells(edit self, cells: [[u8]]) -> Size {
  claim @has_table_of(old self)
  claim if succeeds { @has_row.get(result) == false and @has_yen() }

  if cells.size != @names.size + 1 {
    fail @error("expected a station and {@names.size.with_noun("fare", "fares")}")
  }

  name = cells[0].utf8() else fail @error("the line isn't UTF-8")
  origin = @numbers.get(name) else fail @error("the header has no station \"{name}\"")
  if @has_row[origin] { fail @error("there are two rows for {name}") }

  for destination, cell in cells[1..] {
    @fares[destination] = parse_yen(cell) else fail @error(
      "the fare from {name} to {@names[destination]} isn't a whole number of yen"
        + " from 0 to {max_yen.with_commas()}"
    )
  }

  origin
}

fn parse_yen(cell: [u8]) -> Yen? { Yen.of(try cell.parse_digits(10)) }

fn Reader.error(self, take message: Text) -> InputError {
  InputError { line: @line_number, message }
}
