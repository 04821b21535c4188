// What the readers of the map, the fare table and the regions have in common.
import csv
import ./units

const byte_order_mark = "\u{feff}"

// A mistake in an input file. It has no line if it's about the file as a whole.
pub data InputError { line: Int?, message: Text }

// Passes on the cells and the line number of each row after the header. Blank lines are skipped.
pub fn each_row(text: [u8], header: [Text], handle: fn([Text], Int) fails InputError) {
  var has_header = false
  for index, row in (text.strip_prefix(byte_order_mark) else text).lines() {
    if row.is_empty() { continue }
    line = index + 1
    if has_header {
      handle(cells(row, line), line)
    } else if cells(row, line) == header {
      has_header = true
    } else {
      fail InputError { line, message: "expected the header {header.join(",")}" }
    }
  }
}

// Says why a station or a region can't have this name.
pub fn fault_in_name(name: Str) -> Text? {
  if not units.is_printable_name(name) { return "is blank or has a control character" }

  // Readers of text drop it from the start of a line, so the name would have two spellings.
  if name.starts_with(byte_order_mark) { return "starts with a byte-order mark" }
  none
}

pub fn unknown_station(name: Str, line: Int) -> InputError {
  InputError { line, message: "the fare table has no station \"{name}\"" }
}

// Returns true if a line of CSV opens a quote in its first cell, and doesn't close it.
pub fn ends_inside_first_cell(line: [u8]) -> Bool {
  text = line.utf8() else return false
  quoted = text.trim_prefix(byte_order_mark).strip_prefix("\"") else return false
  not quoted.replace("\"\"", "").has('"')
}

// Splits one line of CSV into its cells, and refuses one that goes on to the next line.
pub fn cells(line: [u8], line_number: Int) -> List<Text> {
  text = line.utf8() else fail InputError { line: line_number, message: "the line isn't UTF-8" }
  rows = csv.rows(text, ',') catch e {
    fail InputError { line: line_number, message: "{e.kind.message()}" }
  }

  rows.flat_map(row => row)
}

expect cells(`Aoi,"Kita, Old Town",`, 1) == ["Aoi", "Kita, Old Town", ""]
expect cells(`Aoi,"Kita`, 3) fails InputError { line: some(3), .. }
expect cells([0xff], 4) fails InputError { line: some(4), message: "the line isn't UTF-8" }
