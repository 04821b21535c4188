// What the readers of the map and of the fare table have in common.
import csv

pub const byte_order_mark = "\u{feff}"

// A mistake in an input file. It has no line if it's about the file as a whole.
pub data InputError { line: Int?, message: Text }

// Splits one line of CSV into its cells. No cell of ours can have a line break.
pub fn cells(line: [u8], line_number: Int) -> List<Text> {
  text = line.utf8() else fail InputError { line: line_number, message: "the line isn't UTF-8" }
  rows = csv.rows(text, ',') catch e {
    fail InputError { line: line_number, message: "{e.kind.message()}" }
  }

  rows.flat_map(row => row)
}

expect cells(`Aoi,"Kita, Old Town",`, 1) == ["Aoi", "Kita, Old Town", ""]
expect cells(`Aoi,"Kita`, 3) fails InputError { line: some(3), .. }
expect cells([0xff], 4) fails InputError { line: some(4), message: "the line isn't UTF-8" }
