import ./samples { parse }

fn refusal(text: Str) -> Text { samples.verdict(() => parse(text)) }

test "rows are origins, in any order, and columns are destinations" {
  table = parse("from,Aoi,\"Kita, Old\"\r\n\"Kita, Old\",\"210\",0\r\n\r\nAoi,140,16777215")
  expect table.names == ["Aoi", "Kita, Old"]
  expect table.rows == [[140, 16_777_215], [210, 0]]
}

test "any fares are read as they were written" (a: Yen, b: Yen, c: Yen, d: Yen) {
  expect parse(",東,西\n東,{a},{b}\n西,{c},{d}\n").rows == [[a, b], [c, d]]
}

test "a fare that isn't a whole number of yen in range is refused" {
  cell = each("", "-1", "+1", "1.5", " 1", "1e3", "16777216", "99999999999999999999", "\"1,000\"")
  expect refusal(",A,B\nA,0,{cell}\nB,1,0")
    == "2: the fare from A to B isn't a whole number of yen from 0 to 16,777,215"
}

test "a table has to have exactly one fare for each trip" {
  expect refusal("") == "0: the fare table is empty"
  expect refusal("from") == "1: the header names no stations"
  expect refusal(",A,A") == "1: there are two columns for A"
  expect refusal(",A,B\nA,0,1") == "0: there's no row of fares from B"
  expect refusal(",A,B\nA,0") == "2: expected a station and 2 fares"
  expect refusal(",A,B\nA,0,1,2") == "2: expected a station and 2 fares"
  expect refusal(",A\nA,0\n\nA,0") == "4: there are two rows for A"
  expect refusal(",A\nB,0") == "2: the header has no station \"B\""
}

test "a name has to be printable" {
  expect refusal(",A,{each("", " ", "B\u{1b}")}")
    == "1: the name in column 3 is blank or has a control character"
}

test "the header may name as many stations as an image holds, and no more" {
  header = List.filled_by(max_stations, number => ",{number}").join("")
  expect refusal(header) == "0: there's no row of fares from 0"
  expect refusal("{header},last") == "1: an image holds at most 65,535 stations"
}

test "a long row is read alike, however its cells are written" {
  names = List.filled_by(60, number => "S{number}")
  quote_name = each("", "\"")
  last_cell = each("16777215", "\"16777215\"", "00000000016777215", "9999999")
  rows = names.map(name => "{quote_name}{name}{quote_name}{",140".repeat(59)},{last_cell}\n")
  last_fare = Yen(last_cell.trim_chars("\"").to_int() else panic("it's a number"))
  expect parse(",{names.join(",")}\n{rows.join("")}").rows
    == List.filled(60, List.filled(59, Yen(140)) + [last_fare])
}

test "each line of the first cell has to be UTF-8" {
  expect parse(concat(["\"to\n", [u8(0xff)], "\nfrom\",A\nA,0"])) fails InputError {
    line: some(2),
    message: "the line isn't UTF-8",
  }
}
