import ./samples

const stations: List<Text> = ["A", "B", "C, Old"]

fn refusal(text: [u8]) -> Text { samples.verdict(() => parse(text, stations)) }

test "regions are numbered in the order that the file first names them" {
  expect parse("station,region\n\"C, Old\",West\nA,\"Isles, North\"\nB,West", stations)
    == Regions { names: ["West", "Isles, North"], by_station: [1, 0, 0] }
}

test "names are compared exactly, and may be a station's" {
  expect parse("station,region\nA,A\nB,a\n\"C, Old\", A", stations).names == ["A", "a", " A"]
}

test "a byte-order mark, line endings and blank lines make no difference" {
  lines = ["station,region", "A,East", "B,West", "\"C, Old\",East"]
  (mark, ending) = (each("", "\u{feff}"), each("\n", "\r\n"))
  var text = "{mark}"
  for line in lines { text.add("{ending.repeat(each(0, 2))}{line}{ending}") }
  expect parse(text, stations) == parse(lines.join("\n"), stations)
}

test "a wrong header or row is refused" {
  expect refusal(each("A,East", "region,station", "station,region,"))
    == "1: expected the header station,region"
  expect refusal("station,region\n\n{each("A", "A,East,West")}")
    == "3: expected a station and a region"
  expect refusal("station,region\nA,\"East").starts_with("2: ")
  expect refusal(concat(["station,region\nA,", [0xff]])) == "2: the line isn't UTF-8"
}

test "a region is named by the same rules as a station" {
  expect refusal("station,region\nA,{each("", " ", "East\t", "\u{1b}")}")
    == "2: the region's name is blank or has a control character"
  expect refusal("station,region\nA,\u{feff}East")
    == "2: the region's name starts with a byte-order mark"
}

test "each of the table's stations has just one row" {
  expect refusal("station,region\na,East") == "2: the fare table has no station \"a\""
  expect refusal("station,region\nB,East\nB,{each("East", "West")}")
    == "3: there are two rows for B"
  expect refusal("station,region\nA,East") == "0: there's no row for B"
  expect refusal(each("", "station,region", "station,region\nB,East")) == "0: there's no row for A"
}

test "there may be sixteen regions, and no more" {
  many = List.filled_by(17, number => "S{number}")
  text = "station,region\n{List.filled_by(16, number => "S{number},R{number}\n").join("")}"
  expect parse("{text}S16,R15", many).names.size == 16
  expect parse("{text}S16,R16", many) fails InputError {
    line: some(18),
    message: "an image holds at most 16 regions",
  }
}
