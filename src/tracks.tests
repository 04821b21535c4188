import ./samples

const names: List<Text> = ["A", "B", "C, Old"]

fn refusal(text: Str) -> Text { samples.verdict(() => parse(text, names)) }

test "tracks are read in tenths of a kilometer" {
  expect parse("from,to,km\r\nB,A,2.4\r\n\r\nB,\"C, Old\",7\nA,\"C, Old\",0", names) == [
    Track { from: 0, to: 1, length: 24 },
    Track { from: 0, to: 2, length: 0 },
    Track { from: 1, to: 2, length: 70 },
  ]
}

test "the shortest of several tracks between two stations is kept" {
  expect parse("from,to,km\nB,A,2.4\nB,\"C, Old\",7\nA,B,0\nB,A,1", names)
    == [Track { from: 0, to: 1, length: 0 }, Track { from: 1, to: 2, length: 70 }]
}

test "the map and the fare table have to name the same stations" {
  expect refusal("from,to,km\nA,D,1") == "2: the fare table has no station \"D\""
  expect refusal("from,to,km\na,B,1") == "2: the fare table has no station \"a\""
  expect refusal("from,to,km\nA,B,1") == "0: no track reaches C, Old"
  expect refusal("") == "0: no track reaches A"
}

test "a malformed map is refused" {
  expect refusal("A,B,1") == "1: expected the header from,to,km"
  expect refusal("from,to,km\nA,B") == "2: expected two stations and a length"
  expect refusal("from,to,km\nA,A,1") == "2: the track joins A to itself"
  expect refusal("from,to,km\nA,B,{each("", "-1", "1.25", "far")}")
    == "2: expected a length such as 2.4, to a tenth of a kilometer"
}

test "the tracks may be as long as an image holds, and no longer" {
  too_much = "an image holds at most 1677721.5 km of track"
  expect refusal("from,to,km\nA,B,1677721.4\nA,\"C, Old\",0.1") == "accepted"
  expect refusal("from,to,km\nA,B,1677721.4\nA,\"C, Old\",0.2") == "3: {too_much}"
  expect refusal("from,to,km\nA,B,1677721.6") == "2: {too_much}"
}

test "a blank line may follow a byte-order mark" {
  expect refusal("\u{feff}\r\nfrom,to,km\r\nA,B,1\r\nB,\"C, Old\",1") == "accepted"
}

test "a byte-order mark, line endings and blank lines make no difference" {
  lines = ["from,to,km", "A,B,1", "B,\"C, Old\",2"]
  (mark, ending) = (each("", "\u{feff}"), each("\n", "\r\n"))
  var text = "{mark}"
  for line in lines { text.add("{ending.repeat(each(0, 2))}{line}{ending}") }
  expect parse(text, names) == parse(lines.join("\n"), names)
}
