import random

// Returns a row whose cells have from 1 to `most_digits` digits, some with leading zeros.
fn any_row(count: Size, most_digits: Int, seed: Int) -> List<u8> {
  var rng = random.new(seed), text = List<u8>()
  for _ in 0..count {
    text.push(',')
    for _ in 0..=rng.below(most_digits) { text.push('0' + u8(rng.below(10))) }
  }

  text
}

fn parsed(text: [u8], count: Size) -> List<u32>? {
  var fares = List.filled(count, u32(0))
  if parse(text, edit fares) == text.size { fares } else { none }
}

test "rows of any length are read as the plain reader does" (extra: u8, seed: Int) {
  count = Int(extra) + 1
  text = any_row(count, each(1, 2, 4, 7), seed)
  expect parsed(text, count) is some(found) and found == plain_parse(text, count)?.0
  var fares = List.filled(count, u32(0))
  expect parse(text + "\nNext,1,2".repeat(9).bytes, edit fares) == text.size
  expect parsed(text, count - 1) is none and parsed(text, count + 1) is none
}

test "a wrong byte anywhere in a long row is noticed" {
  whole = any_row(80, each(1, 3, 7), 1)
  for wrong in ",0/: \"\r\u{ff}".bytes {
    for at in 0..whole.size {
      var text = copy whole
      text[at] = wrong
      count = text.count(byte => byte == ',')
      var fares = List.filled(count, u32(0))
      expect parse(text, edit fares).map(end => (fares, end)) == plain_parse(text, count)
    }
  }
}

test "a cell of more than seven digits is left to the plain reader, wherever it is" {
  long_cell = ",{"0".repeat(each(8, 9, 70, 130))}"
  for before in 0..70 {
    expect parsed(",1".repeat(before) + long_cell + ",1".repeat(99), before + 100) is none
  }
}
