// The vector reader and the plain one are each tied to this model of a row.
part of fare_cells

spec fn end_of_digits(text: [u8], start: Int) -> Int {
  require 0 <= start <= text.size
  decreases text.size - start
  claim start <= result <= text.size and (result == text.size or not text[result].is_digit())
  claim every at in start..result { text[at].is_digit() }

  if start < text.size and text[start].is_digit() { end_of_digits(text, start + 1) } else { start }
}

spec fn end_of_cell(text: [u8], comma: Int) -> Int? {
  if not (0 <= comma < text.size and text[comma] == ',') { return none }
  end = end_of_digits(text, comma + 1)
  if 1 <= end - (comma + 1) <= max_digits { end } else { none }
}

spec fn end_of_cells(text: [u8], count: Int) -> Int? {
  decreases count
  claim if result is some(end) { 0 <= end <= text.size }

  if count <= 0 { 0 } else { end_of_cell(text, try end_of_cells(text, count - 1)) }
}

spec fn number(text: [u8], start: Int, end: Int) -> Int {
  require start >= 0, end <= text.size
  decreases end - start

  if end <= start { 0 } else { 10 * number(text, start, end - 1) + Int(text[end - 1]) - '0' }
}

spec fn value_of_cell(text: [u8], cell: Int) -> Int {
  opaque
  number(text, (end_of_cells(text, cell) else 0) + 1, end_of_cells(text, cell + 1) else 0)
}

spec fn has_values(text: [u8], fares: [u32], count: Int) -> Bool {
  count <= fares.size and every cell in 0..count { fares[cell] == value_of_cell(text, cell) }
}

spec fn has_cells(text: [u8], fares: [u32], count: Int) -> Bool {
  has_values(text, fares, count) and every cell in 0..count { fares[cell] <= max_yen }
}

spec fn largest_number(digit_count: Int) -> Int {
  require 0 <= digit_count <= max_digits

  [0, 9, 99, 999, 9999, 99_999, 999_999, 9_999_999][digit_count]
}

proof fn number_is_value(text: [u8], start: Int, end: Int) {
  require 0 <= start <= end <= text.size, every at in start..end { text[at].is_digit() }
  decreases end - start
  claim number(text, start, end) == value_of_digits(text[start..end], 10)
  claim if end - start <= max_digits { number(text, start, end) <= largest_number(end - start) }

  if start < end { number_is_value(text, start, end - 1) }
}

// Each cell takes at least two bytes.
proof fn fewer_cells(text: [u8], fewer: Int, count: Int) {
  require 0 <= fewer <= count
  decreases count
  claim if end_of_cells(text, count) is some(end) {
    end_of_cells(text, fewer) is some(earlier) and earlier + 2 * (count - fewer) <= end
  }

  if fewer < count { fewer_cells(text, fewer, count - 1) }
}

// The first comma from `at` on is the one after `count` cells.
spec fn is_at_cell(text: [u8], at: Int, count: Int) -> Bool {
  end_of_cells(text, count) is some(comma)
    and 0 <= at <= comma < text.size
    and text[comma] == ','
    and every earlier in at..comma { text[earlier] != ',' }
}

spec fn is_block(text: [u8], at: Int, commas: u64) -> Bool {
  0 <= at
    and at + 64 <= text.size
    and every k in 0..64 { has_bit(commas, k) == (text[at + k] == ',') }
}

spec fn has_bit_near(bits: u64, k: Int) -> Bool {
  has_bit(bits, k)
    or has_bit(bits, k + 1)
    or has_bit(bits, k + 2)
    or has_bit(bits, k + 3)
    or has_bit(bits, k + 4)
    or has_bit(bits, k + 5)
    or has_bit(bits, k + 6)
    or has_bit(bits, k + 7)
}

spec fn has_no_empty_cell(commas: u64) -> Bool {
  opaque
  every k in 0..63 { not (has_bit(commas, k) and has_bit(commas, k + 1)) }
}

spec fn has_no_long_cell(commas: u64) -> Bool {
  opaque
  every k in 0..57 { has_bit_near(commas, k) }
}

spec fn is_usual(digits: Bytes64, commas: u64) -> Bool {
  has_no_empty_cell(commas) and has_no_long_cell(commas) and every k in 0..64 { digits[k] <= 9 }
}

proof fn usual_at(commas: u64, k: Int) {
  require has_no_empty_cell(commas), has_no_long_cell(commas), k >= 0
  claim not (has_bit(commas, k) and has_bit(commas, k + 1))
  claim k > stride or has_bit_near(commas, k)
}

proof fn masks_show_faults(empty_cells: u64, has_comma_near: u64, commas: u64, near: u64) {
  require near == any_in_next_eight(commas)
  claim (empty_cells | (commas & (commas >> 1)) == 0)
    == (empty_cells == 0 and has_no_empty_cell(commas))
  claim has_long_cell(has_comma_near & near)
    == (has_long_cell(has_comma_near) or not has_no_long_cell(commas))
}

spec fn has_comma_near(text: [u8], at: Int) -> Bool {
  require 0 <= at, at + 8 <= text.size

  text[at] == ','
    or text[at + 1] == ','
    or text[at + 2] == ','
    or text[at + 3] == ','
    or text[at + 4] == ','
    or text[at + 5] == ','
    or text[at + 6] == ','
    or text[at + 7] == ','
}

// What a row of usual cells looks like around any of its bytes.
proof fn inside_cells(text: [u8], count: Int, end: Int, at: Int) {
  require end_of_cells(text, count) == end, 0 <= at < end
  decreases count
  claim text[at].is_digit() or (text[at] == ',' and at + 1 < end and text[at + 1].is_digit())
  claim if at + 8 <= end { has_comma_near(text, at) }

  if count > 0 and end_of_cells(text, count - 1) is some(comma) and at < comma {
    inside_cells(text, count - 1, comma, at)
  }
}

// A block is never refused for what comes after the row.
proof fn block_is_in_row(
  text: [u8],
  at: Int,
  count: Int,
  total: Int,
  digits: Bytes64,
  commas: u64,
) {
  require 0 <= count, count + 32 <= total, is_at_cell(text, at, count), is_block(text, at, commas)
  require every k in 0..64 { digits[k] == digit(text[at + k]) }
  claim end_of_cells(text, total) is none or is_usual(digits, commas)

  if end_of_cells(text, total) is some(end) {
    fewer_cells(text, count, total)
    prove every k in 0..64 { digits[k] <= 9 } by { inside_cells(text, total, end, at + k) }
    prove every k in 0..63 { not (has_bit(commas, k) and has_bit(commas, k + 1)) } by {
      inside_cells(text, total, end, at + k)
    }

    prove every k in 0..57 { has_bit_near(commas, k) } by { inside_cells(text, total, end, at + k) }
  }
}

// Each cell that starts in the stride ends in the block, and they fit two vectors.
proof fn cells_in_stride(digits: Bytes64, commas: u64) {
  require is_usual(digits, commas)
  claim ones.count(commas, stride) < ones.count(commas, 64) and ones.count(commas, stride) <= 28

  at_most_half(commas, 28)
}

proof fn at_most_half(commas: u64, half: Int) {
  require has_no_empty_cell(commas), has_no_long_cell(commas), half >= 0
  decreases half
  claim ones.count(commas, 2 * half) <= half

  if half > 0 { at_most_half(commas, half - 1) }
}

// Between two commas in a row is a cell.
proof fn between_commas(text: [u8], at: Int, digits: Bytes64, commas: u64, rank: Int) {
  require is_block(text, at, commas),
    is_usual(digits, commas),
    0 <= rank,
    rank + 1 < ones.count(commas, 64)
  require every k in 0..64 { digits[k] == digit(text[at + k]) }
  claim end_of_cell(text, at + ones.list(commas, 64)[rank]) == at + ones.list(commas, 64)[rank + 1]

  (start, end) = (ones.list(commas, 64)[rank], ones.list(commas, 64)[rank + 1])
  ones.next_bit(commas, start + 1)
  usual_at(commas, start)
}

// The block's commas are those after `count` cells, `count + 1` and so on.
spec fn follows_cells(text: [u8], at: Int, count: Int, commas: u64) -> Bool {
  every rank, k in ones.list(commas, 64) { end_of_cells(text, count + rank) == at + k }
}

proof fn comma_ends_cells(
  text: [u8],
  at: Int,
  count: Int,
  digits: Bytes64,
  commas: u64,
  rank: Int,
) {
  require count >= 0,
    is_at_cell(text, at, count),
    is_block(text, at, commas),
    is_usual(digits, commas)
  require every k in 0..64 { digits[k] == digit(text[at + k]) }
  require 0 <= rank < ones.count(commas, 64)
  decreases rank
  claim end_of_cells(text, count + rank) == at + ones.list(commas, 64)[rank]

  if rank > 0 {
    comma_ends_cells(text, at, count, digits, commas, rank - 1)
    between_commas(text, at, digits, commas, rank - 1)
  } else {
    ones.next_bit(commas, 0)
  }
}

proof fn block_has_cells(text: [u8], at: Int, count: Int, digits: Bytes64, commas: u64) {
  require count >= 0,
    is_at_cell(text, at, count),
    is_block(text, at, commas),
    is_usual(digits, commas)
  require every k in 0..64 { digits[k] == digit(text[at + k]) }
  claim follows_cells(text, at, count, commas)
  claim is_at_cell(text, at + stride, count + ones.count(commas, stride))

  prove every rank in 0..ones.count(commas, 64) {
    end_of_cells(text, count + rank) == at + ones.list(commas, 64)[rank]
  } by {
    comma_ends_cells(text, at, count, digits, commas, rank)
  }

  ones.next_bit(commas, stride)
}

spec fn sum_of_pairs(pairs: Bytes64, start: Int, end: Int) -> Int {
  require 0 <= start < 64, end < 64

  1_000_000 * Int(pairs[max(end - 7, start)])
    + 10_000 * Int(pairs[max(end - 5, start)])
    + 100 * Int(pairs[max(end - 3, start)])
    + pairs[max(end - 1, start)]
}

proof fn pairs_make_cell(
  text: [u8],
  at: Int,
  count: Int,
  digits: Bytes64,
  commas: u64,
  pairs: Bytes64,
  rank: Int,
) {
  require is_block(text, at, commas),
    is_usual(digits, commas),
    follows_cells(text, at, count, commas)
  require every k in 0..64 { digits[k] == digit(text[at + k]) }
  require every k in 0..64 {
    if text[at + k] == ',' {
      pairs[k] == 0
    } else if k > 0 {
      pairs[k] == 10 * digits[k - 1] + digits[k]
    }
  }

  require 0 <= rank, rank + 1 < ones.count(commas, 64)
  claim sum_of_pairs(pairs, ones.list(commas, 64)[rank], ones.list(commas, 64)[rank + 1])
    == value_of_cell(text, count + rank)
  claim value_of_cell(text, count + rank) <= max_yen

  (start, end) = (ones.list(commas, 64)[rank], ones.list(commas, 64)[rank + 1])

  pairs_make_number(text, at, pairs, start, end)
}

proof fn pairs_make_number(text: [u8], at: Int, pairs: Bytes64, start: Int, end: Int) {
  require 0 <= at, at + 64 <= text.size, 0 <= start < end < 64, pairs[start] == 0
  require every k in start + 1..end {
    pairs[k]
      == Int(text[at + k])
        - '0'
        + if k == start + 1 { 0 } else { 10 * (Int(text[at + k - 1]) - '0') }
  }

  require end - start <= 8
  claim sum_of_pairs(pairs, start, end) == number(text, at + start + 1, at + end)
}
