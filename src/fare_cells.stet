// Reads a row's fares with vectors, if they're written in the usual way.
import masks
import cpu/simd
import cpu/simd512
import ./ones
import ./units { max_yen }
import ./vectors { Bytes64, bytes_by }

part proofs/fare_cells

// Blocks overlap, so that each cell is in one of them whole, with the commas on both sides of it.
const block_size = 64
const stride = 56
const max_digits = block_size - stride - 1

const cells_per_vector = 16

// Fills `fares` from the start of text such as ",140,190", and returns where the last one's digits
// end. Returns none, and may leave anything there, unless each has a comma and 1 to 7 digits. So a
// fare that it accepts isn't too large.
pub fn parse(text: [u8], edit fares: [u32]) -> Size? {
  claim result == plain_parse(text, fares.size)?.1
  claim if result is not none { plain_parse(text, fares.size)?.0 == copy fares }
  claim if result is some(end) {
    end <= text.size and every fare in fares { fare <= max_yen }
  }

  claim never panics

  parse_cells(text, edit fares)
}

fn parse_cells(text: [u8], edit fares: [u32]) -> Size? {
  claim result == end_of_cells(text, fares.size)
  claim if result is not none { has_cells(text, fares, fares.size) }

  var (at, done) = try parse_blocks(text, edit fares)
  for count in done..fares.size {
    invariant end_of_cells(text, count) == at and has_cells(text, fares, count)

    proof fewer_cells(text, count + 1, fares.size)
    (fare, end) = try parse_cell(text, at)
    fares[count] = fare
    at = end
  }

  at
}

inline fn parse_cell(text: [u8], comma: Size) -> (u32, Size)? {
  claim result?.1 == end_of_cell(text, comma)
  claim if result is some((fare, end)) { fare == number(text, comma + 1, end) and fare <= max_yen }

  if text.get(comma) != ',' { return none }
  start = comma + 1
  var at: Size = start, fare = u32(0)
  while text.get(at) is some(byte) and byte.is_digit() {
    invariant start <= at <= min(text.size, start + max_digits)
    invariant end_of_digits(text, at) == end_of_digits(text, start)
    invariant fare == number(text, start, at) and fare <= largest_number(at - start)

    if at - start == max_digits { return none }
    fare = fare * 10 + (byte - '0')
    at += 1
  }

  if at == start { none } else { (fare, at) }
}

pub fn plain_parse(text: [u8], count: Size) -> (List<u32>, Size)? {
  claim result?.1 == end_of_cells(text, count)
  claim if result is some((fares, _)) { fares.size == count and has_values(text, fares, count) }

  var fares = List<u32>(), rest = text
  for done in 0..count {
    invariant rest.size <= text.size and rest == text[text.size - rest.size..]
    invariant end_of_cells(text, done) == text.size - rest.size
    invariant fares.size == done and has_values(text, fares, done)

    rest = try rest.strip_prefix(",")
    size = rest.find_where(byte => not byte.is_digit()) else rest.size
    spec start = text.size - rest.size
    proof number_is_value(text, start, start + size)
    if size > 7 { return none }
    fares.push(u32(try rest[..size].parse_digits(10)))
    rest = rest[size..]
  }

  (fares, text.size - rest.size)
}

// Reads all but the last few cells. Returns where the comma before those is, and how many it read.
// It stops while the cells that are left would still fill a block, so it never looks past the row.
simd fn parse_blocks(text: [u8], edit fares: [u32]) -> (Size, Size)? {
  claim match result {
    some((at, count)) =>
      count <= fares.size and end_of_cells(text, count) == at and has_cells(text, fares, count)
    none => end_of_cells(text, fares.size) is none
  }

  if text.get(0) != ',' {
    proof if fares.size > 0 { fewer_cells(text, 1, fares.size) }
    return if fares.is_empty() { (0, 0) } else { none }
  }

  var at: Size = 0, count: Size = 0, faults = Faults.none_yet()
  while at + block_size <= text.size and count + 2 * cells_per_vector <= fares.size {
    invariant if faults.has_any() { end_of_cells(text, fares.size) is none }
    invariant if not faults.has_any() {
      count <= fares.size and is_at_cell(text, at, count) and has_cells(text, fares, count)
    }

    bytes = bytes_by(k => text[at + k])
    digits = bytes_by(k => digit(bytes[k]))
    commas = masks.bitmask_x64(k => bytes[k] == ',')
    proof if not faults.has_any() { block_is_in_row(text, at, count, fares.size, digits, commas) }
    faults.add(digits, commas)
    proof if not faults.has_any() { block_has_cells(text, at, count, digits, commas) }
    count = store_block(proof_only(text), proof_only(at), bytes, digits, commas, edit fares, count)
    at += stride
  }

  if faults.has_any() { return none }
  (at + (try text[at..].find(',')), count)
}

inline fn digit(byte: u8) -> u8 {
  if byte == ',' { 0 } else { byte -% '0' }
}

// What's wrong with the blocks so far. It's only looked at after the last.
data Faults { largest_digit: Bytes64, empty_cells: u64, has_comma_near: u64 }

inline fn Faults.none_yet() -> Faults {
  claim not result.has_any()

  Faults { largest_digit: [0; block_size], empty_cells: 0, has_comma_near: ~u64(0) }
}

inline fn Faults.add(edit self, digits: Bytes64, commas: u64) {
  claim @has_any() == ((old self).has_any() or not is_usual(digits, commas))

  near = any_in_next_eight(commas)
  proof masks_show_faults(@empty_cells, @has_comma_near, commas, near)
  @largest_digit = bytes_by(k => max(@largest_digit[k], digits[k]))
  @empty_cells |= commas & (commas >> 1)
  @has_comma_near &= near
}

inline fn Faults.has_any(self) -> Bool {
  @empty_cells != 0 or has_long_cell(@has_comma_near) or @largest_digit.any(largest => largest > 9)
}

inline fn has_long_cell(has_comma_near: u64) -> Bool { ~has_comma_near % (1 << (stride + 1)) != 0 }

// Sets each of the first 57 bits if it or one of the seven above it is set.
inline fn any_in_next_eight(bits: u64) -> u64 {
  twos = bits | bits.rotate_right(1)
  fours = twos | twos.rotate_right(2)
  fours | fours.rotate_right(4)
}

// Stores the cells that start in a block's stride after the first `count`, and returns the new
// count.
inline fn store_block(
  text: ProofOnly<List<u8>>,
  at: ProofOnly<Int>,
  bytes: Bytes64,
  digits: Bytes64,
  commas: u64,
  edit fares: [u32],
  count: Size,
) -> Size {
  require count + 2 * cells_per_vector <= fares.size
  proved require is_block(text, at, commas)
  proved require every k in 0..64 { bytes[k] == text[at + k] and digits[k] == digit(bytes[k]) }
  claim result == count + ones.count(commas, stride)
  claim if is_usual(digits, commas)
      and follows_cells(text, at, count, commas)
      and has_cells(text, old fares, count) {
    result <= fares.size and has_cells(text, fares, result)
  }

  pairs = pairs_of(bytes, digits)
  places = ones.positions(commas)
  edit cells = fares[count..count + 2 * cells_per_vector]
  store_cells(pairs, places, 0, edit cells[..cells_per_vector])
  if ones.total(commas) > cells_per_vector + 1 {
    store_cells(pairs, places, cells_per_vector, edit cells[cells_per_vector..])
  }

  proof if is_usual(digits, commas) and follows_cells(text, at, count, commas) {
    cells_in_stride(digits, commas)
    prove every cell in count..count + ones.count(commas, stride) {
      fares[cell] == sum_of_pairs(pairs, places[cell - count], places[cell - count + 1])
    }

    prove every cell in count..count + ones.count(commas, stride) {
      fares[cell] == value_of_cell(text, cell) and fares[cell] <= max_yen
    } by {
      pairs_make_cell(text, at, count, digits, commas, pairs, cell - count)
    }
  }

  count + ones.low_bits(commas, stride).count_ones()
}

// Each digit becomes the value of the two that end with it, and a comma stays 0.
inline fn pairs_of(bytes: Bytes64, digits: Bytes64) -> Bytes64 {
  claim every k in 0..64 {
    if bytes[k] == ',' {
      result[k] == 0
    } else if k > 0 and digits[k - 1] <= 9 and digits[k] <= 9 {
      result[k] == 10 * digits[k - 1] + digits[k]
    }
  }

  tens = simd.shuffle_u8x64(bytes_by(k => u8(k % 16 * 10)), digits)
  earlier_tens = simd512.permute_u8x64(tens, bytes_by(k => u8(max(k - 1, 0))))
  bytes_by(k => if bytes[k] == ',' { 0 } else { earlier_tens[k] +% digits[k] })
}

// Stores 16 of a block's cells, starting with the given one. `places` has each comma's position.
inline fn store_cells(pairs: Bytes64, places: Bytes64, first: u8, edit fares: [u32]) {
  require first <= cells_per_vector, fares.size == cells_per_vector
  claim every cell, fare in fares {
    (start, end) = (places[first + cell], places[first + cell + 1])
    if start < 64 and end < 64 { fare == sum_of_pairs(pairs, start, end) }
  }

  add_pairs(simd512.permute_u8x64(pairs, pair_places(places, first)), edit fares)
}

// A cell gets four lanes for its last four pairs. If it's shorter, they read the comma before it.
inline fn pair_places(places: Bytes64, first: u8) -> Bytes64 {
  require first <= cells_per_vector
  claim every k in 0..64 {
    (start, end) = (Int(places[first + k / 4]), Int(places[first + k / 4 + 1]))
    if start < 64 and end < 64 { result[k] == max(end - 7 + k % 4 * 2, start) }
  }

  starts = simd512.permute_u8x64(places, bytes_by(k => first + u8(k / 4)))
  ends = simd512.permute_u8x64(places, bytes_by(k => first + u8(k / 4) + 1))
  bytes_by(k => u8.wrap(max(i8.wrap(ends[k] -% u8(7 - k % 4 * 2)), i8.wrap(starts[k]))))
}

inline fn add_pairs(pairs: Bytes64, edit fares: [u32]) {
  require fares.size == cells_per_vector
  claim every cell, fare in fares {
    fare
      == 1_000_000 * Int(pairs[4 * cell])
        + 10_000 * Int(pairs[4 * cell + 1])
        + 100 * Int(pairs[4 * cell + 2])
        + pairs[4 * cell + 3]
  }

  var weights = [i8(0); block_size]
  for k in 0..block_size {
    weights[k] = if k % 2 == 0 { 100 } else { 1 }
  }

  fours = simd512.mul_add_pairs_u8x64(pairs, weights)
  for k in 0..cells_per_vector {
    fares[k] = u32.wrap(i32(fours[2 * k]) * 10_000 + i32(fours[2 * k + 1]))
  }
}
