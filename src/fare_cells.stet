// Reads a row's fares with vectors, if they're written in the usual way.
import masks
import cpu/simd
import cpu/simd512
import ./vectors { Bytes64, bytes_by }

// Blocks overlap, so that each cell is in one of them whole, with the commas on both sides of it.
const block_size = 64
const stride = 56
const max_digits = block_size - stride - 1

const cells_per_vector = 16

// Fills `fares` from the start of text such as ",140,190", and returns where the last one's digits
// end. Returns none, and may leave anything there, unless each has a comma and 1 to 7 digits. So a
// fare that it accepts isn't too large.
pub fn parse(text: [u8], edit fares: [u32]) -> Size? {
  tested claim result == plain_parse(text, fares.size)?.1
  tested claim if result is not none { plain_parse(text, fares.size)?.0 == copy fares }

  var (at, count) = try parse_blocks(text, edit fares)
  for edit fare in fares[count..] {
    if text.get(at) != ',' { return none }
    start = at + 1
    at = start
    fare = 0
    while text.get(at) is some(byte) and byte.is_digit() {
      if at - start == max_digits { return none }
      fare = fare * 10 + (byte - '0')
      at += 1
    }

    if at == start { return none }
  }

  at
}

fn plain_parse(text: [u8], count: Size) -> (List<u32>, Size)? {
  var fares = List<u32>(), rest = text
  for _ in 0..count {
    rest = try rest.strip_prefix(",")
    size = rest.find_where(byte => not byte.is_digit()) else rest.size
    if size > 7 { return none }
    fares.push(u32(try rest[..size].parse_digits(10)))
    rest = rest[size..]
  }

  (fares, text.size - rest.size)
}

// Reads all but the last few cells. Returns where the comma before those is, and how many it read.
// It stops while the cells that are left would still fill a block, so it never looks past the row.
simd fn parse_blocks(text: [u8], edit fares: [u32]) -> (Size, Size)? {
  if not text.starts_with(",") {
    return if fares.is_empty() { (0, 0) } else { none }
  }

  var at: Size = 0, count: Size = 0
  var largest_digit = [u8(0); block_size], empty_cells = u64(0), has_comma_near = ~u64(0)
  while at + block_size <= text.size and count + 2 * cells_per_vector <= fares.size {
    bytes = bytes_by(k => text[at + k])
    digits = bytes_by(k => if bytes[k] == ',' { 0 } else { bytes[k] -% '0' })
    commas = masks.bitmask_x64(k => bytes[k] == ',')
    largest_digit = bytes_by(k => max(largest_digit[k], digits[k]))
    empty_cells |= commas & (commas >> 1)
    has_comma_near &= any_in_next_eight(commas)

    // Each digit becomes the value of the two that end with it, and a comma stays 0.
    tens = simd.shuffle_u8x64(bytes_by(k => u8(k % 16 * 10)), digits)
    earlier_tens = simd512.permute_u8x64(tens, bytes_by(k => u8(max(k - 1, 0))))
    pairs = bytes_by(k => if bytes[k] == ',' { 0 } else { earlier_tens[k] +% digits[k] })

    places = simd512.compress_u8x64(bytes_by(k => u8(k)), commas)
    store_cells(pairs, places, 0, edit fares[count..])
    if commas.count_ones() > cells_per_vector + 1 {
      store_cells(pairs, places, cells_per_vector, edit fares[count..])
    }

    count += (commas % (1 << stride)).count_ones()
    at += stride
  }

  has_long_cell = ~has_comma_near % (1 << (stride + 1)) != 0
  if empty_cells != 0 or has_long_cell or largest_digit.any(digit => digit > 9) { return none }
  (at + (try text[at..].find(',')), count)
}

// Sets each of the first 57 bits if it or one of the seven above it is set.
inline fn any_in_next_eight(bits: u64) -> u64 {
  twos = bits | bits.rotate_right(1)
  fours = twos | twos.rotate_right(2)
  fours | fours.rotate_right(4)
}

// Stores 16 of a block's cells, starting with the given one. `places` has each comma's position.
inline fn store_cells(pairs: Bytes64, places: Bytes64, first: u8, edit fares: [u32]) {
  require first <= cells_per_vector, fares.size >= 2 * cells_per_vector

  // A cell gets four lanes for its last four pairs. If it's shorter, they read the comma before it.
  starts = simd512.permute_u8x64(places, bytes_by(k => first + u8(k / 4)))
  ends = simd512.permute_u8x64(places, bytes_by(k => first + u8(k / 4) + 1))
  sources = bytes_by(k => u8.wrap(max(i8.wrap(ends[k] -% u8(7 - k % 4 * 2)), i8.wrap(starts[k]))))

  var weights = [i8(0); block_size]
  for k in 0..block_size {
    weights[k] = if k % 2 == 0 { 100 } else { 1 }
  }

  fours = simd512.mul_add_pairs_u8x64(simd512.permute_u8x64(pairs, sources), weights)
  for k in 0..cells_per_vector {
    fares[first + k] = u32.wrap(i32(fours[2 * k]) * 10_000 + i32(fours[2 * k + 1]))
  }
}
