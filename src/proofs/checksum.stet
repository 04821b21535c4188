// The proof has three stages: the vectors do a long division, the bytes are the remainder plus the
// quotient times P(x^512), and a multiple of that leaves the register at 0.
part of checksum

const polynomial: u32 = 0xedb8_8320
const words_per_round = round_size / 8

// The long division, a 64-bit word at a time.
spec data Division { register: u32, bytes: List<u8> }

spec fn Division.quotient_size(self) -> Int { @bytes.size / 8 - words_per_round }

spec fn word_of(bytes: [u8], at: Int) -> u64 {
  if 0 <= at and 8 * at + 8 <= bytes.size { bytes.load_le64(8 * at) } else { 0 }
}

// The register stands one round before the start, where only the last term reaches it.
spec fn Division.quotient(self, at: Int) -> u64 {
  decreases (max(at + 1, 0), gap_count + 1)

  if at == -words_per_round { return @register }
  if 0 <= at < @quotient_size() { @sum(at, gap_count) } else { 0 }
}

spec fn Division.sum(self, at: Int, terms: Int) -> u64 {
  opaque

  require at >= 0, 0 <= terms <= gap_count
  decreases (max(at + 1, 0), terms)

  if terms == 0 { return word_of(@bytes, at) }
  @sum(at, terms - 1) ^ @quotient(at - 8 * gaps[terms - 1])
}

spec fn Division.has_round(self, round: [u8], number: Int) -> Bool {
  round.size == round_size and appears_at(@bytes, round, number * round_size)
}

spec fn Division.has_latest(self, latest: Latest, number: Int, next_row: Int) -> Bool {
  every row in 0..degree {
    every k in 0..8 {
      latest[row][k] == @quotient(words_per_round * (number - Int(row >= next_row)) + 8 * row + k)
    }
  }
}

spec fn Division.has_sum(self, words: Row, number: Int, row: Int, terms: Int) -> Bool {
  require number >= 0, row >= 0, 0 <= terms <= gap_count

  every k in 0..8 {
    words[k] == @sum(words_per_round * number + 8 * row + k, terms)
  }
}

spec fn Division.has_remainder(self, remainder: [u8], size: Int) -> Bool {
  every at in 0..size {
    word_of(remainder, at) == @sum(max(@quotient_size(), 0) + at, gap_count)
  }
}

proof fn row_is_loaded(division: Division, round: [u8], number: Int, row: Int, words: Row) {
  require 0 <= row < degree, division.has_round(round, number)
  require every k in 0..8 { words[k] == round.load_le64(row * row_size + 8 * k) }
  claim division.has_sum(words, number, row, 0)
}

proof fn term_is_added(division: Division, latest: Latest, number: Int, row: Int, term: Int) {
  require number >= 0,
    0 <= row < degree,
    0 <= term < gap_count,
    division.has_latest(latest, number, row)
  claim every k in 0..8 {
    at = words_per_round * number + 8 * row + k
    division.sum(at, term + 1) == division.sum(at, term) ^ latest[back(row, term)][k]
  }
}

proof fn last_term_is_added(division: Division, latest: Latest, number: Int, row: Int, term: Int) {
  require number >= 0,
    0 <= row < degree,
    0 <= term < gap_count,
    division.has_latest(latest, number, 0)
  require division.quotient_size() == words_per_round * number
  claim every k in 0..8 {
    at = words_per_round * number + 8 * row + k
    division.sum(at, term + 1)
      == if gaps[term] > row {
        division.sum(at, term) ^ latest[back(row, term)][k]
      } else {
        division.sum(at, term)
      }
  }
}

spec fn shifted(register: u32, bits: Int) -> u32 {
  opaque
  Crc.shift_bits(register, polynomial, bits)
}

proof fn shift_is_linear(a: u32, b: u32, bits: Int) {
  claim shifted(a ^ b, bits) == shifted(a, bits) ^ shifted(b, bits) and shifted(0, bits) == 0

  crc.shift_bits_xor(a, b, polynomial, bits)
  crc.shift_bits_zero(polynomial, bits)
}

proof fn shifts_add(register: u32, first: Int, second: Int) {
  require first >= 0, second >= 0
  claim shifted(shifted(register, first), second) == shifted(register, first + second)
  claim shifted(register, 0) == register
}

spec fn register_after(register: u32, bytes: [u8], count: Int) -> u32 {
  require count <= bytes.size

  Crc.register_after(register, polynomial, bytes, count)
}

// The register after a word's first few bytes.
spec fn fed(register: u32, word: u64, count: Int) -> u32 {
  opaque

  require 0 <= count <= 8
  decreases count

  if count == 0 { return register }
  shifted(fed(register, word, count - 1) ^ byte_of(word, count - 1), 8)
}

spec fn byte_of(word: u64, at: Int) -> u32 {
  require 0 <= at < 8

  u32(u8.wrap(word >> (8 * at)))
}

proof fn word_is_fed(register: u32, bytes: [u8], at: Int, count: Int) {
  require at >= 0, 8 * at + 8 <= bytes.size, 0 <= count <= 8
  decreases count
  claim register_after(register, bytes, 8 * at + count)
    == fed(register_after(register, bytes, 8 * at), word_of(bytes, at), count)

  if count > 0 {
    word_is_fed(register, bytes, at, count - 1)

    // The word's next byte is the text's next byte.
    vectors.byte_of_word(bytes, 8 * at, count - 1)
  }
}

proof fn xors_regroup(a: u32, b: u32, c: u32, d: u32) {
  claim (a ^ b) ^ (c ^ d) == (a ^ c) ^ (b ^ d) by bits
}

proof fn feeding_is_linear(a: u32, b: u32, one: u64, other: u64, count: Int) {
  require 0 <= count <= 8
  decreases count
  claim fed(a ^ b, one ^ other, count) == fed(a, one, count) ^ fed(b, other, count)

  if count > 0 {
    at = count - 1
    feeding_is_linear(a, b, one, other, at)

    // Feeding a byte is an XOR and then a shift, and both are linear.
    xors_regroup(fed(a, one, at), fed(b, other, at), byte_of(one, at), byte_of(other, at))
    shift_is_linear(fed(a, one, at) ^ byte_of(one, at), fed(b, other, at) ^ byte_of(other, at), 8)
  }
}

proof fn zeros_only_shift(register: u32, count: Int) {
  require 0 <= count <= 8
  decreases count
  claim fed(register, 0, count) == shifted(register, 8 * count)

  shifts_add(register, max(8 * count - 8, 0), 8)
  if count > 0 { zeros_only_shift(register, count - 1) }
}

proof fn own_bytes_clear(register: u32, count: Int) {
  require 0 <= count <= 8
  decreases count
  claim fed(register, register, count) == if count < 4 { register >> (8 * count) } else { 0 }

  if count > 0 { own_bytes_clear(register, count - 1) }
}

// The register after the quotient's first words, with zeros on both sides of it.
spec fn Division.quotient_crc(self, size: Int) -> u32 {
  opaque

  decreases size

  if size <= 0 { 0 } else { fed(@quotient_crc(size - 1), @quotient(size - 1), 8) }
}

// The same for the quotient times the first few of P's lower terms.
spec fn Division.product_crc(self, size: Int, terms: Int) -> u32 {
  opaque

  require 0 <= terms <= gap_count
  decreases terms
  claim size > 0 or result == 0

  if terms == 0 {
    0
  } else {
    @product_crc(size, terms - 1) ^ @quotient_crc(size - 8 * gaps[terms - 1])
  }
}

// A word's sum is the dividend's word plus the product's.
proof fn sum_is_fed(division: Division, start: u32, at: Int, terms: Int) {
  require at >= 0, 0 <= terms <= gap_count
  decreases terms
  claim fed(start, division.sum(at, terms), 8) ^ division.product_crc(at + 1, terms)
    == fed(start ^ division.carried(at, terms), word_of(division.bytes, at), 8)

  if terms > 0 {
    source = at - 8 * gaps[terms - 1]
    added = if source == -words_per_round {
      division.register
    } else {
      division.quotient_crc(source)
    }

    prove fed(added, division.quotient(source), 8) == division.quotient_crc(source + 1) by {
      own_bytes_clear(added, 8)
    }

    sum_is_fed(division, start ^ added, at, terms - 1)
    feeding_is_linear(
      start ^ added,
      added,
      division.sum(at, terms - 1),
      division.quotient(source),
      8,
    )
    xors_cancel(start, added, division.carried(at, terms - 1))
    xors_cancel(
      fed(start ^ added, division.sum(at, terms - 1), 8),
      division.quotient_crc(source + 1),
      division.product_crc(at + 1, terms - 1),
    )
    prove division.carried(at, terms) == division.carried(at, terms - 1) ^ added
  }
}

spec fn Division.carried(self, size: Int, terms: Int) -> u32 {
  require 0 <= terms <= gap_count

  if size == 0 and terms > 0 { @register } else { @product_crc(size, terms) }
}

proof fn xors_cancel(a: u32, b: u32, c: u32) {
  claim (a ^ b) ^ b == a and (a ^ b) ^ c == a ^ (c ^ b) and (a ^ b) ^ (c ^ b) == a ^ c by bits
}

// The register after the first sums, which are the quotient and then the remainder.
spec fn Division.sums_crc(self, size: Int) -> u32 {
  opaque

  decreases size

  if size <= 0 { 0 } else { fed(@sums_crc(size - 1), @sum(size - 1, gap_count), 8) }
}

proof fn bytes_are_sums_and_product(division: Division, size: Int) {
  require 0 <= 8 * size <= division.bytes.size
  decreases size
  claim register_after(division.register, division.bytes, 8 * size)
    == division.sums_crc(size) ^ division.carried(size, gap_count)

  if size > 0 {
    bytes_are_sums_and_product(division, size - 1)
    word_is_fed(division.register, division.bytes, size - 1, 8)
    sum_is_fed(division, division.sums_crc(size - 1), size - 1, gap_count)
  }
}

proof fn sums_start_with_quotient(division: Division, size: Int) {
  require 0 <= size <= division.quotient_size()
  decreases size
  claim division.sums_crc(size) == division.quotient_crc(size)

  if size > 0 { sums_start_with_quotient(division, size - 1) }
}

proof fn quotient_ends_in_zeros(division: Division, extra: Int) {
  require division.quotient_size() >= 0, extra >= 0
  decreases extra

  spec end = division.quotient_size()
  claim division.quotient_crc(end + extra) == shifted(division.quotient_crc(end), 64 * extra)

  shifts_add(division.quotient_crc(end), max(64 * extra - 64, 0), 64)
  if extra > 0 {
    quotient_ends_in_zeros(division, extra - 1)
    zeros_only_shift(division.quotient_crc(end + extra - 1), 8)
  }
}

proof fn sums_end_with_remainder(division: Division, remainder: [u8], size: Int) {
  require division.quotient_size() >= 0,
    0 <= 8 * size <= remainder.size,
    division.has_remainder(remainder, size)
  decreases size

  spec end = division.quotient_size() + size
  claim division.sums_crc(end)
    == register_after(0, remainder, 8 * size) ^ division.quotient_crc(end)

  if size == 0 {
    sums_start_with_quotient(division, end)
  } else {
    sums_end_with_remainder(division, remainder, size - 1)
    word_is_fed(0, remainder, size - 1, 8)
    feeding_is_linear(
      register_after(0, remainder, 8 * size - 8),
      division.quotient_crc(end - 1),
      word_of(remainder, size - 1),
      0,
      8,
    )
  }
}

// The register times P(x^power), as far as P's first few lower terms.
spec fn times_p(register: u32, power: Int, terms: Int) -> u32 {
  opaque

  require 0 <= terms <= gap_count
  decreases terms

  (if terms == 0 { 0 } else { times_p(register, power, terms - 1) })
    ^ shifted(register, power * exponent(terms))
}

spec fn exponent(term: Int) -> Int {
  require 0 <= term <= gap_count
  claim 0 <= result <= degree

  if term == 0 { degree } else { degree - gaps[term - 1] }
}

proof fn product_is_times_p(division: Division, terms: Int) {
  require division.quotient_size() >= 0, 0 <= terms <= gap_count
  decreases terms

  spec end = division.quotient_size() + words_per_round
  claim division.product_crc(end, terms) ^ division.quotient_crc(end)
    == times_p(division.quotient_crc(division.quotient_size()), 512, terms)

  quotient_ends_in_zeros(division, 8 * exponent(terms))
  if terms > 0 { product_is_times_p(division, terms - 1) }
}

proof fn times_p_is_linear(a: u32, b: u32, bits: Int, power: Int, terms: Int) {
  require bits >= 0, power >= 0, 0 <= terms <= gap_count
  decreases terms
  claim times_p(a ^ b, power, terms) == times_p(a, power, terms) ^ times_p(b, power, terms)
  claim times_p(shifted(a, bits), power, terms) == shifted(times_p(a, power, terms), bits)
  claim times_p(0, power, terms) == 0

  step = power * exponent(terms)
  shift_is_linear(a, b, step)
  shifts_add(a, bits, step)
  shifts_add(a, step, bits)
  if terms > 0 {
    times_p_is_linear(a, b, bits, power, terms - 1)
    shift_is_linear(times_p(a, power, terms - 1), shifted(a, step), bits)
    xors_regroup(
      times_p(a, power, terms - 1),
      times_p(b, power, terms - 1),
      shifted(a, step),
      shifted(b, step),
    )
  }
}

// Over GF(2), the square of P(x) is P(x^2), since the cross terms cancel.
proof fn square_doubles_power(register: u32, power: Int, terms: Int) {
  require power >= 0, 0 <= terms <= gap_count
  decreases terms
  claim times_p(times_p(register, power, terms), power, terms)
    == times_p(register, 2 * power, terms)

  step = power * exponent(terms)
  unfold times_p(register, power, terms)
  unfold times_p(register, 2 * power, terms)
  unfold times_p(times_p(register, power, terms), power, terms)
  shifts_add(register, step, step)
  if terms > 0 {
    earlier = times_p(register, power, terms - 1)
    square_doubles_power(register, power, terms - 1)
    times_p_is_linear(earlier, shifted(register, step), 0, power, terms - 1)
    times_p_is_linear(register, 0, step, power, terms - 1)
    shift_is_linear(earlier, shifted(register, step), step)
  }
}

// P leaves no remainder. That's worked out for one bit of the register at a time.
proof fn p_clears(register: u32, cleared: Int) {
  require 0 <= cleared <= 32, u64(register) % (u64(1) << cleared) == 0
  decreases 32 - cleared
  claim times_p(register, 1, gap_count) == 0

  if cleared < 32 {
    bit = u32(1) <<% cleared
    rest = register & ~bit
    p_clears(rest, cleared + 1)
  }
}

proof fn power_of_p_clears(register: u32, squarings: Int) {
  require 0 <= squarings <= 9
  decreases squarings
  claim times_p(register, 1 << squarings, gap_count) == 0

  if squarings == 0 {
    p_clears(register, 0)
  } else {
    half = 1 << (squarings - 1)
    power_of_p_clears(times_p(register, half, gap_count), squarings - 1)
    square_doubles_power(register, half, gap_count)
  }
}

proof fn remainder_has_same_crc(division: Division, remainder: [u8]) {
  require division.bytes.size % 8 == 0, division.quotient_size() >= 0
  require remainder.size == round_size, division.has_remainder(remainder, words_per_round)
  claim register_after(0, remainder, round_size)
    == register_after(division.register, division.bytes, division.bytes.size)

  bytes_are_sums_and_product(division, division.bytes.size / 8)
  sums_end_with_remainder(division, remainder, words_per_round)
  product_is_times_p(division, gap_count)
  power_of_p_clears(division.quotient_crc(division.quotient_size()), 9)
}
