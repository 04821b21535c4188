// CRC-32, which with AVX-512 takes a third less time than the library's on long runs of bytes.
//
// A CRC is the remainder after dividing by a polynomial P. Over GF(2), P(x^512) is a multiple of
// P(x), so the bytes can first be divided by that. Its terms are 64 bytes apart, so each step of
// the long division is an XOR of whole vectors. The library then finishes with what remains.
import crc { Crc }
import ./vectors

part proofs/checksum

const degree = 32
const row_size = 64
const round_size = degree * row_size

// How far below the leading term each of P's other terms is.
const gaps = [32, 31, 30, 28, 27, 25, 24, 22, 21, 20, 16, 10, 9, 6]
const gap_count = 14

pub fn crc32(earlier: u32, bytes: [u8]) -> u32 {
  claim same as library_crc32
  claim result == crc.crc32_of(earlier, bytes)

  if bytes.size < 4 * round_size { return crc.crc32(earlier, bytes) }

  // The library inverts its register before and after, so these are `earlier` and 0 to it.
  whole_rounds = bytes.size / round_size * round_size
  remainder = divide(~earlier, bytes[..whole_rounds])
  proof crc.crc32_of_concatenation(earlier, bytes[..whole_rounds], bytes[whole_rounds..])
  crc.crc32(crc.crc32(u32.max_value(), remainder), bytes[whole_rounds..])
}

fn library_crc32(earlier: u32, bytes: [u8]) -> u32 { crc.crc32(earlier, bytes) }

// Returns the remainder of the bytes, once the register has been XORed into the first four.
simd fn divide(register: u32, bytes: [u8]) -> [u8; round_size] {
  require bytes.size % round_size == 0, bytes.size >= round_size
  claim register_after(0, result, round_size) == register_after(register, bytes, bytes.size)

  division: ProofOnly<Division> = proof_only(Division { register, bytes })
  var quotient = [[u64(0); 8]; degree]
  quotient[0][0] = register
  last = bytes.size / round_size - 1
  for number in 0..last {
    round = bytes[number * round_size..][..round_size]
    for row in 0..degree {
      // The array always holds the quotient's latest rows.
      invariant division.has_latest(quotient, number, row)

      quotient[row] = quotient_row(round, quotient, row, division, proof_only(number))
    }
  }

  last_round = bytes[last * round_size..][..round_size]
  var remainder = [u8(0); round_size]
  for row in 0..degree {
    sum = remainder_row(last_round, quotient, row, division, proof_only(last))
    for k in 0..8 {
      invariant division.has_remainder(remainder, 8 * row + k)

      store_word(edit remainder, 8 * row + k, sum[k])
    }
  }

  proof remainder_has_same_crc(division, remainder)
  remainder
}

type Row = [u64; 8]

// The quotient's latest rows. The one that's about to be replaced is the furthest back.
type Latest = [Row; degree]

inline fn quotient_row(
  round: [u8],
  quotient: Latest,
  row: Int,
  division: ProofOnly<Division>,
  number: ProofOnly<Int>,
) -> Row {
  require round.size == round_size, 0 <= row < degree
  proved require division.has_round(round, number) and division.has_latest(quotient, number, row)
  claim division.has_sum(result, number, row, gap_count)

  var sum = load_row(round, row)
  proof row_is_loaded(division, round, number, row, sum)

  // With the terms in pairs, the compiler shares some of them between rows.
  for pair in 0..gap_count / 2 {
    (one, other) = (back(row, 2 * pair), back(row, 2 * pair + 1))
    proof term_is_added(division, quotient, number, row, 2 * pair)
    proof term_is_added(division, quotient, number, row, 2 * pair + 1)
    add_rows(edit sum, quotient[one], quotient[other])
  }

  sum
}

inline fn remainder_row(
  round: [u8],
  quotient: Latest,
  row: Int,
  division: ProofOnly<Division>,
  number: ProofOnly<Int>,
) -> Row {
  require round.size == round_size, 0 <= row < degree
  proved require division.has_round(round, number) and division.has_latest(quotient, number, 0)
  proved require division.quotient_size() == words_per_round * number
  claim division.has_sum(result, number, row, gap_count)

  var sum = load_row(round, row)
  proof row_is_loaded(division, round, number, row, sum)
  for term in 0..gap_count {
    invariant division.has_sum(sum, number, row, term)

    proof last_term_is_added(division, quotient, number, row, term)
    if gaps[term] > row { add_rows(edit sum, quotient[back(row, term)], [0; 8]) }
  }

  sum
}

inline fn back(row: Int, term: Int) -> Int {
  require 0 <= row < degree, 0 <= term < gap_count

  (row + degree - gaps[term]) % degree
}

inline fn load_row(round: [u8], row: Int) -> Row {
  require round.size == round_size, 0 <= row < degree
  claim every k in 0..8 { result[k] == round.load_le64(row * row_size + 8 * k) }

  var words = [u64(0); 8]
  for k in 0..8 { words[k] = round.load_le64(row * row_size + 8 * k) }
  words
}

inline fn add_rows(edit sum: Row, one: Row, other: Row) {
  claim every k in 0..8 { sum[k] == ((old sum)[k] ^ one[k]) ^ other[k] }

  for k in 0..8 { sum[k] ^= one[k] ^ other[k] }
}

inline fn store_word(edit bytes: [u8; round_size], number: Int, word: u64) {
  require 0 <= number < round_size / 8
  claim bytes.load_le64(8 * number) == word
  claim every earlier in 0..number {
    bytes.load_le64(8 * earlier) == (old bytes).load_le64(8 * earlier)
  }

  bytes.store_le64(8 * number, word)
}
