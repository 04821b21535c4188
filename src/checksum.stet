// CRC-32, which with AVX-512 takes a third less time than the library's on long runs of bytes.
//
// A CRC is the remainder after dividing by a polynomial P. Over GF(2), P(x^512) is a multiple of
// P(x), so the bytes can first be divided by that. Its terms are 64 bytes apart, so each step of
// the long division is an XOR of whole vectors. The library then finishes with what remains.
import crc

const degree = 32
const row_size = 64
const round_size = degree * row_size

// How far below the leading term each of P's other terms is.
const gaps = [32, 31, 30, 28, 27, 25, 24, 22, 21, 20, 16, 10, 9, 6]
const gap_count = 14

pub fn crc32(earlier: u32, bytes: [u8]) -> u32 {
  tested claim same as library_crc32

  if bytes.size < 4 * round_size { return crc.crc32(earlier, bytes) }

  // The library inverts its register before and after, so these are `earlier` and 0 to it.
  whole_rounds = bytes.size / round_size * round_size
  remainder = divide(~earlier, bytes[..whole_rounds])
  crc.crc32(crc.crc32(u32.max_value(), remainder), bytes[whole_rounds..])
}

fn library_crc32(earlier: u32, bytes: [u8]) -> u32 { crc.crc32(earlier, bytes) }

// Returns the remainder of the bytes, once the register has been XORed into the first four.
simd fn divide(register: u32, bytes: [u8]) -> [u8; round_size] {
  require bytes.size % round_size == 0, bytes.size >= round_size

  // The quotient's latest rows. The one that's about to be replaced is the furthest back.
  var quotient = [[u64(0); 8]; degree]
  quotient[0][0] = register
  for at in 0..bytes.size - round_size by round_size {
    round = bytes[at..at + round_size]
    for row in 0..degree {
      var sum = [u64(0); 8]
      for k in 0..8 { sum[k] = round.load_le64(row * row_size + 8 * k) }

      // With the terms in pairs, the compiler shares some of them between rows.
      for term in 0..gap_count by 2 {
        (one, other) = (back(row, term), back(row, term + 1))
        for k in 0..8 { sum[k] ^= quotient[one][k] ^ quotient[other][k] }
      }

      quotient[row] = sum
    }
  }

  last_round = bytes[bytes.size - round_size..]
  var remainder = [u8(0); round_size]
  for row in 0..degree {
    var sum = [u64(0); 8]
    for k in 0..8 { sum[k] = last_round.load_le64(row * row_size + 8 * k) }
    for term in 0..gap_count {
      if gaps[term] > row {
        for k in 0..8 { sum[k] ^= quotient[back(row, term)][k] }
      }
    }

    for k in 0..8 { remainder.store_le64(row * row_size + 8 * k, sum[k]) }
  }

  remainder
}

inline fn back(row: Int, term: Int) -> Int { (row + degree - gaps[term]) % degree }
