// Small arrays that stand for vectors in a `simd fn`.
import masks { Lane32, Lane64 }
import cpu/simd512

pub type Bytes64 = [u8; 64]
pub type Words32 = [u16; 32]

// Returns the size of a list that holds this many items in whole vectors, however wide they are.
pub fn padded(count: Size) -> Size {
  claim count <= result < count + 64 and result % 64 == 0

  count.round_up(64)
}

pub inline fn bytes_by(value: fn(Lane64) -> u8) -> Bytes64 {
  claim every lane in 0..64 { result[lane] == value(lane) }

  var lanes = [u8(0); 64]
  for lane in 0..64 { lanes[lane] = value(lane) }
  lanes
}

pub inline fn words_by(value: fn(Lane32) -> u16) -> Words32 {
  claim every lane in 0..32 { result[lane] == value(lane) }

  var lanes = [u16(0); 32]
  for lane in 0..32 { lanes[lane] = value(lane) }
  lanes
}

// Returns the low bytes of 64 words, and their high bytes.
pub inline fn split_bytes(near: Words32, far: Words32) -> (Bytes64, Bytes64) {
  claim every k in 0..64 {
    result.0[k] == (if k < 32 { near[k] } else { far[k - 32] }) % 256
  }

  claim every k in 0..64 {
    result.1[k] == (if k < 32 { near[k] } else { far[k - 32] }) / 256
  }

  (first, second) = (bytes_of(near), bytes_of(far))
  low = simd512.permute2_u8x64(first, second, bytes_by(k => u8(2 * k)))
  (low, simd512.permute2_u8x64(first, second, bytes_by(k => u8(2 * k + 1))))
}

inline fn bytes_of(words: Words32) -> Bytes64 {
  claim every k in 0..64 {
    result[k] == if k % 2 == 0 { words[k / 2] % 256 } else { words[k / 2] / 256 }
  }

  var bytes = [u8(0); 64]
  for word in 0..32 { bytes.store_le16(2 * word, words[word]) }

  bytes
}

// The lowest byte comes first.
pub inline fn from_bytes(a: u8, b: u8, c: u8, d: u8) -> u32 {
  u32(a) + 0x100 * u32(b) + 0x1_0000 * u32(c) + 0x100_0000 * u32(d)
}

pub inline fn join_bytes(a: Bytes64, b: Bytes64, c: Bytes64, d: Bytes64, edit numbers: [u32]) {
  require numbers.size == 64
  claim every k in 0..64 { numbers[k] == from_bytes(a[k], b[k], c[k], d[k]) }

  (near_even, far_even) = interleave(a, c)
  (near_odd, far_odd) = interleave(b, d)
  join_pairs(near_even, near_odd, edit numbers[..32])
  join_pairs(far_even, far_odd, edit numbers[32..])
}

inline fn join_pairs(even: Bytes64, odd: Bytes64, edit numbers: [u32]) {
  require numbers.size == 32
  claim every k in 0..32 {
    numbers[k] == from_bytes(even[2 * k], odd[2 * k], even[2 * k + 1], odd[2 * k + 1])
  }

  (first, second) = interleave(even, odd)
  store_numbers(first, edit numbers[..16])
  store_numbers(second, edit numbers[16..])
}

inline fn store_numbers(bytes: Bytes64, edit numbers: [u32]) {
  require numbers.size == 16
  claim every k in 0..16 {
    numbers[k] == from_bytes(bytes[4 * k], bytes[4 * k + 1], bytes[4 * k + 2], bytes[4 * k + 3])
  }

  for k in 0..16 { numbers[k] = bytes.load_le32(4 * k) }
}

// Takes a byte from each in turn.
inline fn interleave(a: Bytes64, b: Bytes64) -> (Bytes64, Bytes64) {
  claim every k in 0..64 {
    result.0[k] == if k % 2 == 0 { a[k / 2] } else { b[k / 2] }
  }

  claim every k in 0..64 {
    result.1[k] == if k % 2 == 0 { a[32 + k / 2] } else { b[32 + k / 2] }
  }

  first_half = simd512.permute2_u8x64(a, b, bytes_by(k => u8(k / 2 + k % 2 * 64)))
  (first_half, simd512.permute2_u8x64(a, b, bytes_by(k => u8(32 + k / 2 + k % 2 * 64))))
}

pub proof fn byte_of_word(bytes: [u8], at: Int, byte: Int) {
  require 0 <= at, at + 8 <= bytes.size, 0 <= byte < 8
  claim bytes[at + byte] == u8.wrap(bytes.load_le64(at) >> (8 * byte))
}
