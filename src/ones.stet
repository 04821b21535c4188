// Counts and lists the bits that are set in a mask, and picks out the lanes that they stand for.
import cpu/filters
import cpu/simd512
import ./vectors { Bytes64, bytes_by }

// How many of the mask's lowest bits are set.
pub spec fn count(mask: u64, end: Int) -> Int {
  decreases end
  claim 0 <= result <= max(end, 0)

  if end <= 0 { 0 } else { count(mask, end - 1) + Int(has_bit(mask, end - 1)) }
}

// Their positions, in order.
pub spec fn list(mask: u64, end: Int) -> [Int] {
  decreases end
  claim result.size == count(mask, end)
  claim every rank, bit in result {
    0 <= bit < end and has_bit(mask, bit) and count(mask, bit) == rank
  }

  claim every bit in 0..end {
    if has_bit(mask, bit) {
      count(mask, bit) < result.size and result[count(mask, bit)] == bit
    }
  }

  if end <= 0 { return [] }
  list(mask, end - 1) + if has_bit(mask, end - 1) { [end - 1] } else { [] }
}

pub inline fn total(mask: u64) -> Int {
  claim result == count(mask, 64)
  claim 0 <= result <= 64

  mask.count_ones()
}

pub proof fn counts_low_bits(mask: u64, end: Int) {
  require 0 <= end < 64
  decreases end
  claim low_bits(mask, end).count_ones() == count(mask, end)

  if end > 0 {
    counts_low_bits(mask, end - 1)
    prove low_bits(mask, end).count_ones()
      == low_bits(mask, end - 1).count_ones() + Int(has_bit(mask, end - 1))
  }
}

pub inline fn low_bits(mask: u64, end: Int) -> u64 {
  require 0 <= end < 64

  mask & ((u64(1) <<% end) -% 1)
}

// A part of a mask adds its own count.
pub proof fn count_of_part(mask: u64, start: Int, part: u64, size: Int) {
  require start >= 0, size >= 0
  require every bit in 0..size { has_bit(part, bit) == has_bit(mask, start + bit) }
  decreases size
  claim every end in 0..size + 1 {
    count(mask, start + end) == count(mask, start) + count(part, end)
  }

  if size > 0 { count_of_part(mask, start, part, size - 1) }
}

pub proof fn count_grows(mask: u64, start: Int, end: Int) {
  require 0 <= start <= end
  decreases end
  claim count(mask, start) <= count(mask, end) <= count(mask, start) + end - start
  claim if every bit in start..end { not has_bit(mask, bit) } {
    count(mask, end) == count(mask, start)
  }

  if start < end { count_grows(mask, start, end - 1) }
}

// The count of the bits below a position is the rank of the first one from there on.
pub proof fn next_bit(mask: u64, start: Int) {
  require 0 <= start, count(mask, start) < count(mask, 64)
  claim start <= list(mask, 64)[count(mask, start)]
  claim every bit in start..list(mask, 64)[count(mask, start)] { not has_bit(mask, bit) }

  next = list(mask, 64)[count(mask, start)]
  prove every bit in start..next { not has_bit(mask, bit) } by { count_grows(mask, start, bit) }
}

// Returns the positions of the mask's bits in its first lanes.
pub inline fn positions(mask: u64) -> Bytes64 {
  claim every rank, bit in list(mask, 64) { result[rank] == bit }

  compress(bytes_by(k => u8(k)), mask)
}

inline fn compress(lanes: Bytes64, mask: u64) -> Bytes64 {
  claim every k in 0..64 {
    if has_bit(mask, k) { result[count(mask, k)] == lanes[k] }
  }

  simd512.compress_u8x64(lanes, mask)
}

// Writes the numbers that the mask picks to the start of `picked`.
pub inline fn pick(numbers: [u32], mask: u64, edit picked: [u32]) {
  require numbers.size == 64, picked.size == 64
  claim every rank, bit in list(mask, 64) { picked[rank] == numbers[bit] }

  var found: Size = 0
  for quarter in 0..4 {
    invariant found == count(mask, 16 * quarter) and found <= 16 * quarter
    invariant every bit in 0..16 * quarter {
      if has_bit(mask, bit) {
        count(mask, bit) < found and picked[count(mask, bit)] == numbers[bit]
      }
    }

    start = 16 * quarter
    var lanes = [u32(0); 16]
    for k in 0..16 { lanes[k] = numbers[start + k] }
    part = sixteen_bits(mask, start)
    proof count_of_part(mask, start, part, 16)
    found = append_u32(lanes, part, edit picked, found)
    prove every bit in start..start + 16 {
      has_bit(mask, bit) == has_bit(part, bit - start)
        and count(mask, bit) == count(mask, start) + count(part, bit - start)
    }
  }
}

inline fn sixteen_bits(mask: u64, start: Int) -> u16 {
  require 0 <= start <= 48
  claim every bit in 0..16 { has_bit(result, bit) == has_bit(mask, start + bit) }

  u16.wrap(mask >> start)
}

// Writes the lanes that the mask picks from `end` on, and returns where those end.
inline fn append_u32(lanes: [u32; 16], mask: u16, edit out: [u32], end: Size) -> Size {
  require end + 16 <= out.size
  claim result == end + count(mask, 16) and result <= end + 16
  claim every at in 0..end { out[at] == (old out)[at] }
  claim every k in 0..16 {
    if has_bit(mask, k) {
      end + count(mask, k) < result and out[end + count(mask, k)] == lanes[k]
    }
  }

  prove list(mask, 16).size == count(mask, 16)
  filters.append_selected_u32(lanes, mask, edit out, end)
}

// The same for the first eight of these lanes.
pub inline fn append_u16(lanes: [u16; 16], mask: u8, edit out: [u16], end: Size) -> Size {
  require end + 16 <= out.size
  claim result == end + count(mask, 8) and result <= end + 8
  claim every at in 0..end { out[at] == (old out)[at] }
  claim every k in 0..8 {
    if has_bit(mask, k) { out[end + count(mask, k)] == lanes[k] }
  }

  filters.append_selected_u16(lanes, mask, edit out, end)
}
