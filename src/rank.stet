// A set of numbers in which one read finds whether a number is a member, and how many are below it.
//
// Each entry covers 64 numbers, with a u64 mask of its members and a u32 count of all earlier ones.
import ./ones

pub const entry_span = 64  // In numbers.
pub const entry_size = 12  // In bytes.

pub type Bit = Int where 0 <= it < entry_span

pub data Rank { is_member: Bool, members_below: Size }

pub fn entry_offset(number: Size) -> Int { number / entry_span * entry_size }

pub fn in_entry(entry: [u8], number: Size) -> Rank {
  require entry.size >= entry_size
  claim result.is_member == has_bit(entry.load_le64(0), number % 64)
  claim result.members_below == entry.load_le32(8) + ones.count(entry.load_le64(0), number % 64)

  rank = in_mask(entry.load_le64(0), number % entry_span)
  Rank { ..rank, members_below: rank.members_below + Int(entry.load_le32(8)) }
}

pub fn in_mask(mask: u64, bit: Bit) -> Rank {
  claim result.members_below <= 64
  claim result.is_member == has_bit(mask, bit) and result.members_below == ones.count(mask, bit)

  proof ones.counts_low_bits(mask, bit)
  Rank { is_member: (mask >> bit) & 1 == 1, members_below: ones.low_bits(mask, bit).count_ones() }
}
