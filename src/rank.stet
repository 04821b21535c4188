// A set of numbers in which one read finds whether a number is a member, and how many are below it.
//
// Each entry covers 64 numbers, with a u64 mask of its members and a u32 count of all earlier ones.

pub const entry_size = 12

pub type Bit = Int where 0 <= it < 64

pub data Rank { is_member: Bool, members_below: Size }

pub fn entry_offset(number: Size) -> Int { number / 64 * entry_size }

pub fn in_entry(entry: [u8], number: Size) -> Rank {
  require entry.size >= entry_size

  rank = in_mask(entry.load_le64(0), number % 64)
  Rank { ..rank, members_below: rank.members_below + Int(entry.load_le32(8)) }
}

pub fn in_mask(mask: u64, bit: Bit) -> Rank {
  claim result.members_below <= 64

  below = (u64(1) << bit) - 1
  Rank { is_member: (mask >> bit) & 1 == 1, members_below: (mask & below).count_ones() }
}

// Returns the entries for a set of numbers that are all below the limit.
pub fn encode(members: [Size], limit: Size) -> List<u8> {
  var entries = List.filled(size_for(limit), u8(0))
  for member in members { add_member(edit entries, member) }
  count_members(edit entries)
  entries
}

// To write the entries in place, start with this many zeros, add the members, and then count them.
pub fn size_for(limit: Size) -> Int { limit.ceil_div(64) * entry_size }

pub fn add_member(edit entries: [u8], member: Size) {
  entries[entry_offset(member) + member % 64 / 8] |= u8(1) << (member % 8)
}

pub fn count_members(edit entries: [u8]) {
  var earlier = 0
  for at in 0..entries.size by entry_size {
    entries.store_le32(at + 8, u32(earlier))
    earlier += entries.load_le64(at).count_ones()
  }
}

test "ranks match a plain count" (numbers: List<u8>) {
  members = Set.of(numbers).keys().map(number => Size(number))
  entries = encode(members, 256)
  for number in 0..256 {
    expect in_entry(entries[entry_offset(number)..], number) == Rank {
      is_member: members.has(number),
      members_below: members.count(member => member < number),
    }
  }
}
