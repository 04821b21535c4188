// Writes the indexes that rank.stet reads. It's apart from that, since a gate has no use for it.
import ./rank { entry_offset, entry_size, entry_span }

// To write a set of numbers that are below the limit, start with this many zeros, add the members,
// and then count them.
pub fn size_for(limit: Size) -> Int { limit.ceil_div(entry_span) * entry_size }

pub fn add_member(edit entries: [u8], member: Size) {
  entries[entry_offset(member) + member % entry_span / 8] |= u8(1) << (member % 8)
}

pub fn count_members(edit entries: [u8]) {
  var earlier = 0
  for at in 0..entries.size by entry_size {
    entries.store_le32(at + 8, u32(earlier))
    earlier += entries.load_le64(at).count_ones()
  }
}
