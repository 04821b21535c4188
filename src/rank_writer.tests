// Returns the entries for a set of numbers that are all below the limit.
pub fn encode(members: [Size], limit: Size) -> List<u8> {
  var entries = List.filled(size_for(limit), u8(0))
  for member in members { add_member(edit entries, member) }
  count_members(edit entries)
  entries
}

test "ranks match a plain count" (numbers: List<u8>) {
  members = Set.of(numbers).keys().map(number => Size(number))
  entries = encode(members, 256)
  for number in 0..256 {
    expect rank.in_entry(entries[entry_offset(number)..], number) == rank.Rank {
      is_member: members.has(number),
      members_below: members.count(member => member < number),
    }
  }
}
