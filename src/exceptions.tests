import random

// Returns each exception's destination and fare, with no vectors.
pub fn plain_list(row: Exceptions) -> List<(Int, u32)> {
  var list = List<(Int, u32)>()
  for group in row.groups {
    for bit in 0..group_size {
      if (group.members >> bit) & 1 == 0 { continue }
      high = if row.high_bits.is_empty() { 0 } else { u32(row.high_bits[list.size]) << 16 }
      list.push((Int(group.first) + bit, high | row.low_bits[list.size]))
    }
  }

  list
}

test "a row is restored from its exceptions, and only differences are kept" (size: u8, seed: Int) {
  var rng = random.new(seed)
  fare_limit = each(3, 1 << 16, 1 << 24)
  for share in [0.0, 0.02, 0.5, 1.0] {
    var predicted = List.filled_by(Int(size) + 5, _ => u32(rng.below(1 << 32)))
    supplied = List.filled_by(size, to => {
      if not rng.chance(share) { predicted[to] = 2 }
      if predicted[to] == 2 { u32(2) } else { u32(rng.below(fare_limit)) }
    })

    var workspace = Workspace.new(size)
    split = rng.below(size / group_size + 1) * group_size
    workspace.add_part(0, supplied[..split], predicted)
    workspace.add_part(split, supplied[split..], predicted[split..])
    row = workspace.pack()
    different = List.filled_by(size, to => u16(to)).filter(to => supplied[to] != predicted[to])
    expect workspace.destinations() == different and row.size() == different.size
    expect plain_list(row) == different.map(to => (Int(to), supplied[to]))

    var other = Workspace.new(size)
    other.restore(row, edit predicted)
    expect predicted[..size] == supplied and other.destinations() == different
  }
}
