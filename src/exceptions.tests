import random

test "a row is restored from its exceptions, and only differences are kept" (size: u8, seed: Int) {
  var rng = random.new(seed)
  fare_limit = each(3, 1 << 16, 1 << 24)
  for share in [0.0, 0.02, 0.5, 1.0] {
    var predicted = List.filled_by(Int(size) + 5, _ => u32(rng.below(1 << 32)))
    supplied = List.filled_by(size, to => {
      if not rng.chance(share) { predicted[to] = 2 }
      if predicted[to] == 2 { u32(2) } else { u32(rng.below(fare_limit)) }
    })

    var workspace = Workspace.new(size)
    split = rng.below(size / group_size + 1) * group_size
    workspace.add_part(0, supplied[..split], predicted)
    workspace.add_part(split, supplied[split..], predicted[split..])
    row = workspace.pack()
    different = List.filled_by(size, to => u16(to)).filter(to => supplied[to] != predicted[to])
    expect workspace.destinations() == different and row.size() == different.size
    expect row.plain_list() == different.map(to => (Int(to), supplied[to]))

    var other = Workspace.new(size)
    other.restore(row, edit predicted)
    expect predicted[..size] == supplied and other.destinations() == different
  }
}
