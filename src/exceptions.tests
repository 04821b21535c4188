import random

test "a row is restored from its exceptions, and only differences are kept" (size: u8, seed: Int) {
  var rng = random.new(seed), workspace = Workspace.new(size)
  fare_limit = each(3, 1 << 16, 1 << 24)
  for share in [0.0, 0.02, 0.5, 1.0] {
    var predicted = List.filled_by(Int(size) + 5, _ => u32(rng.below(1 << 32)))
    supplied = List.filled_by(size, to => {
      if not rng.chance(share) { predicted[to] = 2 }
      if predicted[to] == 2 { u32(2) } else { u32(rng.below(fare_limit)) }
    })

    row = workspace.find(supplied, predicted)
    different = List.filled_by(size, to => u32(to)).filter(to => supplied[to] != predicted[to])
    expect workspace.destinations() == different and row.size() == different.size
    expect row.plain_list() == different.map(to => (Int(to), supplied[to]))

    var other = Workspace.new(size)
    other.restore(row, edit predicted)
    expect predicted[..size] == supplied and other.destinations() == different
  }
}
