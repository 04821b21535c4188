import random

test "it's the library's CRC, at any length and from any start" (earlier: u32, seed: Int) {
  set_time_limit(120s)
  var rng = random.new(seed)
  size = each(4, 5, 9) * round_size + each(-1, 0, 1, 1000)
  bytes = List.filled_by(size, _ => u8(rng.below(256)))
  expect crc32(earlier, bytes) == crc.crc32(earlier, bytes)
}
