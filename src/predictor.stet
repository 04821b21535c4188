// Works out what the bands charge from one station to all the others.
import cpu/simd512
import ./labels { Railway, no_route }
import ./ruler { Ruler, unreachable }
import ./vectors { Bytes64, bytes_by, padded, words_by }

// Stands for the fare of a trip that no band covers. It's more than any real fare.
pub const no_fare: u32 = 0xffff_ffff

// A fare, or `no_fare`, that's charged from this distance up to the next step's.
pub data Step { start: u32, fare: u32 }

// This many fares are still in the processor's nearest cache when they're used.
const part_size = 1024

pub type Predictor {
  fares: List<u32>,
  railway: Frozen<Railway>,
  pub readonly ruler: Ruler?,
  long_distances: List<u32> = [],  // From the latest origin, if there's no ruler.
  pub readonly steps: List<Step>,
  by_distance: List<u32>,  // The fares at the shorter distances.
  buckets: Buckets?,
}

// The steps are in order from 0. The last has `no_fare`, and so covers trips that have no route.
pub fn Predictor.new(railway: Frozen<Railway>, take steps: List<Step>) -> Predictor {
  require steps.first()?.start == 0, steps.last()?.fare == no_fare

  // It isn't worth listing more distances than there are trips.
  count = railway.labels.size
  var by_distance = List<u32>()
  for index in 1..steps.size {
    by_distance.grow_to(min(Int(steps[index].start), count * count), steps[index - 1].fare)
  }

  Predictor {
    fares: List.filled(padded(count), no_fare),
    ruler: Ruler.new(railway),
    railway,
    buckets: Buckets.of(steps),
    steps,
    by_distance,
  }
}

// Returns the fares from the origin, padded with `no_fare`. The caller may write over them.
pub fn Predictor.predict(edit self, origin: Size) -> edit [u32] {
  @fill_fares(origin)
  @fares[..]
}

// Passes on the same fares in parts, each with its first destination.
pub inline fn Predictor.each_part(edit self, origin: Size, handle: fn(Size, [u32])) {
  if @buckets is some(buckets) and edit @ruler is some(ruler) {
    ruler.measure(origin)
    for first in 0..ruler.distances.size by part_size {
      distances = ruler.distances[first..].first_items(part_size)
      buckets.look_up(distances, edit @fares[..distances.size])
      handle(first, @fares[..distances.size])
    }
  } else {
    handle(0, @predict(origin))
  }
}

pub fn Predictor.fare_at(self, distance: u32) -> u32 { fare_at(distance, @by_distance, @steps) }

// Passes on the distance and the fare of each trip in the latest row that has a route.
pub inline fn Predictor.each_trip(self, handle: fn(u32, u32)) {
  if @ruler is some(ruler) {
    for to, distance in ruler.distances {
      if distance != unreachable { handle(distance, @fares[to]) }
    }
  } else {
    for to, distance in @long_distances {
      if distance != no_route { handle(distance, @fares[to]) }
    }
  }
}

fn Predictor.fill_fares(edit self, origin: Size) {
  if edit @ruler is some(ruler) {
    ruler.measure(origin)
    if @buckets is some(buckets) { return buckets.look_up(ruler.distances, edit @fares) }
    for to, distance in ruler.distances {
      @fares[to] = if distance == unreachable {
        no_fare
      } else {
        fare_at(distance, @by_distance, @steps)
      }
    }
  } else {
    @fares[@railway.labels.size..].fill(no_fare)
    @long_distances = @railway.distances_from(origin)
    for to, distance in @long_distances { @fares[to] = fare_at(distance, @by_distance, @steps) }
  }
}

inline fn fare_at(distance: u32, by_distance: [u32], steps: [Step]) -> u32 {
  by_distance.get(distance)
    else steps[steps.partition_point(step => step.start <= distance) - 1].fare
}

// One instruction looks up 64 bytes in a table of this size.
const table_size = 128
const most_layers = 16

type Table = [u8; table_size]

// The steps, as tables for vectors. A distance is shifted left until its high byte is its bucket,
// and then its low byte says how far into the bucket it is.
type Buckets {
  last_start: u16,
  shift: Int where 0 <= it <= 8,
  first_steps: Table,   // The step that each bucket begins in.
  layers: List<Table>,  // Past each of these low bytes, a bucket is one step further on.
  fare_bytes: [Table; 4],
}

// Returns none if there are too many steps, or they're too far apart or too close together.
fn Buckets.of(steps: [Step]) -> Buckets? {
  last_start = (try steps.last()).start
  if steps.size > table_size or last_start >= table_size << 8 { return none }

  shift = min(15 - last_start.bit_width(), 8)
  var buckets = Buckets {
    last_start: u16(last_start),
    shift,
    first_steps: [0; table_size],
    layers: [],
    fare_bytes: [[0; table_size]; 4],
  }

  for number, step in steps {
    for index, byte in step.fare.le_bytes() { buckets.fare_bytes[index][number] = byte }
    shifted = Int(step.start) << shift
    buckets.first_steps[shifted.ceil_div(256)..].fill(u8(number))
    if shifted % 256 == 0 { continue }

    layer = number - Int(buckets.first_steps[shifted / 256]) - 1
    if layer == most_layers { return none }
    if layer == buckets.layers.size { buckets.layers.push([0xff; table_size]) }
    buckets.layers[layer][shifted / 256] = u8(shifted % 256 - 1)
  }

  buckets
}

simd fn Buckets.look_up(self, distances: [u16], edit fares: [u32]) {
  require fares.size == distances.size, distances.size % 64 == 0

  for at in 0..distances.size by 64 {
    near = bytes_of(words_by(k => min(distances[at + k], @last_start) <<% @shift))
    far = bytes_of(words_by(k => min(distances[at + 32 + k], @last_start) <<% @shift))
    offsets = simd512.permute2_u8x64(near, far, bytes_by(k => u8(2 * k)))
    buckets = simd512.permute2_u8x64(near, far, bytes_by(k => u8(2 * k + 1)))

    var steps = find_all(@first_steps, buckets)
    for layer in @layers {
      edges = find_all(layer, buckets)
      steps = bytes_by(k => if offsets[k] > edges[k] { steps[k] +% 1 } else { steps[k] })
    }

    (low_a, low_b) = interleave(find_all(@fare_bytes[0], steps), find_all(@fare_bytes[2], steps))
    (high_a, high_b) = interleave(find_all(@fare_bytes[1], steps), find_all(@fare_bytes[3], steps))
    (first, second) = interleave(low_a, high_a)
    (third, fourth) = interleave(low_b, high_b)
    for k in 0..16 { fares[at + k] = first.load_le32(4 * k) }
    for k in 0..16 { fares[at + 16 + k] = second.load_le32(4 * k) }
    for k in 0..16 { fares[at + 32 + k] = third.load_le32(4 * k) }
    for k in 0..16 { fares[at + 48 + k] = fourth.load_le32(4 * k) }
  }
}

inline fn find_all(table: Table, indexes: Bytes64) -> Bytes64 {
  simd512.permute2_u8x64(bytes_by(k => table[k]), bytes_by(k => table[64 + k]), indexes)
}

inline fn bytes_of(words: [u16; 32]) -> Bytes64 {
  var bytes = [u8(0); 64]
  for k in 0..32 { bytes.store_le16(2 * k, words[k]) }
  bytes
}

// Takes a byte from each in turn.
inline fn interleave(a: Bytes64, b: Bytes64) -> (Bytes64, Bytes64) {
  first_half = simd512.permute2_u8x64(a, b, bytes_by(k => u8(k / 2 + k % 2 * 64)))
  (first_half, simd512.permute2_u8x64(a, b, bytes_by(k => u8(32 + k / 2 + k % 2 * 64))))
}
