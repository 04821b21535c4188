// Works out what the bands charge from one station to all the others.
import cpu/simd512
import ./distances { Distances }
import ./labels { Railway }
import ./ruler { unreachable }
import ./units { no_route, pair_of }
import ./vectors { Bytes64, bytes_by, from_bytes, join_bytes, padded, split_bytes, words_by }

// Stands for the fare of a trip that no band covers. It's more than any real fare.
pub const no_fare: u32 = 0xffff_ffff

// A fare that's charged from this distance up to the next step's. Steps are bands made ready for
// lookup: they cover every distance, with `no_fare` where no band does.
pub data FareStep { start: u32, fare: u32 }

// The steps are in order from 0. The last has `no_fare`, and so covers trips that have no route.
pub fn is_staircase(steps: [FareStep]) -> Bool {
  steps.size > 0
    and steps[0].start == 0
    and steps[steps.size - 1].start <= no_route
    and steps[steps.size - 1].fare == no_fare
    and every at in 1..steps.size { steps[at - 1].start <= steps[at].start }
}

// The fare of the last step that starts at or below the distance.
pub spec fn step_fare(steps: [FareStep], distance: Int) -> u32 {
  decreases steps.size

  last = steps.last() else return no_fare
  if last.start <= distance { last.fare } else { step_fare(steps[..steps.size - 1], distance) }
}

// What the steps of a trip's own pair of regions charge for it.
pub spec fn trip_fare(railway: Railway, steps: [List<FareStep>], from: Int, to: Int) -> u32 {
  require 0 <= from < railway.labels.size, 0 <= to < railway.labels.size

  step_fare(steps.get(railway.pair(from, to)) else [], railway.distance(from, to))
}

// What the steps charge from the origin to each station.
pub spec fn predicted_row(railway: Railway, steps: [List<FareStep>], origin: Int) -> [u32] {
  opaque

  require 0 <= origin < railway.labels.size
  claim result.size == railway.labels.size
  claim every to, fare in result { fare == trip_fare(railway, steps, origin, to) }

  range_list(0, railway.labels.size).map(to => trip_fare(railway, steps, origin, to))
}

pub type Predictor {
  pub readonly railway: Frozen<Railway>,
  pub readonly origin: Size? = none,         // That of the latest row.
  pub readonly distances: Distances,         // From that origin.
  pub readonly steps: List<List<FareStep>>,  // Indexed by pair.
  by_distance: List<List<u32>>,              // Each pair's fares at the shorter distances.
  buckets: Buckets?,                         // They're only for a railway of one region.
}
  claim @steps.size == @railway.pair_count() and @by_distance.size == @steps.size
  claim every pair, steps in @steps {
    is_staircase(steps) and are_fares_of(steps, @by_distance[pair])
  }
  claim if @buckets is some(buckets) { buckets.has_steps(@steps[0]) }
  claim @distances.are_for(@railway)
  claim if @origin is some(from) { @distances.are_from(@railway, from) }

// They differ at most in which row they've started.
pub spec fn Predictor.is_like(self, other: Predictor) -> Bool {
  @railway == other.railway and @steps == other.steps
}

pub fn Predictor.new(railway: Frozen<Railway>, take steps: List<List<FareStep>>) -> Predictor {
  require steps.size == railway.pair_count(), steps.all(own => is_staircase(own))
  claim result.railway == railway and result.steps == steps
  claim never panics

  // It isn't worth listing more distances than there are trips.
  limit = railway.labels.size * railway.labels.size / steps.size
  by_distance = steps.map(own => fares_by_distance(own, limit))
  Predictor {
    distances: Distances.new(railway),
    railway,
    buckets: if railway.has_one_region() { Buckets.of(steps[0], by_distance[0]) } else { none },
    steps,
    by_distance,
  }
}

spec fn are_fares_of(steps: [FareStep], by_distance: [u32]) -> Bool {
  every distance, fare in by_distance { fare == step_fare(steps, distance) }
}

fn fares_by_distance(steps: [FareStep], limit: Size) -> List<u32> {
  require is_staircase(steps)
  claim are_fares_of(steps, result)

  var by_distance = List<u32>()
  for index in 1..steps.size {
    invariant by_distance.size == min(Int(steps[index - 1].start), limit)

    by_distance.grow_to(min(Int(steps[index].start), limit), steps[index - 1].fare)
  }

  by_distance
}

// Writes the fares from the origin, padded with `no_fare`.
pub fn Predictor.predict(edit self, origin: Size, edit fares: [u32]) {
  require origin < @railway.labels.size, fares.size == padded(@railway.labels.size)
  claim @is_like(old self)
  claim fares[..@railway.labels.size] == predicted_row(@railway, @steps, origin)

  @start_row(origin)
  @predict_part(origin, 0, edit fares)
}

pub fn Predictor.start_row(edit self, origin: Size) {
  require origin < @railway.labels.size
  claim @is_like(old self) and @origin == origin
  claim never panics

  @distances.measure(@railway, origin)
  @origin = origin
}

// Writes some of the fares in the row that was started, from the given destination on.
pub fn Predictor.predict_part(self, origin: Size, first: Size, edit fares: [u32]) {
  require @origin == origin,
    first + fares.size <= padded(@railway.labels.size),
    fares.size % 64 == 0
  claim every at in 0..min(fares.size, @railway.labels.size - first) {
    fares[at] == trip_fare(@railway, @steps, origin, first + at)
  }

  claim never panics

  if not @railway.has_one_region() { return @predict_by_region(origin, first, edit fares) }

  // Vectors can look up only a ruler's distances.
  if @buckets is some(buckets) and @distances is :short(ruler) {
    return buckets.look_up(ruler.distances[first..first + fares.size], edit fares)
  }

  (steps, by_distance) = (@steps[0][..], @by_distance[0][..])
  @distances.each_of(first, fares.size, (at, distance) => {
    fares[at] = if distance == no_route { no_fare } else { fare_at(distance, by_distance, steps) }
  })
}

// Neighbors in a row may be in any regions, so each trip is looked up by itself.
fn Predictor.predict_by_region(self, origin: Size, first: Size, edit fares: [u32]) {
  require @origin == origin
  claim every at in 0..min(fares.size, @railway.labels.size - first) {
    fares[at] == trip_fare(@railway, @steps, origin, first + at)
  }

  (labels, count) = (@railway.labels[..], @railway.region_count)
  from = labels[origin].region
  fares.fill(no_fare)
  @distances.each_of(first, max(min(fares.size, labels.size - first), 0), (at, distance) => {
    fares[at] = @fare_at(pair_of(from, labels[first + at].region, count), distance)
  })
}

pub inline fn Predictor.fare_at(self, pair: Size, distance: u32) -> u32 {
  require pair < @steps.size
  claim result == step_fare(@steps[pair], distance)

  fare_at(distance, @by_distance[pair], @steps[pair])
}

// Passes on the destination and the distance of each trip in the latest row that has a route.
pub inline fn Predictor.each_trip(self, handle: fn(Size, u32)) {
  @distances.each_of(0, @railway.labels.size, (to, distance) => {
    if distance != no_route { handle(to, distance) }
  })
}

inline fn fare_at(distance: u32, by_distance: [u32], steps: [FareStep]) -> u32 {
  proved require is_staircase(steps) and are_fares_of(steps, by_distance)
  claim result == step_fare(steps, distance)

  if by_distance.get(distance) is some(fare) { return fare }
  number = steps.partition_point(step => step.start <= distance) - 1
  steps[number].fare
}

// One instruction looks up 64 bytes in a table of this size.
const table_size = 128
const most_layers = 16

type Table = [u8; table_size]

// The steps, as tables for vectors. A distance is shifted left until its high byte is its bucket,
// and then its low byte says how far into the bucket it is.
type Buckets {
  last_start: u16,
  shift: Int where 0 <= it <= 8,
  first_steps: Table,   // The step that each bucket begins in.
  layers: List<Table>,  // Past each of these low bytes, a bucket is one step further on.
  fare_bytes: [Table; 4],
}

// What `look_up` works out in each lane.
fn Buckets.fare_at(self, distance: u16) -> u32 {
  shifted = min(distance, @last_start) <<% @shift
  @fare_of_step(@step_at(u8(shifted / 256), u8(shifted % 256)))
}

inline fn Buckets.step_at(self, bucket: u8, offset: u8) -> u8 {
  claim result == @step_after(@layers.size, bucket, offset)

  var step = find(@first_steps, bucket)
  for layer in @layers {
    if offset > find(layer, bucket) { step +%= 1 }
  }

  step
}

spec fn Buckets.step_after(self, layer_count: Int, bucket: u8, offset: u8) -> u8 {
  require 0 <= layer_count <= @layers.size
  decreases layer_count

  if layer_count == 0 { return find(@first_steps, bucket) }
  step = @step_after(layer_count - 1, bucket, offset)
  if offset > find(@layers[layer_count - 1], bucket) { step +% 1 } else { step }
}

inline fn Buckets.fare_of_step(self, step: u8) -> u32 {
  from_bytes(
    find(@fare_bytes[0], step),
    find(@fare_bytes[1], step),
    find(@fare_bytes[2], step),
    find(@fare_bytes[3], step),
  )
}

spec fn Buckets.has_steps(self, steps: [FareStep]) -> Bool {
  step_fare(steps, unreachable) == step_fare(steps, no_route)
    and every distance: u16 { @fare_at(distance) == step_fare(steps, distance) }
}

// Returns none if there are too many steps, or they're too far apart or too close together.
//
// Nothing is proved of how the tables are laid out, so they're tried at every distance.
fn Buckets.of(steps: [FareStep], by_distance: [u32]) -> Buckets? {
  proved require is_staircase(steps) and are_fares_of(steps, by_distance)
  claim if result is some(buckets) { buckets.has_steps(steps) }

  buckets = try Buckets.lay_out(steps)
  for distance in 0..Int(buckets.last_start) + 1 {
    if buckets.fare_at(u16(distance)) != fare_at(u32(distance), by_distance, steps) { return none }
  }

  prove buckets.fare_at(buckets.last_start) == step_fare(steps, buckets.last_start)
  buckets
}

fn Buckets.lay_out(steps: [FareStep]) -> Buckets? {
  claim if result is some(buckets) { steps.last()?.start == u32(buckets.last_start) }

  last_start = (try steps.last()).start
  if steps.size > table_size or last_start >= table_size << 8 { return none }

  shift = min(15 - last_start.bit_width(), 8)
  var buckets = Buckets {
    last_start: u16(last_start),
    shift,
    first_steps: [0; table_size],
    layers: [],
    fare_bytes: [[0; table_size]; 4],
  }

  for number, step in steps {
    for index, byte in step.fare.le_bytes() { buckets.fare_bytes[index][number] = byte }
    shifted = Int(step.start) << shift
    if shifted >= table_size << 8 { return none }
    buckets.first_steps[shifted.ceil_div(256)..].fill(u8(number))
    if shifted % 256 == 0 { continue }

    layer = number - Int(buckets.first_steps[shifted / 256]) - 1
    if layer == most_layers { return none }
    if layer == buckets.layers.size { buckets.layers.push([0xff; table_size]) }
    edit edges = try buckets.layers.get(layer)
    edges[shifted / 256] = u8(shifted % 256 - 1)
  }

  buckets
}

simd fn Buckets.look_up(self, distances: [u16], edit fares: [u32]) {
  require fares.size == distances.size, distances.size % 64 == 0
  claim every at, distance in distances { fares[at] == @fare_at(distance) }

  for block in 0..distances.size / 64 {
    at = 64 * block
    @look_up_block(distances[at..at + 64], edit fares[at..at + 64])
  }
}

inline fn Buckets.look_up_block(self, distances: [u16], edit fares: [u32]) {
  require distances.size == 64, fares.size == 64
  claim every k in 0..64 { fares[k] == @fare_at(distances[k]) }

  near = words_by(k => min(distances[k], @last_start) <<% @shift)
  far = words_by(k => min(distances[32 + k], @last_start) <<% @shift)
  (offsets, buckets) = split_bytes(near, far)
  steps = @steps_at(buckets, offsets)
  (a, b) = (find_all(@fare_bytes[0], steps), find_all(@fare_bytes[1], steps))
  (c, d) = (find_all(@fare_bytes[2], steps), find_all(@fare_bytes[3], steps))
  join_bytes(a, b, c, d, edit fares)
}

inline fn Buckets.steps_at(self, buckets: Bytes64, offsets: Bytes64) -> Bytes64 {
  claim every k in 0..64 {
    result[k] == @step_after(@layers.size, buckets[k], offsets[k])
  }

  var steps = find_all(@first_steps, buckets)
  for layer in @layers {
    edges = find_all(layer, buckets)
    steps = bytes_by(k => if offsets[k] > edges[k] { steps[k] +% 1 } else { steps[k] })
  }

  steps
}

inline fn find(table: Table, index: u8) -> u8 { table[index % table_size] }

inline fn find_all(table: Table, indexes: Bytes64) -> Bytes64 {
  claim every k in 0..64 { result[k] == find(table, indexes[k]) }

  simd512.permute2_u8x64(bytes_by(k => table[k]), bytes_by(k => table[64 + k]), indexes)
}
