import random
import ./exceptions { part_size }
import ./samples { Link, station_count }
import ./tracks { Track }

fn plain_fares(railway: Railway, steps: [FareStep], origin: Size) -> List<u32> {
  railway.distances_from(origin).map(distance => {
    steps.last_where(step => step.start <= distance)?.fare else panic("a step starts at 0")
  })
}

fn any_steps(count: Size, widest: Int, edit rng: random.Rng) -> List<FareStep> {
  var steps = List<FareStep>(), start = u32(0)
  for _ in 0..count {
    steps.push(FareStep { start, fare: u32(rng.below(1 << 24)) })
    start += u32(1 + rng.below(widest))
  }

  steps + [FareStep { start, fare: no_fare }]
}

fn expect_plain_fares(count: Size, tracks: [Track], steps: [FareStep], origins: [Int]) {
  railway = Frozen.of(Railway.new(count, tracks))
  var predictor = Predictor.new(railway, [copy steps])
  for origin in origins {
    var fares = List.filled(padded(count), u32(0))
    predictor.predict(origin, edit fares)
    expect fares[..count] == plain_fares(railway, steps, origin)
    expect fares[count..].all(fare => fare == no_fare)

    var in_parts = List.filled(padded(count), u32(0))
    predictor.start_row(origin)
    for first in 0..count by part_size {
      predictor.predict_part(
        origin,
        first,
        edit in_parts[first..min(first + part_size, fares.size)],
      )
    }

    expect in_parts[..count] == plain_fares(railway, steps, origin)
  }
}

test "small railways are priced as by the plain distances" (
  links: List<Link>,
  origins: List<samples.Station>,
  seed: Int,
) {
  var rng = random.new(seed)
  steps = any_steps(rng.below(20), 40, edit rng)
  expect_plain_fares(station_count, samples.tracks_of(links), steps, origins)
}

test "any steps are found, on short and long railways with stations in any order" (seed: Int) {
  var rng = random.new(seed)
  (step_count, widest) = each((0, 1), (127, 1), (128, 9), (60, 30), (127, 500), (40, 9000))
  longest_track = each(3, 300, 9000)
  count = 60 + rng.below(80)
  tracks = List.filled_by(count + 20, _ => {
    from = rng.below(count)
    to = (from + 1 + rng.below(count - 1)) % count
    Track { from, to, length: u32(rng.below(longest_track)) }
  })

  steps = any_steps(step_count, widest, edit rng)
  expect_plain_fares(count, tracks, steps, List.filled_by(8, _ => rng.below(count)))
}

test "every distance is in its step, up to the most that buckets hold" {
  var rng = random.new(1)
  last_start = u32(each(1, 127, 128, 1000, 16_383, 16_384, 32_767))
  starts = [0] + List.filled_by(90, _ => u32(rng.below(last_start))) + [last_start]
  steps = Set.of(starts).keys().sorted().map(start => FareStep { start, fare: start * 500 })
  buckets = Buckets.lay_out(steps) else panic("they fit")
  var fares = List.filled(1 << 16, u32(0))
  buckets.look_up(List.filled_by(1 << 16, distance => u16(distance)), edit fares)
  for distance, fare in fares {
    expect steps.last_where(step => step.start <= distance)?.fare == fare
  }
}

test "a route is measured exactly on either side of the ruler's limit" {
  // Double tracks of no length make junctions of 0 and 1.
  length = u32(each(65_534, 65_535, 65_536))
  tracks = [(0, 2), (0, 2), (1, 3), (1, 3)].map(((from, to)) => Track { from, to, length: 0 })
    + [Track { from: 0, to: 1, length }]
  steps = [FareStep { start: 0, fare: 1 }, FareStep { start: length, fare: 2 }][..]
    + [FareStep { start: length + 9, fare: no_fare }]
  expect Railway.new(5, tracks).distances_from(2) == [0, length, 0, length, no_route]
  expect_plain_fares(5, tracks, steps, [0, 1, 2, 3, 4])
}

test "a long row comes in several parts" {
  count = part_size + 70
  line = List.filled_by(count - 1, from => Track { from, to: from + 1, length: 3 })
  var rng = random.new(1)
  expect_plain_fares(count, line, any_steps(50, 150, edit rng), [0, 700, count - 1])
}

// A predictor would still be right without buckets, but it would be slow.
test "usual steps get buckets" (seed: Int) {
  var rng = random.new(seed)
  expect Buckets.of(any_steps(16, 40, edit rng), []) is not none
}
