import random
import sim
import ./samples { FareTable, Link, Special }
import ./tracks { Track }
import ./units { Yen, no_route }

// Tallies every trip, in the order of the stations.
fn plain_tariff(table: FareTable, map: [Track]) -> Tariff {
  railway = Railway.new(table.names.size, map)
  var tallies = Tallies.new()
  for origin, row in table.rows {
    for to, distance in railway.distances_from(origin) {
      if distance != no_route { tallies.add(distance, row[to], 1) }
    }
  }

  bands.learn(tallies)
}

// Packs the rows in a random order.
fn expect_same_as_plain(table: FareTable, map: [Track], seed: Int) {
  var rng = random.new(seed), origins = List.filled_by(table.names.size, origin => origin)
  rng.shuffle(edit origins)
  var packer = Packer.new(Railway.new(table.names.size, map))
  for origin in origins {
    packer.add_row(origin, table.rows[origin].map(fare => u32(fare)))
  }

  packed = packer.finish(table.names)
  expect packed.tariff == plain_tariff(table, map)

  steps = packed.tariff.steps()
  var rows = packed.rows()
  for origin, row in table.rows {
    supplied = row.map(fare => u32(fare))
    expect rows.from(origin) == supplied and packed.plain_row(origin) == supplied

    var special_count = 0
    for to, distance in packed.railway.distances_from(origin) {
      band = steps[steps.partition_point(step => step.start <= distance) - 1]
      special_count += Int(band.fare != supplied[to])
    }

    expect packed.specials[origin].size() == special_count
  }
}

test "a small table keeps its fares, with the bands that a plain tally gives" (
  links: List<Link>,
  specials: List<Special>,
  seed: Int,
) {
  map = samples.tracks_of(links)
  expect_same_as_plain(samples.table_of(map, specials), map, seed)
}

test "so does one with enough rows to guess from, however good the guess is" (seed: Int) {
  set_time_limit(120s)
  var rng = random.new(seed)
  (usual, map) = samples.invented(32 + rng.below(60), seed)
  noise = sim.one_of([0.0, 0.05, 0.5, 1.0])
  fare_count = sim.one_of([2, 5, 1 << 24])
  stretch = u32(sim.one_of([0, 1, 1, 1000]))
  table = FareTable {
    names: usual.names,
    rows: usual.rows.map(row => {
      row.map(fare => if rng.chance(noise) { Yen(rng.below(fare_count)) } else { fare })
    }),
  }

  tracks =
    map[sim.one_of([0, 0, 3])..].map(track => Track { ..track, length: track.length * stretch })
  expect_same_as_plain(table, tracks, seed)
}

test "so does one that's guessed at twice" {
  set_time_limit(120s)
  (usual, map) = samples.invented(260, 1)
  var rng = random.new(1)
  table = FareTable {
    names: usual.names,
    rows: usual.rows.map(row => row.map(fare => Yen(fare + if rng.chance(0.2) { 10 } else { 0 }))),
  }

  expect_same_as_plain(table, map, 1)
}

test "so does one whose first rows mislead about one short distance" {
  // Only the last two stations are 0.1 km apart, and only the two before them 0.2 km.
  count = 60
  lengths = List.filled(count - 4, 10) + [2, 10, 1]
  line = List.filled_by(count - 1, from => Track { from, to: from + 1, length: u32(lengths[from]) })
  var rows = List.filled(count, List.filled(count, Yen(200)))
  for station in 0..count { rows[station][station] = 100 }
  for (from, to) in [(56, 57), (57, 56), (58, 59), (59, 58)] { rows[from][to] = 150 }
  table = FareTable { names: List.filled_by(count, number => "S{number}"), rows }
  expect samples.packed(table, line).tariff.bands.map(band => band.fare) == [100, 150, 200]
  expect_same_as_plain(table, line, each(1, 2, 3))
}
