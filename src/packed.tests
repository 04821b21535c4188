import random
import sim
import ./regions { Regions }
import ./samples { FareTable, FewRegions, Link, Special, Station, station_count }
import ./tracks { Track }
import ./units { Yen, max_distance, no_route }

// Says what the table holds, with no vectors or caches.
fn plain_row(table: PackedTable, origin: Size) -> List<u32> {
  (steps, labels) = (steps_of(table.tariffs), table.railway.labels[..])
  var fares = List<u32>()
  for to, distance in table.railway.distances_from(origin) {
    own = steps[pair_of(labels[origin].region, labels[to].region, table.railway.region_count)]
    fares.push(
      own.last_where(step => step.start <= distance)?.fare else panic("a step starts at 0")
    )
  }

  for (to, fare) in exceptions.plain_list(table.specials[origin]) { fares[to] = fare }
  fares
}

// Tallies every trip of one pair at a time, in the order of the stations.
fn plain_tariffs(table: FareTable, map: [Track], regions: Regions?) -> List<Tariff> {
  railway = Railway.new(table.names.size, map)
  count = regions?.names.size else 1
  var tariffs = List<Tariff>(), distance_count: Size = 0
  for pair in 0..count * count {
    var tallies = Tallies.new()
    for origin, row in table.rows {
      for to, distance in railway.distances_from(origin) {
        if distance == no_route or plain_pair(regions, origin, to) != pair { continue }
        tallies.add(distance, row[to], 1)
        distance_count = max(distance_count, Int(distance) + 1)
      }
    }

    tariffs.push(bands.learn(tallies))
  }

  tariffs.map(tariff => Tariff { ..tariff, distance_count })
}

fn plain_pair(regions: Regions?, from: Int, to: Int) -> Int {
  given = regions else return 0
  Int(given.by_station[from]) * given.names.size + Int(given.by_station[to])
}

// Packs the rows in a random order.
fn expect_same_as_plain(table: FareTable, map: [Track], seed: Int, regions: Regions? = none) {
  var rng = random.new(seed), origins = List.filled_by(table.names.size, origin => origin)
  rng.shuffle(edit origins)
  var packer = Packer.new(Railway.new(table.names.size, map, regions))
  for origin in origins {
    packer.add_row(origin, table.rows[origin].map(fare => u32(fare)))
  }

  packed = packer.finish(table.names)
  expect packed.tariffs == plain_tariffs(table, map, regions)

  var rows = packed.rows()
  for origin, row in table.rows {
    supplied = row.map(fare => u32(fare))
    expect rows.from(origin) == supplied and plain_row(packed, origin) == supplied

    var special_count = 0
    for to, distance in packed.railway.distances_from(origin) {
      own = packed.tariffs[plain_pair(regions, origin, to)]
      band = own.bands.last_where(band => band.start <= distance)
      special_count += Int(distance == no_route or band?.fare != row[to])
    }

    expect packed.specials[origin].size() == special_count
  }
}

test "a small table keeps its fares, with the bands that a plain tally gives" (
  links: List<Link>,
  specials: List<Special>,
  seed: Int,
) {
  map = samples.tracks_of(links)
  expect_same_as_plain(samples.table_of(map, specials), map, seed)
}

test "so does one with enough rows to guess from, however good the guess is" (seed: Int) {
  set_time_limit(120s)
  var rng = random.new(seed)
  (usual, map) = samples.invented(32 + rng.below(60), seed)
  noise = sim.one_of([0.0, 0.05, 0.5, 1.0])
  fare_count = sim.one_of([2, 5, 1 << 24])
  stretch = u32(sim.one_of([0, 1, 1, 1000]))
  table = FareTable {
    names: usual.names,
    rows: usual.rows.map(row => {
      row.map(fare => if rng.chance(noise) { Yen(rng.below(fare_count)) } else { fare })
    }),
  }

  tracks =
    map[sim.one_of([0, 0, 3])..].map(track => Track { ..track, length: track.length * stretch })
  expect_same_as_plain(table, tracks, seed)
}

test "so does one that's guessed at twice" {
  set_time_limit(120s)
  (usual, map) = samples.invented(260, 1)
  var rng = random.new(1)
  table = FareTable {
    names: usual.names,
    rows: usual.rows.map(row => row.map(fare => Yen(fare + if rng.chance(0.2) { 10 } else { 0 }))),
  }

  expect_same_as_plain(table, map, 1)
}

test "so does one whose first rows mislead about one short distance" {
  // Only the last two stations are 0.1 km apart, and only the two before them 0.2 km.
  count = 60
  lengths = List.filled(count - 4, 10) + [2, 10, 1]
  line = List.filled_by(count - 1, from => Track { from, to: from + 1, length: u32(lengths[from]) })
  var rows = List.filled(count, List.filled(count, Yen(200)))
  for station in 0..count { rows[station][station] = 100 }
  for (from, to) in [(56, 57), (57, 56), (58, 59), (59, 58)] { rows[from][to] = 150 }
  table = FareTable { names: List.filled_by(count, number => "S{number}"), rows }
  expect samples.packed(table, line).tariffs[0].bands.map(band => band.fare) == [100, 150, 200]
  expect_same_as_plain(table, line, each(1, 2, 3))
}

test "each pair of regions gets the bands that a plain tally of its own trips gives" (
  links: List<Link>,
  specials: List<Special>,
  choices: [FewRegions; station_count],
  seed: Int,
) {
  (map, regions) = (samples.tracks_of(links), samples.regions_of(choices.map(x => Region(x))))
  table = samples.with_crossing_charges(samples.table_of(map, specials), regions)
  expect_same_as_plain(table, map, seed, regions)
}

test "so do regions with enough rows to guess from, on short and long routes" {
  set_time_limit(120s)
  (count, region_count) = each((100, 2), (130, 3), (40, 16))
  (noise, stretch) = each((0.0, 1), (0.5, 1), (0.05, 100))
  var rng = random.new(count), (table, map) = samples.invented(count, 1)
  regions = samples.regions_of(List.filled_by(count, _ => Region(rng.below(region_count))))
  for edit row in table.rows {
    for edit fare in row {
      if rng.chance(noise) { fare = Yen(rng.below(3)) }
    }
  }

  tracks = map[3..].map(track => Track { ..track, length: track.length * u32(stretch) })
  expect_same_as_plain(samples.with_crossing_charges(table, regions), tracks, 1, regions)
}

test "changing one pair's fares leaves the bands of every other pair alone" (
  links: List<Link>,
  specials: List<Special>,
  choices: [FewRegions; station_count],
  trip: (Station, Station),
  seed: Int,
) {
  (map, regions) = (samples.tracks_of(links), samples.regions_of(choices.map(x => Region(x))))
  var table = samples.table_of(map, specials), rng = random.new(seed)
  before = samples.packed(table, map, regions).tariffs
  changed = plain_pair(regions, trip.0, trip.1)
  for from in 0..station_count {
    for to in 0..station_count {
      if plain_pair(regions, from, to) == changed { table.rows[from][to] = Yen(rng.below(3)) }
    }
  }

  for pair, tariff in samples.packed(table, map, regions).tariffs {
    expect pair == changed or tariff == before[pair]
  }
}

test "a pair's first band starts at its shortest trip, even the longest that an image holds" {
  table = samples.parse(",A,B,C\nA,1,2,9\nB,3,4,9\nC,9,9,5")
  map = [Track { from: 0, to: 1, length: max_distance }]
  tariffs = samples.packed(table, map, samples.regions_of([0, 1, 2])).tariffs
  expect tariffs.map(tariff => tariff.bands.map(band => (Int(band.start), Int(band.fare))))
    == [[(0, 1)], [(max_distance, 2)], [], [(max_distance, 3)], [(0, 4)], [], [], [], [(0, 5)]]
}
