import ./samples { FareTable }
import ./tracks { Track }

type Fare = u32 where it <= 2
type Trips = u32 where 1 <= it <= 5

fn pair(fare: Yen) -> List<Tally> { [Tally { fare, trips: 2 }] }

fn points_of(tallies: [List<Tally>], fare_at: [Yen]) -> Int {
  var points = 0
  for distance, seen in tallies {
    if distance == 0 or fare_at[distance] != fare_at[distance - 1] { points -= points_per_band }
    for tally in seen {
      if tally.fare == fare_at[distance] { points += Int(tally.trips) * points_per_fare }
    }
  }

  points
}

test "no other bands have more points" (nearest: Fare, farther: [List<(Fare, Trips)>; 5]) {
  tallies =
    [pair(nearest)] + farther.map(seen => seen.map(((fare, trips)) => Tally { fare, trips }))
  tariff = Tariff { bands: best_bands(tallies), distance_count: tallies.size }
  expect tariff.bands[0].start == 0

  // Each choice gives one of three fares to each of six distances.
  all_points = List.filled_by(729, choice => {
    points_of(tallies, List.filled_by(6, distance => Yen(choice / Int(3).pow(distance) % 3)))
  })

  fare_at = List.filled_by(6, distance => {
    tariff.bands.last_where(band => band.start <= distance)?.fare else panic("a band starts at 0")
  })

  expect points_of(tallies, fare_at) == all_points.max()
}

test "one odd pair of stations doesn't split a band" {
  expect best_bands([pair(140), pair(140), pair(990), [], pair(140), pair(190)])
    == [Band { start: 0, fare: 140 }, Band { start: 5, fare: 190 }]
}

test "a tariff is recovered from its fares" {
  // Thirty stations stand a kilometer apart, and the fare rises by ¥50 every 10 km.
  line = List.filled_by(29, from => Track { from, to: from + 1, length: 10 })
  var rows = List.filled_by(30, from => {
    List.filled_by(30, to => Yen(140 + (from - to).abs() / 10 * 50))
  })

  rows[3][17] = 120
  table = FareTable { names: List.filled_by(30, number => "{number}"), rows }
  expect samples.packed(table, line).tariffs[0] == Tariff {
    bands: [
      Band { start: 0, fare: 140 },
      Band { start: 100, fare: 190 },
      Band { start: 200, fare: 240 },
    ],
    distance_count: 291,
  }
}

test "the other fares at a distance change nothing once one outweighs them" (
  nearer: [List<(Fare, Trips)>; 3],
  others: List<(Fare, Trips)>,
  farther: [List<(Fare, Trips)>; 3],
  fare: Fare,
) {
  other_trips = others.sum(other => Int(other.1))
  var trips = other_trips
  while not outweighs(trips, other_trips) { trips += 1 }

  alone = [(fare, u32(trips))]
  expect bands_around(nearer, others.map(x => (x.0, u32(x.1))) + alone, farther)
    == bands_around(nearer, alone, farther)
}

test "far distances give the same bands as listed ones" (
  trips: List<(samples.Length, Fare)>,
  list_limit: samples.Length,
) {
  var listed = Tallies.new(), split = Tallies { list_limit }
  for (distance, fare) in trips {
    listed.add(u32(distance), fare, 1)
    split.add(u32(distance), fare, 1)
  }

  expect learn(split) == learn(listed)
}

fn bands_around(
  nearer: [List<(Fare, Trips)>],
  middle: [(Fare, u32)],
  farther: [List<(Fare, Trips)>],
) -> List<Band> {
  before = nearer.map(seen => seen.map(((fare, trips)) => Tally { fare, trips }))
  after = farther.map(seen => seen.map(((fare, trips)) => Tally { fare, trips }))
  best_bands(before + [middle.map(((fare, trips)) => Tally { fare, trips })] + after)
}
