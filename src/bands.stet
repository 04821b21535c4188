// Learns the distance bands that predict the most fares. A poor choice makes the image larger, but
// never wrong, since every fare that the bands miss is stored as a special fare.
import ./layout { BandEntries, band_entries_for, band_span }
import ./predictor { FareStep, no_fare, step_fare }
import ./units { Distance, RegionCount, Yen, max_distance, no_route }

// A band has to predict more than a fare and a half to be worth having. So the two trips between
// one pair of stations can add a band at the end, but can't split a band in two.
const points_per_fare = 2
const points_per_band = 3

// A band covers the distances from its start up to the next band's.
pub data Band { start: Distance, fare: Yen }

// The fare of the last band that starts at or below the distance.
pub spec fn fare_in(bands: [Band], distance: Int) -> Yen? {
  decreases bands.size

  last = try bands.last()
  if last.start <= distance { last.fare } else { fare_in(bands[..bands.size - 1], distance) }
}

pub fn are_in_order(bands: [Band]) -> Bool {
  every at in 1..bands.size { bands[at - 1].start < bands[at].start }
}

// The bands of one pair of regions.
pub data Tariff {
  bands: List<Band>,                              // In order, starting at the pair's shortest trip.
  distance_count: Int where 0 <= it <= no_route,  // More than the longest trip's distance.
}

pub fn learn(take tallies: Tallies) -> Tariff {
  // Only the order of the distances matters to the search, so the far ones follow with no gaps.
  (listed, far) = (tallies.by_distance.size, tallies.far.keys().sorted())
  var in_order = take tallies.by_distance
  for distance in far {
    in_order.push(tallies.far.swap_remove(distance) else panic("it's a key"))
  }

  bands = best_bands(in_order).map(band => {
    if band.start < listed { band } else { Band { ..band, start: far[Int(band.start) - listed] } }
  })

  Tariff { bands, distance_count: far.last().map(distance => Int(distance) + 1) else listed }
}

// Returns true if a fare has so many of a distance's trips that it's worth two more bands to charge
// it there. The best bands then do, and are the same whatever the other trips pay.
pub fn outweighs(trips: Int, other_trips: Int) -> Bool {
  (trips - other_trips) * points_per_fare > 2 * points_per_band
}

// The pair's share of an image's band index.
pub fn Tariff.band_entries(self) -> BandEntries { band_entries_for(@distance_count) }

// Returns the bands as a predictor's steps. They end where an image's index of them does.
pub fn Tariff.steps(self) -> List<FareStep> {
  claim if are_in_order(@bands) {
    every distance in 0..@distance_count {
      step_fare(result, distance) == (fare_in(@bands, distance) else no_fare)
    }
  }

  var steps = List<FareStep>()
  if @bands.first()?.start != 0 { steps.push(FareStep { start: 0, fare: no_fare }) }
  for at, band in @bands {
    invariant if are_in_order(@bands) {
      (at == @bands.size or (steps.last()?.start else 0) <= @bands[at].start)
        and every distance in 0..no_route {
          step_fare(steps, distance) == (fare_in(@bands[..at], distance) else no_fare)
        }
    }

    if steps.last()?.fare != band.fare {
      steps.push(FareStep { start: band.start, fare: band.fare })
    }
  }

  steps + [FareStep { start: u32(band_span(@band_entries())), fare: no_fare }]
}

pub fn steps_of(tariffs: [Tariff]) -> List<List<FareStep>> { tariffs.map(tariff => tariff.steps()) }

data Tally { fare: Yen, trips: u32 }

// The fares that are charged at each distance. Only repeats that come one after another are merged,
// which takes no search and catches most, so a fare can have several tallies.
pub type Tallies {
  by_distance: List<List<Tally>> = [],
  list_limit: Size,
  far: Map<u32, List<Tally>> = Map(),  // The distances from that limit on.
}

// The trips to each region are tallied side by side. Their lists share the room that the longest
// route would take, so that more regions don't multiply it.
pub fn Tallies.new(region_count: RegionCount = 1) -> Tallies {
  Tallies { list_limit: (max_distance + 1) / region_count }
}

pub inline fn Tallies.add(edit self, distance: u32, fare: u32, trips: u32) {
  if distance >= @by_distance.size {
    if distance >= @list_limit {
      return add_trips(edit @far.get_or_insert(distance, []), fare, trips)
    }

    @by_distance.grow_to(Int(distance) + 1, [])
  }

  add_trips(edit @by_distance[distance], fare, trips)
}

inline fn add_trips(edit seen: List<Tally>, fare: u32, trips: u32) {
  if not seen.is_empty() and seen[seen.size - 1].fare == fare {
    seen[seen.size - 1].trips += trips
  } else {
    seen.push(Tally { fare, trips })
  }
}

// A series of bands: its last one, and the position among the leaders of the series before that.
data Series { points: Int, last: Band, earlier: Size? }

// Returns the bands with the most points, by the Viterbi algorithm. The best series that ends in a
// given fare either extends the previous such series, or adds a band to the leader, which is the
// best series for the shorter distances.
fn best_bands(tallies: [List<Tally>]) -> List<Band> {
  var ending_in = Map<Yen, Series>(), leaders = List<Series>()
  for distance, seen in tallies {
    earlier = Size.of(leaders.size - 1)
    points = (leaders.last()?.points else 0) - points_per_band
    var leader = leaders.last()
    for tally in seen {
      fresh = Series { points, last: Band { start: u32(distance), fare: tally.fare }, earlier }
      edit series = ending_in.get_or_insert(tally.fare, fresh)
      if series.points < fresh.points { series = fresh }
      series.points += Int(tally.trips) * points_per_fare
      if leader is none or leader is some(best) and series.points > best.points { leader = series }
    }

    if not seen.is_empty() and leader is some(best) { leaders.push(best) }
  }

  var bands = List<Band>(), next = Size.of(leaders.size - 1)
  while next is some(index) {
    bands.push(leaders[index].last)
    next = leaders[index].earlier
  }

  bands.reversed()
}
