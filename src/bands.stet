// Learns the distance bands that predict the most fares. A poor choice makes the image larger, but
// never wrong, since every fare that the bands miss is stored as a special fare.
import ./predictor { Step, no_fare }
import ./units { Distance, Yen }

// A band has to predict more than a fare and a half to be worth having. So the two trips between
// one pair of stations can add a band at the end, but can't split a band in two.
const points_per_fare = 2
const points_per_band = 3

// A band covers the distances from its start up to the next band's.
pub data Band { start: Distance, fare: Yen }

pub data Tariff {
  bands: List<Band>,     // In order, starting at 0.
  distance_count: Size,  // One more than the longest trip's distance.
}

pub fn learn(tallies: Tallies) -> Tariff {
  Tariff { bands: best_bands(tallies.by_distance), distance_count: tallies.by_distance.size }
}

// Returns true if a fare has so many of a distance's trips that it's worth two more bands to charge
// it there. The best bands then do, and are the same whatever the other trips pay.
pub fn outweighs(trips: Int, other_trips: Int) -> Bool {
  (trips - other_trips) * points_per_fare > 2 * points_per_band
}

// Returns the bands as a predictor's steps. They end where an image's index of them does.
pub fn Tariff.steps(self) -> List<Step> {
  @bands.map(band => Step { start: band.start, fare: band.fare })
    + [Step { start: u32(@distance_count.round_up(64)), fare: no_fare }]
}

data Tally { fare: Yen, trips: u32 }

// The fares that are charged at each distance. Only repeats that come one after another are merged,
// which takes no search and catches most, so a fare can have several tallies.
pub type Tallies { by_distance: List<List<Tally>> = [] }

pub fn Tallies.new() -> Tallies { Tallies {} }

pub inline fn Tallies.add(edit self, distance: u32, fare: u32, trips: u32) {
  if distance >= @by_distance.size { @by_distance.grow_to(Int(distance) + 1, []) }
  edit seen = @by_distance[distance]
  if not seen.is_empty() and seen[seen.size - 1].fare == fare {
    seen[seen.size - 1].trips += trips
  } else {
    seen.push(Tally { fare, trips })
  }
}

// A series of bands: its last one, and the position among the leaders of the series before that.
data Series { points: Int, last: Band, earlier: Size? }

// Returns the bands with the most points, by the Viterbi algorithm. The best series that ends in a
// given fare either extends the previous such series, or adds a band to the leader, which is the
// best series for the shorter distances.
fn best_bands(tallies: [List<Tally>]) -> List<Band> {
  var ending_in = Map<Yen, Series>(), leaders = List<Series>()
  for distance, seen in tallies {
    earlier = Size.of(leaders.size - 1)
    points = (leaders.last()?.points else 0) - points_per_band
    var leader = leaders.last()
    for tally in seen {
      fresh = Series { points, last: Band { start: u32(distance), fare: tally.fare }, earlier }
      edit series = ending_in.get_or_insert(tally.fare, fresh)
      if series.points < fresh.points { series = fresh }
      series.points += Int(tally.trips) * points_per_fare
      if leader is none or leader is some(best) and series.points > best.points { leader = series }
    }

    if not seen.is_empty() and leader is some(best) { leaders.push(best) }
  }

  var bands = List<Band>(), next = Size.of(leaders.size - 1)
  while next is some(index) {
    bands.push(leaders[index].last)
    next = leaders[index].earlier
  }

  bands.reversed()
}
