// Counts the trips at each distance, and how many of them a guess at the bands got wrong.
//
// At most distances nearly every trip pays the fare that was guessed. Those two counts then say all
// that the search for bands needs, so only the other distances have to be tallied trip by trip.
import ./bands { Tallies }
import ./ruler { Ruler }

const distance_limit = 1 << 16

pub type Census {
  pairs: List<u32>,  // A distance is the same both ways, so each pair of stations counts once.
  missed: List<u32>,
  longest: List<u16>,  // Each origin's longest trip.
}

pub fn Census.new(station_count: Size) -> Census {
  Census {
    pairs: List.filled(distance_limit, 0),
    missed: List.filled(distance_limit, 0),
    longest: List.filled(station_count, 0),
  }
}

// The ruler has just measured from the origin.
pub fn Census.add_trips(edit self, origin: Size, ruler: Ruler) {
  @longest[origin] = ruler.longest
  edit pairs = @pairs[..distance_limit]
  earlier = ruler.distances[..origin]

  // This is the busiest scalar loop in a build, and it's a sixth faster eight at a time.
  whole = earlier.size / 8 * 8
  for at in 0..whole by 8 {
    for k in 0..8 { pairs[earlier[at + k]] += 1 }
  }

  for distance in earlier[whole..] { pairs[distance] += 1 }
}

pub fn Census.add_misses(edit self, ruler: Ruler, destinations: [u16]) {
  edit missed = @missed[..distance_limit]
  for destination in destinations { missed[ruler.distances[destination]] += 1 }
}

pub fn Census.forget_misses(edit self) { @missed.fill(0) }

// The rest of these need every row to have been counted.

// Returns the tallies that the counts settle, and whether each distance still has to be tallied.
pub fn Census.settle(self, guess: fn(u32) -> u32) -> (Tallies, List<Bool>) {
  var tallies = Tallies.new(), is_doubtful = List.filled(@distance_count(), false)
  for distance in 0..is_doubtful.size {
    missed = @missed[distance]
    hits = @trips_at(distance) - missed
    if missed > 0 and not bands.outweighs(hits, missed) {
      is_doubtful[distance] = true
    } else if hits > 0 {
      tallies.add(u32(distance), guess(u32(distance)), u32(hits))
    }
  }

  (tallies, is_doubtful)
}

// Returns, in order, all the origins that may have a trip whose distance passes the test.
pub fn Census.origins_with(self, test: fn(u32) -> Bool) -> List<Size> {
  var origins = List<Size>(), shortest = 0
  count = @distance_count()
  while shortest < count and not (@trips_at(shortest) > 0 and test(u32(shortest))) { shortest += 1 }
  for origin, longest in @longest {
    if longest >= shortest { origins.push(origin) }
  }

  origins
}

fn Census.distance_count(self) -> Size { Int(@longest.max() else 0) + 1 }

fn Census.trips_at(self, distance: Int) -> Int {
  2 * Int(@pairs[distance]) + if distance == 0 { @longest.size } else { 0 }
}
