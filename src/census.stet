// Counts the trips at each distance, and how many of them a guess at the bands got wrong.
//
// At most distances nearly every trip pays the fare that was guessed. Those two counts then say all
// that the search for bands needs, so only the other distances have to be tallied trip by trip.
import ./bands { Tallies }
import ./ruler { Ruler }

const distance_limit = 1 << 16

pub type Census {
  pairs: List<u32>,  // A distance is the same both ways, so each pair of stations counts once.
  missed: List<u32>,
  longest: List<u16>,  // Each origin's longest trip.
}

pub fn Census.new(station_count: Size) -> Census {
  Census {
    pairs: List.filled(distance_limit, 0),
    missed: List.filled(distance_limit, 0),
    longest: List.filled(station_count, 0),
  }
}

// The ruler has just measured from the origin.
pub fn Census.add_trips(edit self, origin: Size, ruler: Ruler) {
  @longest[origin] = ruler.longest
  edit pairs = @pairs[..distance_limit]
  earlier = ruler.distances[..origin]

  // This is the busiest scalar loop in a build, and it's a sixth faster eight at a time.
  whole = earlier.size / 8 * 8
  for at in 0..whole by 8 {
    for k in 0..8 { pairs[earlier[at + k]] += 1 }
  }

  for distance in earlier[whole..] { pairs[distance] += 1 }
}

pub fn Census.add_misses(edit self, ruler: Ruler, destinations: [u16]) {
  edit missed = @missed[..distance_limit]
  for destination in destinations { missed[ruler.distances[destination]] += 1 }
}

pub fn Census.forget_misses(edit self) { @missed.fill(0) }

// The rest of these need every row to have been counted.

// Returns the tallies of the distances at which the best bands are sure to charge what was guessed,
// and whether each distance is left in doubt.
pub fn Census.settle(self, guess: fn(u32) -> u32) -> (Tallies, List<Bool>) {
  var tallies = Tallies.new(), is_doubtful = List.filled(@distance_count(), false)
  for distance in 0..is_doubtful.size {
    (trips, missed) = (@trips_at(distance), @missed[distance])
    if bands.outweighs(trips - missed, missed) {
      tallies.add(u32(distance), guess(u32(distance)), u32(trips - missed))
    } else {
      is_doubtful[distance] = trips > 0
    }
  }

  (tallies, is_doubtful)
}

// Returns, in order, the origins that may have a trip at a doubtful distance.
//
// Those are usually rare ones, at either end of the range. Only outlying origins have the long
// ones, but any origin may have a short one, so if there are any of those, every row is measured.
pub fn Census.origins_in_doubt(self, is_doubtful: [Bool], edit ruler: Ruler) -> List<Size> {
  middle = is_doubtful.size / 2
  first_long = middle + (is_doubtful[middle..].find(true) else distance_limit)
  (first_short, last_short) =
    (is_doubtful[..middle].find(true), is_doubtful[..middle].find_last(true))

  var origins = List<Size>()
  for origin, longest in @longest {
    if longest >= first_long {
      origins.push(origin)
    } else if first_short is some(first) and last_short is some(last) {
      ruler.measure(origin)
      if has_any_between(ruler.distances, u16(first), u16(last))
          and ruler.distances.any(distance => distance <= last and is_doubtful[distance]) {
        origins.push(origin)
      }
    }
  }

  origins
}

simd fn has_any_between(distances: [u16], first: u16, last: u16) -> Bool {
  var nearest = u16.max_value()
  for distance in distances { nearest = min(nearest, distance -% first) }
  nearest <= last - first
}

fn Census.distance_count(self) -> Size { Int(@longest.max() else 0) + 1 }

pub fn Census.trips_at(self, distance: Int) -> Int {
  2 * Int(@pairs[distance]) + if distance == 0 { @longest.size } else { 0 }
}
