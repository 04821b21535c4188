// Counts the trips at each distance, and how many of them a guess at the bands got wrong.
//
// At most distances nearly every trip pays the fare that was guessed. Those two counts then say all
// that the search for bands needs, so only the other distances have to be tallied trip by trip.
import ./bands { Tallies }
import ./labels { Railway }
import ./ruler { Ruler, can_measure }
import ./units { no_route }

const distance_limit = 1 << 16

pub type Census {
  pairs: List<u32>,  // A distance is the same both ways, so each pair of stations counts once.
  missed: List<u32>,
  pub readonly longest: List<u16>,  // Each origin's longest trip.
}
  claim @pairs.size == distance_limit

pub spec fn Census.is_for(self, railway: Railway) -> Bool {
  railway.has_one_region() and can_measure(railway) and @longest.size == railway.labels.size
}

pub spec fn Census.has_counted(self, railway: Railway, origin: Int) -> Bool {
  0 <= origin < railway.labels.size
    and @longest.size == railway.labels.size
    and every to in 0..railway.labels.size {
      distance = railway.distance(origin, to)
      distance == no_route
        or (distance <= @longest[origin] and (to >= origin or @pairs[distance] > 0))
    }
}

pub spec fn Census.has_trips_of(self, other: Census) -> Bool {
  @pairs == other.pairs and @longest == other.longest
}

// Returns none unless every trip is in one pair of regions, and its distance fits a ruler.
pub fn Census.new(railway: Railway) -> Census? {
  claim if result is some(census) { census.is_for(railway) }

  if not (railway.has_one_region() and can_measure(railway)) { return none }
  Census {
    pairs: List.filled(distance_limit, 0),
    missed: List.filled(distance_limit, 0),
    longest: List.filled(railway.labels.size, 0),
  }
}

pub fn Census.add_trips(edit self, origin: Size, ruler: Ruler) {
  require @longest.size == ruler.railway.labels.size
  proved require ruler.has_measured(origin)
  claim @has_counted(ruler.railway, origin)
  claim every other in 0..ruler.railway.labels.size {
    if (old self).has_counted(ruler.railway, other) { @has_counted(ruler.railway, other) }
  }

  @longest[origin] = ruler.longest
  count_each(ruler.distances[..origin], edit @pairs)
}

fn count_each(distances: [u16], edit counts: [u32]) {
  require counts.size == distance_limit
  claim has_counts(counts, old counts, distances, distances.size)

  // This is the busiest scalar loop in a build, and it's a sixth faster eight at a time.
  for block in 0..distances.size / 8 {
    for k in 0..8 { counts[distances[8 * block + k]] += 1 }
  }

  for at in distances.size / 8 * 8..distances.size { counts[distances[at]] += 1 }
}

spec fn has_counts(counts: [u32], earlier: [u32], distances: [u16], end: Int) -> Bool {
  require counts.size == distance_limit, earlier.size == distance_limit, end <= distances.size

  (every at in 0..end { counts[distances[at]] > 0 })
    and every distance, count in counts { count >= earlier[distance] }
}

pub fn Census.add_misses(edit self, ruler: Ruler, destinations: [u16]) {
  claim @has_trips_of(old self)

  edit missed = @missed[..distance_limit]
  for destination in destinations { missed[ruler.distances[destination]] += 1 }
}

pub fn Census.forget_misses(edit self) {
  claim @has_trips_of(old self)

  @missed.fill(0)
}

// The rest of these need every row to have been counted.

// Returns the tallies of the distances at which the best bands are sure to charge what was guessed,
// and whether each distance is left in doubt.
pub fn Census.settle(self, guess: fn(u32) -> u32) -> (Tallies, List<Bool>) {
  claim result.1.size == @distance_count()

  var tallies = Tallies.new(), is_doubtful = List.filled(@distance_count(), false)
  for distance in 0..is_doubtful.size {
    (trips, missed) = (@trips_at(distance), @missed[distance])
    if bands.outweighs(trips - missed, missed) {
      tallies.add(u32(distance), guess(u32(distance)), u32(trips - missed))
    } else {
      is_doubtful[distance] = trips > 0
    }
  }

  (tallies, is_doubtful)
}

// Returns whether each origin may have a trip at a doubtful distance.
//
// Those are usually rare ones, at either end of the range. Only outlying origins have the long
// ones, but any origin may have a short one, so if there are any of those, every row is measured.
pub fn Census.rows_in_doubt(self, is_doubtful: [Bool], edit ruler: Ruler) -> List<Bool> {
  require is_doubtful.size == @distance_count(), @longest.size == ruler.railway.labels.size
  proved require every origin in 0..@longest.size { @has_counted(ruler.railway, origin) }
  claim result.size == (old ruler).railway.labels.size
  claim every origin, is_in_doubt in result {
    is_in_doubt or avoids(is_doubtful, (old ruler).railway, origin)
  }

  middle = is_doubtful.size / 2
  first_long = middle + (is_doubtful[middle..].find(true) else distance_limit)
  (first_short, last_short) =
    (is_doubtful[..middle].find(true), is_doubtful[..middle].find_last(true))

  var rows = List<Bool>()
  for origin, longest in @longest {
    invariant ruler.railway == (old ruler).railway and rows.size == origin

    if longest >= first_long {
      rows.push(true)
    } else if first_short is some(first) and last_short is some(last) {
      ruler.measure(origin)
      rows.push(has_any_marked(ruler.distances, is_doubtful, u16(first), u16(last)))
    } else {
      rows.push(false)
    }
  }

  rows
}

// No trip from the origin is at a doubtful distance.
pub spec fn avoids(is_doubtful: [Bool], railway: Railway, origin: Int) -> Bool {
  require 0 <= origin < railway.labels.size

  every to in 0..railway.labels.size {
    railway.distance(origin, to) >= is_doubtful.size
      or not is_doubtful[railway.distance(origin, to)]
  }
}

fn has_any_marked(distances: [u16], is_marked: [Bool], first: u16, last: u16) -> Bool {
  require last < is_marked.size
  claim result
    or every distance in distances { not (first <= distance <= last and is_marked[distance]) }

  has_any_between(distances, first, last)
    and distances.any(distance => distance <= last and is_marked[distance])
}

simd fn has_any_between(distances: [u16], first: u16, last: u16) -> Bool {
  claim result or every distance in distances { not (first <= distance <= last) }

  var nearest = u16.max_value()
  for distance in distances { nearest = min(nearest, distance -% first) }

  nearest <= last - first
}

pub fn Census.distance_count(self) -> Size { Int(@longest.max() else 0) + 1 }

pub fn Census.trips_at(self, distance: Int) -> Int {
  2 * Int(@pairs[distance]) + if distance == 0 { @longest.size } else { 0 }
}

// Every trip that has a route is at a distance that the census has trips at.
pub proof fn counts_every_trip(census: Census, railway: Railway, from: Int, to: Int) {
  require railway.is_two_way(), census.has_counted(railway, from), census.has_counted(railway, to)
  claim railway.distance(from, to) == no_route
    or (railway.distance(from, to) < census.distance_count()
      and census.trips_at(railway.distance(from, to)) > 0)
}
