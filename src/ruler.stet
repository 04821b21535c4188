// Measures the distance from one station to all the others, in 16-bit vector lanes.
//
// A route leaves the origin's line by one of its two junctions. So the ruler keeps the distances
// from those to every station, and the next origin on the same line only has to add its own.
import cpu/simd512
import ./labels { Railway }
import ./layout { Label, distance_along_line }
import ./vectors { Words32, padded, words_by }

// Stands for `no_route`. Sums stop at it, so it stays what it is.
pub const unreachable: u16 = 0xffff

const group_size = 32

// The labels of 32 stations. Their junctions are listed in `Ruler.sources`, from `first_source` on.
// A word of `sources` has the position there of a station's first junction, and above it the
// second's.
data Group { first_source: Size, sources: Words32, to_first: Words32, to_second: Words32 }

// The distances from a junction to every station.
data Reach { junction: u16?, distances: List<u16> }

pub type Ruler {
  // From the origin that was measured last. It's padded, with `unreachable`.
  pub readonly distances: List<u16>,
  pub readonly longest: u16 = 0,  // No station that has a route is further.

  railway: Frozen<Railway>,
  stations_by_line: List<List<u16>>,
  groups: List<Group>,
  sources: List<u16>,
  reaches: [Reach; 2],

  // These are only used while a reach is worked out.
  to_junctions: List<u16>,
  to_sources: List<u16>,
}

// Returns none if some route might be too long for 16 bits, which is over 6,500 km.
pub fn Ruler.new(railway: Frozen<Railway>) -> Ruler? {
  longest_leg = railway.labels.map(label => max(label.first.distance, label.second.distance)).max()
  if railway.longest_between_junctions + 2 * (longest_leg else 0) >= unreachable { return none }

  var stations_by_line = List<List<u16>>()
  for station, label in railway.labels {
    stations_by_line.grow_to(max(stations_by_line.size, Int(label.line) + 1), [])
    stations_by_line[label.line].push(u16(station))
  }

  size = padded(railway.labels.size)
  var groups = List<Group>(), sources = List<u16>()
  for start in 0..size by group_size {
    members = railway.labels[min(start, railway.labels.size)..].first_items(group_size)
    groups.push(Group.of(members, edit sources))
  }

  nowhere = Reach { junction: none, distances: List.filled(size, unreachable) }
  Ruler {
    distances: List.filled(size, unreachable),
    railway,
    stations_by_line,
    groups,
    to_junctions: List.filled(railway.junction_distances.size, 0),
    to_sources: List.filled(sources.size + 2 * group_size, unreachable),
    sources,
    reaches: [nowhere, nowhere],
  }
}

// Adds the group's junctions to `sources`. Neighbors share theirs, so there are usually only a few.
fn Group.of(labels: [Label], edit sources: List<u16>) -> Group {
  far = [unreachable; group_size]
  var group = Group {
    first_source: sources.size,
    sources: [0; group_size],
    to_first: far,
    to_second: far,
  }

  for lane, label in labels {
    first = position_in(edit sources, group.first_source, label.first.junction)
    second = position_in(edit sources, group.first_source, label.second.junction)
    group.sources[lane] = u16(first) | (u16(second) << 8)
    group.to_first[lane] = u16(label.first.distance)
    group.to_second[lane] = u16(label.second.distance)
  }

  group
}

fn position_in(edit sources: List<u16>, start: Size, junction: u16) -> Int {
  if sources[start..].find_last(junction) is some(position) { return position }
  sources.push(junction)
  sources.size - 1 - start
}

// Sets `distances` to those from the origin.
pub fn Ruler.measure(edit self, origin: Size) {
  from = @railway.labels[origin]
  if @reaches[1].junction == from.first.junction or @reaches[0].junction == from.second.junction {
    if @reaches[0].junction != from.first.junction { @reaches.swap(0, 1) }
  }

  (first_leg, second_leg) = (u16(from.first.distance), u16(from.second.distance))
  @reach_from(0, from.first.junction)
  second = Int(from.first.junction != from.second.junction)
  @reach_from(second, from.second.junction)
  by_first = @reaches[0].distances[..]
  by_second = @reaches[second].distances[..]
  @longest = shorter_ways(by_first, first_leg, by_second, second_leg, edit @distances)

  for station in @stations_by_line[from.line] {
    direct = u16(distance_along_line(from, @railway.labels[station]))
    @distances[station] = min(@distances[station], direct)
  }
}

fn Ruler.reach_from(edit self, index: Size, junction: u16) {
  if @reaches[index].junction == junction { return }
  narrow(@railway.junction_distances[junction], edit @to_junctions)
  pick(@to_junctions, @sources, edit @to_sources[..@sources.size])
  spread(@groups, @to_sources, edit @reaches[index].distances)
  @reaches[index].junction = junction
}

simd fn narrow(distances: [u32], edit narrowed: [u16]) {
  require narrowed.size == distances.size

  simd512.enable()
  for at, distance in distances { narrowed[at] = u16(min(distance, unreachable)) }
}

fn pick(to_junctions: [u16], sources: [u16], edit to_sources: [u16]) {
  require to_sources.size == sources.size

  for at, source in sources { to_sources[at] = to_junctions[source] }
}

// Turns the distances to each group's junctions into those to its stations.
simd fn spread(groups: [Group], to_sources: [u16], edit distances: [u16]) {
  require distances.size == groups.size * group_size

  for number, group in groups {
    window = to_sources[group.first_source..group.first_source + 2 * group_size]
    (low, high) = (words_by(k => window[k]), words_by(k => window[group_size + k]))
    by_first = simd512.permute2_u16x32(low, high, group.sources)
    by_second = simd512.permute2_u16x32(low, high, words_by(k => group.sources[k] >> 8))
    shortest = words_by(k => {
      min(
        by_first[k].saturating_add(group.to_first[k]),
        by_second[k].saturating_add(group.to_second[k]),
      )
    })

    for k in 0..group_size { distances[number * group_size + k] = shortest[k] }
  }
}

// Returns the longest that has a route.
simd fn shorter_ways(
  first: [u16],
  first_leg: u16,
  second: [u16],
  second_leg: u16,
  edit out: [u16],
) -> u16 {
  require first.size == out.size, second.size == out.size

  simd512.enable()
  var beyond = u16(1)
  for at in 0..out.size {
    shorter = min(first[at].saturating_add(first_leg), second[at].saturating_add(second_leg))
    out[at] = shorter
    beyond = max(beyond, shorter +% 1)  // `unreachable` wraps to 0.
  }

  beyond - 1
}
