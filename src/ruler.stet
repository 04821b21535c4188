// Measures the distance from one station to all the others, in 16-bit vector lanes.
//
// A route leaves the origin's line by one of its two junctions. So the ruler keeps the distances
// from those to every station, and the next origin on the same line only has to add its own.
import cpu/simd512
import ./labels { Railway }
import ./layout { Label, distance_along_line }
import ./units { max_stations, no_route }
import ./vectors { Words32, padded, words_by }

// Stands for `no_route`. Sums stop at it, so it stays what it is.
pub const unreachable: u16 = 0xffff

const group_size = 32

// The distances from a junction to every station.
data Reach { junction: u16?, distances: List<u16> }

pub type Ruler {
  // From the origin that was measured last. It's padded, with `unreachable`.
  pub readonly distances: List<u16>,
  pub readonly longest: u16 = 0,  // No station that has a route is further.

  pub readonly railway: Frozen<Railway>,
  stations_by_line: List<List<u16>>,
  spreader: Spreader,
  reaches: [Reach; 2],
}
  claim @distances.size == padded(@railway.labels.size)
  claim fits_lanes(@railway)
  claim lists_lines(@stations_by_line, @railway.labels, @railway.labels.size)
  claim @spreader.is_for(@railway)
  claim @reaches[0].is_right(@railway) and @reaches[1].is_right(@railway)

// No real distance can be mistaken for `unreachable`.
pub spec fn fits_lanes(railway: Railway) -> Bool {
  every from in 0..railway.labels.size {
    every to in 0..railway.labels.size {
      railway.distance(from, to) < unreachable or railway.distance(from, to) == no_route
    }
  }
}

spec fn Reach.is_right(self, railway: Railway) -> Bool {
  @distances.size == padded(railway.labels.size)
    and if @junction is some(junction) {
      junction < railway.junction_distances.size and every to in 0..railway.labels.size {
        @distances[to] == min(railway.distance_from_junction(junction, to), unreachable)
      }
    }
}

// Returns false if some route might be too long for 16 bits, which is over 6,500 km.
pub fn can_measure(railway: Railway) -> Bool {
  Int(railway.longest_between_junctions) + 2 * Int(longest_leg(railway.labels)) < unreachable
}

pub fn Ruler.new(railway: Frozen<Railway>) -> Ruler? {
  claim (result is not none) == can_measure(railway)
  claim if result is some(ruler) { ruler.railway == railway }
  claim never panics

  if not can_measure(railway) { return none }

  size = padded(railway.labels.size)
  nowhere = Reach { junction: none, distances: List.filled(size, unreachable) }
  Ruler {
    distances: List.filled(size, unreachable),
    railway,
    stations_by_line: stations_by_line(railway.labels),
    spreader: Spreader.new(railway),
    reaches: [nowhere, nowhere],
  }
}

fn longest_leg(labels: [Label]) -> u32 {
  claim every label in labels {
    label.first.distance <= result and label.second.distance <= result
  }

  var longest = u32(0)
  for label in labels {
    longest = max(longest, max(label.first.distance, label.second.distance))
  }

  longest
}

// Each of the first stations is listed under its own line, and no station under another.
spec fn lists_lines(lines: [List<u16>], labels: [Label], count: Int) -> Bool {
  require count <= labels.size <= max_stations

  (every station in 0..count {
    labels[station].line < lines.size and lines[labels[station].line].has(u16(station))
  })
    and every line, stations in lines {
      every station in stations { station < labels.size and labels[station].line == line }
    }
}

fn stations_by_line(labels: [Label]) -> List<List<u16>> {
  require labels.size <= max_stations
  claim lists_lines(result, labels, labels.size)

  var lines = List<List<u16>>()
  for station, label in labels {
    lines.grow_to(max(lines.size, Int(label.line) + 1), [])
    lines[label.line].push(u16(station))
  }

  lines
}

pub spec fn Ruler.has_measured(self, origin: Int) -> Bool {
  0 <= origin < @railway.labels.size and every to in 0..@railway.labels.size {
    @distances[to] == min(@railway.distance(origin, to), unreachable)
      and (@distances[to] <= @longest or @distances[to] == unreachable)
  }
}

// Sets `distances` to those from the origin.
pub fn Ruler.measure(edit self, origin: Size) {
  require origin < @railway.labels.size
  claim @railway == old @railway
  claim never panics
  claim @has_measured(origin)

  // Reach 0 is for the first junction, and reach 1 for the second. The last line often shares a
  // junction with this one, but at its other end, and a swap saves working that reach out again.
  from = @railway.labels[origin]
  if @reaches[1].junction == from.first.junction or @reaches[0].junction == from.second.junction {
    if @reaches[0].junction != from.first.junction { @reaches.swap(0, 1) }
  }

  (first_leg, second_leg) = (narrowed(from.first.distance), narrowed(from.second.distance))
  @spreader.reach_from(@railway, from.first.junction, edit @reaches[0])
  second = Int(from.first.junction != from.second.junction)
  @spreader.reach_from(@railway, from.second.junction, edit @reaches[second])
  by_first = @reaches[0].distances[..]
  by_second = @reaches[second].distances[..]
  @longest = shorter_ways(by_first, first_leg, by_second, second_leg, edit @distances)
  shorten_along_line(@railway, origin, @stations_by_line[from.line], edit @distances, edit @longest)
}

// Turns the distances by way of junctions into the shortest, given the stations on the origin's
// line.
fn shorten_along_line(
  railway: Railway,
  origin: Size,
  line: [u16],
  edit distances: [u16],
  edit longest: u16,
) {
  require origin < railway.labels.size <= distances.size
  proved require every to in line {
    to < railway.labels.size and railway.labels[to].line == railway.labels[origin].line
  }

  proved require every to, label in railway.labels {
    if label.line == railway.labels[origin].line { line.has(u16(to)) }
  }

  proved require every to in 0..railway.labels.size {
    distances[to] == min(railway.distance_by_junctions(origin, to), unreachable)
  }

  proved require every distance in distances { distance <= longest or distance == unreachable }
  claim every distance in distances { distance <= longest or distance == unreachable }
  claim every to in 0..railway.labels.size {
    distances[to] == min(railway.distance(origin, to), unreachable)
  }

  (labels, from) = (railway.labels[..], railway.labels[origin])
  var furthest = longest
  for at, station in line {
    invariant every to in 0..railway.labels.size {
      distances[to] == min(railway.distance(origin, to), unreachable)
        or (distances[to] == (old distances)[to] and not line[..at].has(u16(to)))
    }

    direct = narrowed(distance_along_line(from, labels[station]))
    shortest = min(distances[station], direct)
    distances[station] = shortest
    furthest = max(furthest, shortest)
  }

  longest = furthest
}

inline fn narrowed(distance: u32) -> u16 { u16(min(distance, unreachable)) }

// Works out reaches.
data Spreader {
  groups: List<Group>,
  sources: List<u16>,

  // These are only used while a reach is worked out.
  to_junctions: List<u16>,
  to_sources: List<u16>,
}

// The labels of 32 stations. Their junctions are listed in `Spreader.sources`, from `first_source`
// on. A word of `sources` has the position there of a station's first junction, and above it the
// second's.
data Group { first_source: Size, sources: Words32, to_first: Words32, to_second: Words32 }

spec fn Group.has_label(self, lane: Int, label: Label, sources: [u16]) -> Bool {
  require 0 <= lane < group_size

  (first, second) = (@sources[lane] % 64, (@sources[lane] / 256) % 64)
  @first_source + first < sources.size
    and @first_source + second < sources.size
    and sources[@first_source + first] == label.first.junction
    and sources[@first_source + second] == label.second.junction
    and @to_first[lane] == narrowed(label.first.distance)
    and @to_second[lane] == narrowed(label.second.distance)
}

spec fn Spreader.is_for(self, railway: Railway) -> Bool {
  @groups.size * group_size == padded(railway.labels.size)
    and @to_junctions.size == railway.junction_distances.size
    and @to_sources.size == @sources.size + 2 * group_size
    and (every source in @sources { source < @to_junctions.size })
    and (every group in @groups { group.first_source <= @sources.size })
    and every station, label in railway.labels {
      @groups[station / group_size].has_label(station % group_size, label, @sources)
    }
}

fn Spreader.new(railway: Railway) -> Spreader {
  claim result.is_for(railway)

  var groups = List<Group>(), sources = List<u16>()
  for number in 0..padded(railway.labels.size) / group_size {
    // Each station so far has its label in its group's lane.
    invariant every station in 0..min(number * group_size, railway.labels.size) {
      groups[station / group_size].has_label(station % group_size, railway.labels[station], sources)
    }

    start = min(number * group_size, railway.labels.size)
    members = railway.labels[start..min(start + group_size, railway.labels.size)]
    groups.push(Group.of(members, edit sources))
  }

  Spreader {
    groups,
    to_junctions: List.filled(railway.junction_distances.size, 0),
    to_sources: List.filled(sources.size + 2 * group_size, unreachable),
    sources,
  }
}

// Adds the group's junctions to `sources`. Neighbors share theirs, so there are usually only a few.
fn Group.of(labels: [Label], edit sources: List<u16>) -> Group {
  require labels.size <= group_size
  claim (old sources).is_prefix_of(sources) and result.first_source == old sources.size
  claim every lane, label in labels { result.has_label(lane, label, sources) }
  claim every at in old sources.size..sources.size {
    any label in labels { not label.has_junctions_below(sources[at]) }
  }

  far = [unreachable; group_size]
  var group = Group {
    first_source: sources.size,
    sources: [0; group_size],
    to_first: far,
    to_second: far,
  }

  for lane, label in labels {
    invariant sources.size <= group.first_source + 2 * lane

    first = position_in(edit sources, group.first_source, label.first.junction)
    second = position_in(edit sources, group.first_source, label.second.junction)
    group.sources[lane] = u16(first + 256 * second)
    group.to_first[lane] = narrowed(label.first.distance)
    group.to_second[lane] = narrowed(label.second.distance)
  }

  group
}

fn position_in(edit sources: List<u16>, start: Size, junction: u16) -> Size {
  require start <= sources.size
  claim sources == old sources or sources == old sources + [junction]
  claim start + result < sources.size and sources[start + result] == junction

  if sources[start..].find_last(junction) is some(position) { return position }
  sources.push(junction)
  sources.size - 1 - start
}

fn Spreader.reach_from(edit self, railway: Railway, junction: u16, edit reach: Reach) {
  require junction < railway.junction_distances.size
  proved require @is_for(railway) and reach.is_right(railway)
  claim @is_for(railway) and reach.is_right(railway) and reach.junction == junction

  if reach.junction == junction { return }
  narrow(railway.junction_distances[junction], edit @to_junctions)
  pick(@to_junctions, @sources, edit @to_sources)
  spread(@groups, @to_sources, edit reach.distances)
  reach.junction = junction
}

simd fn narrow(distances: [u32], edit out: [u16]) {
  require out.size == distances.size
  claim every at, distance in distances { out[at] == narrowed(distance) }

  simd512.enable()
  for at, distance in distances { out[at] = narrowed(distance) }
}

fn pick(to_junctions: [u16], sources: [u16], edit to_sources: [u16]) {
  require to_sources.size >= sources.size
  proved require every source in sources { source < to_junctions.size }
  claim every at, source in sources { to_sources[at] == to_junctions[source] }

  for at, source in sources { to_sources[at] = to_junctions[source] }
}

// Turns the distances to each group's junctions into those to its stations.
simd fn spread(groups: [Group], to_sources: [u16], edit distances: [u16]) {
  require distances.size == groups.size * group_size
  proved require every group in groups { group.first_source + 2 * group_size <= to_sources.size }
  claim every to, distance in distances {
    distance == groups[to / group_size].distance(to % group_size, to_sources)
  }

  for number, group in groups {
    shortest = group.distances(to_sources)
    for k in 0..group_size { distances[number * group_size + k] = shortest[k] }
  }
}

spec fn Group.distance(self, lane: Int, to_sources: [u16]) -> Int {
  require 0 <= lane < group_size, @first_source + 2 * group_size <= to_sources.size

  by_first = Int(to_sources[@first_source + @sources[lane] % 64]) + @to_first[lane]
  by_second = Int(to_sources[@first_source + (@sources[lane] / 256) % 64]) + @to_second[lane]
  min(min(by_first, by_second), unreachable)
}

inline fn Group.distances(self, to_sources: [u16]) -> Words32 {
  require @first_source + 2 * group_size <= to_sources.size
  claim every lane in 0..group_size { result[lane] == @distance(lane, to_sources) }

  window = to_sources[@first_source..@first_source + 2 * group_size]
  (low, high) = (words_by(k => window[k]), words_by(k => window[group_size + k]))
  by_first = simd512.permute2_u16x32(low, high, @sources)
  by_second = simd512.permute2_u16x32(low, high, words_by(k => @sources[k] >> 8))
  words_by(k => {
    min(by_first[k].saturating_add(@to_first[k]), by_second[k].saturating_add(@to_second[k]))
  })
}

// Returns the longest that has a route.
simd fn shorter_ways(
  first: [u16],
  first_leg: u16,
  second: [u16],
  second_leg: u16,
  edit out: [u16],
) -> u16 {
  require first.size == out.size, second.size == out.size
  claim every at, distance in out {
    distance == min(min(Int(first[at]) + first_leg, Int(second[at]) + second_leg), unreachable)
  }

  claim every distance in out { distance <= result or distance == unreachable }

  simd512.enable()
  var beyond = u16(1)
  for at in 0..out.size {
    shorter = min(first[at].saturating_add(first_leg), second[at].saturating_add(second_leg))
    out[at] = shorter
    beyond = max(beyond, shorter +% 1)  // `unreachable` wraps to 0.
  }

  beyond - 1
}
