// Turns the map into a label for each station and a table of the distances between junctions.
//
// A junction is a station where three or more tracks meet, and a line is a run of other stations
// between two junctions, or from a junction to a dead end. A route either stays on one line, or
// leaves it by one of its ends, so two labels and four entries of the table give any distance.
import ./all_pairs
import ./layout { End, Label, distance_along_line }
import ./regions { Regions }
import ./tracks { Track }
import ./units { Distance, Pair, RegionCount, max_stations, no_route, pair_of }

pub type Railway {
  pub readonly labels: List<Label>,  // Indexed by station.
  pub readonly junction_stations: List<Size>,
  pub readonly junction_distances: List<List<u32>>,
  pub readonly longest_between_junctions: u32,  // Leaving out those that have no route.
  pub readonly region_count: RegionCount,
  pub readonly region_names: List<Text> = [],  // Empty if no regions were given.
}
  claim every label in @labels { label.region < @region_count }
  claim @labels.size <= max_stations and @longest_between_junctions < no_route
  claim @junction_distances.size <= max_stations
  claim every label in @labels { label.has_junctions_below(@junction_distances.size) }
  claim every row in @junction_distances { row.size == @junction_distances.size }
  claim every row in @junction_distances {
    every distance in row {
      distance == no_route or distance <= @longest_between_junctions
    }
  }

pub fn Railway.new(station_count: Size, tracks: [Track], regions: Regions? = none) -> Railway {
  claim result.labels.size == station_count

  var survey = Survey.new(station_count, tracks)
  for station in 0..station_count {
    if survey.tracks_at[station].size >= 3 { survey.explore_from(station) }
  }

  // What's left are plain lines and rings that meet nothing, where any one station will do.
  for station in 0..station_count { survey.explore_from(station) }

  var labels = survey.labels.map(label => label else panic("every station has been explored"))
  if regions is some(given) {
    for station, region in given.by_station { labels[station].region = region }
  }

  distances = all_pairs.distances(survey.junction_stations.size, survey.links)
  var railway = Railway.of(labels, survey.junction_stations, distances, regions?.names.size else 1)
  if regions is some(given) { railway.region_names = given.names }
  railway
}

pub fn Railway.of(
  take labels: List<Label>,
  take junction_stations: List<Size>,
  take junction_distances: List<List<u32>>,
  region_count: RegionCount,
) -> Railway {
  require labels.size <= max_stations, junction_distances.size <= max_stations
  require labels.all(label => label.has_junctions_below(junction_distances.size))
  require labels.all(label => label.region < region_count)
  require junction_distances.all(row => row.size == junction_distances.size)
  claim result.labels == labels and result.junction_distances == junction_distances
  claim result.region_count == region_count

  var longest_between_junctions = u32(0)
  for row in junction_distances {
    longest_between_junctions = max(longest_between_junctions, longest_route(row))
  }

  if longest_between_junctions >= no_route { panic("no distance is above `no_route`") }
  Railway { labels, junction_stations, junction_distances, longest_between_junctions, region_count }
}

simd fn longest_route(distances: [u32]) -> u32 {
  claim every distance in distances { distance == no_route or distance <= result }
  claim if distances.all(distance => distance <= no_route) { result < no_route }

  var longest = u32(0)
  for distance in distances {
    longest = max(longest, if distance == no_route { 0 } else { distance })
  }

  longest
}

// So it is if no regions were given. Every trip is then in one pair, which allows faster ways.
pub inline fn Railway.has_one_region(self) -> Bool { @region_count == 1 }

pub fn Railway.pair_count(self) -> Size { @region_count * @region_count }

// The pair of regions that a trip between two stations belongs to.
pub spec fn Railway.pair(self, from: Int, to: Int) -> Pair {
  require 0 <= from < @labels.size, 0 <= to < @labels.size
  claim result < @pair_count()

  pair_of(@labels[from].region, @labels[to].region, @region_count)
}

// The shortest distance between two stations, or `no_route`.
pub spec fn Railway.distance(self, from: Int, to: Int) -> Int {
  require 0 <= from < @labels.size, 0 <= to < @labels.size
  claim 0 <= result <= no_route

  (start, end) = (@labels[from], @labels[to])
  direct = if start.line == end.line { Int(distance_along_line(start, end)) } else { Int(no_route) }
  min(@distance_by_junctions(from, to), direct)
}

pub spec fn Railway.distance_by_junctions(self, from: Int, to: Int) -> Int {
  require 0 <= from < @labels.size, 0 <= to < @labels.size

  start = @labels[from]
  min(
    start.first.distance + @distance_from_junction(start.first.junction, to),
    start.second.distance + @distance_from_junction(start.second.junction, to),
  )
}

pub spec fn Railway.distance_from_junction(self, junction: Int, to: Int) -> Int {
  require 0 <= junction < @junction_distances.size, 0 <= to < @labels.size
  claim result >= 0

  (row, end) = (@junction_distances[junction], @labels[to])
  min(
    Int(row[end.first.junction]) + end.first.distance,
    Int(row[end.second.junction]) + end.second.distance,
  )
}

pub spec fn Railway.is_two_way(self) -> Bool {
  every from in 0..@labels.size {
    @distance(from, from) == 0
      and every to in 0..@labels.size { @distance(from, to) == @distance(to, from) }
  }
}

pub fn Railway.has_symmetric_table(self) -> Bool {
  claim if result { @is_two_way() }

  for high, row in @junction_distances {
    invariant every a in 0..high {
      every b in 0..a { @junction_distances[a][b] == @junction_distances[b][a] }
    }

    for low in 0..high {
      if row[low] != @junction_distances[low][high] { return false }
    }
  }

  true
}

pub fn Railway.distances_from(self, origin: Size) -> List<u32> {
  require origin < @labels.size
  claim result.size == @labels.size
  claim every to, distance in result { distance == @distance(origin, to) }

  from = @labels[origin]
  by_first = @junction_distances[from.first.junction]
  by_second = @junction_distances[from.second.junction]
  to_junction = List.filled_by(by_first.size, junction => {
    min(by_first[junction] + from.first.distance, by_second[junction] + from.second.distance)
  })

  @labels.map(to => {
    by_junctions = min(
      to_junction[to.first.junction] + to.first.distance,
      to_junction[to.second.junction] + to.second.distance,
    )

    direct = if to.line == from.line { distance_along_line(from, to) } else { no_route }
    min(by_junctions, direct)
  })
}

// Returns none unless each slot has one station.
pub fn stations_by_slot(labels: [Label]) -> List<u16>? {
  require labels.size <= max_stations
  claim if result is some(stations) {
    stations.size == labels.size
      and (every slot, station in stations {
        station < labels.size and labels[station].slot == slot
      })
      and every station, label in labels {
        label.slot < stations.size and stations[label.slot] == station
      }
  }

  var stations = List.filled(labels.size, u16(0))
  for station, label in labels {
    if label.slot >= stations.size { return none }
    stations[label.slot] = u16(station)
  }

  for slot, station in stations {
    if labels.get(station)?.slot != u16(slot) { return none }
  }

  for station, label in labels {
    if stations.get(label.slot) != u16(station) { return none }
  }

  stations
}

// The state of a walk over the whole map, which travels each track once.
type Survey {
  tracks: [Track],
  tracks_at: List<List<Size>>,
  is_traveled: List<Bool>,
  labels: List<Label?>,
  junction_stations: List<Size> = [],
  links: List<Track> = [],  // Whole lines, whose ends are junction numbers.
  slot_count: Size = 0,
  line_count: Size = 0,
}
  claim every method { @labels.size == old @labels.size }

fn Survey.new(station_count: Size, tracks: [Track]) -> Survey {
  var tracks_at = List.filled(station_count, List<Size>())
  for index, track in tracks {
    tracks_at[track.from].push(index)
    tracks_at[track.to].push(index)
  }

  Survey {
    tracks,
    tracks_at,
    is_traveled: List.filled(tracks.size, false),
    labels: List.filled(station_count, none),
  }
}

// Makes the station a junction and labels all that can be reached from it, unless that's been done.
fn Survey.explore_from(edit self, station: Size) {
  if @labels[station] is not none { return }

  // Each new junction joins the end of the list, so this goes on until there are no more.
  var junction = Int(@junction_at(station))
  while junction < @junction_stations.size {
    while @leave(@junction_stations[junction]) is some((next, length)) {
      @follow_line(u16(junction), next, length)
    }

    junction += 1
  }
}

// Labels a line that leaves the junction, given its first station and the distance to that.
fn Survey.follow_line(edit self, junction: u16, first_station: Size, first_distance: Distance) {
  var stops = List<(Size, Distance)>(), station = first_station, distance = first_distance
  while @labels[station] is none and @tracks_at[station].size < 3 {
    stops.push((station, distance))
    (next, length) = @leave(station) else return @label_line(stops, junction, none)
    station = next
    distance += length
  }

  far_junction = @junction_at(station)
  @links.push(Track { from: junction, to: far_junction, length: distance })
  @label_line(stops, junction, End { junction: far_junction, distance })
}

// The distances of the stops, and of the far end, are from the junction where the line starts.
fn Survey.label_line(edit self, stops: [(Size, Distance)], junction: u16, far_end: End?) {
  if stops.is_empty() { return }
  for (station, distance) in stops {
    first = End { junction, distance }
    second = far_end.map(end => End { ..end, distance: end.distance - distance }) else first
    @labels[station] = Label { slot: u16(@slot_count), line: u16(@line_count), first, second }
    @slot_count += 1
  }

  @line_count += 1
}

// Returns the station's junction number, giving it the next one if it has none.
fn Survey.junction_at(edit self, station: Size) -> u16 {
  if @labels[station] is some(label) { return label.first.junction }
  junction = u16(@junction_stations.size)
  @junction_stations.push(station)
  @label_line([(station, 0)], junction, none)
  junction
}

// Travels a new track from the station, and returns the station at its other end and its length.
fn Survey.leave(edit self, station: Size) -> (Size, Distance)? {
  index = try @tracks_at[station].first_where(index => not @is_traveled[index])
  @is_traveled[index] = true
  track = @tracks[index]
  (if track.from == station { track.to } else { track.from }, track.length)
}
