// The railway's map, and its reader.
//
// The file is CSV, with the header from,to,km and then a row for each track between two neighboring
// stations. A track runs both ways.
import ./input { InputError, unknown_station }
import ./units { Distance, km_text, max_distance }

type Kilometers = Decimal(1)

// Its ends are station numbers.
pub data Track { from: Size, to: Size, length: Distance }

// Reads the tracks between the named stations, each of which has to be on one. Their total length
// is at most `max_distance`, so no shortest route is longer than that. Of several tracks between
// the same two stations, only the shortest is kept.
//
// Each runs from its lower station, and they're sorted. Their order decides how an image numbers
// its lines and junctions, so nothing of how the file lists them may be left in it.
pub fn parse(text: [u8], names: [Text]) -> List<Track> {
  numbers = Map.of_pairs(List.filled_by(names.size, number => (names[number], number)))
  var tracks = List<Track>(), total_length = 0
  input.each_row(text, ["from", "to", "km"], (cells, line) => {
    track = parse_track(cells, numbers, line)
    total_length += track.length
    if total_length > max_distance { fail too_long(line) }
    tracks.push(track)
  })

  if first_without_track(names.size, tracks) is some(station) {
    fail InputError { line: none, message: "no track reaches {names[station]}" }
  }

  shortest_of_each_pair(tracks).sorted_by(track => (track.from, track.to))
}

// No shortest route takes the others, and they would make junctions of a double line's stations.
fn shortest_of_each_pair(tracks: [Track]) -> List<Track> {
  var shortest = Map<(Size, Size), Track>()
  for track in tracks {
    (from, to) = (min(track.from, track.to), max(track.from, track.to))
    edit kept = shortest.get_or_insert((from, to), Track { ..track, from, to })
    kept.length = min(kept.length, track.length)
  }

  shortest.values()
}

fn parse_track(cells: [Text], numbers: Map<Text, Int>, line: Int) -> Track {
  [from_name, to_name, km] = cells
    else fail InputError { line, message: "expected two stations and a length" }
  from = numbers.get(from_name) else fail unknown_station(from_name, line)
  to = numbers.get(to_name) else fail unknown_station(to_name, line)
  if from == to {
    fail InputError { line, message: "the track joins {from_name} to itself" }
  }

  if Kilometers.read(km) is some(length) and length.units >= 0 {
    return Track { from, to, length: Distance.of(length.units) else fail too_long(line) }
  }

  fail InputError { line, message: "expected a length such as 2.4, to a tenth of a kilometer" }
}

fn first_without_track(station_count: Size, tracks: [Track]) -> Int? {
  var has_track = List.filled(station_count, false)
  for track in tracks {
    has_track[track.from] = true
    has_track[track.to] = true
  }

  has_track.find(false)
}

fn too_long(line: Int) -> InputError {
  InputError { line, message: "an image holds at most {km_text(max_distance)} km of track" }
}
