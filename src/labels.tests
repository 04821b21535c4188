import ./samples { Link, station_count }

fn railway_of(count: Size, links: [(Size, Size, Distance)]) -> Railway {
  Railway.new(count, links.map(((from, to, length)) => Track { from, to, length }))
}

test "labels give the shortest distance between any two stations" (links: List<Link>) {
  all_tracks = samples.tracks_of(links)
  railway = Railway.new(station_count, all_tracks)
  for origin, expected in samples.plain_distances(station_count, all_tracks) {
    expect railway.distances_from(origin) == expected.map(distance => u32(distance else no_route))
  }

  expect railway.labels.map(label => Int(label.slot)).sorted()
    == List.filled_by(station_count, slot => slot)
}

test "a station's label has the junctions at the ends of its line" {
  // Stations 0 and 3 are joined by a line through 1 and 2 and by a short cut, and each has a spur.
  railway = railway_of(6, [(0, 1, 10), (1, 2, 90), (2, 3, 20), (0, 3, 5), (0, 4, 7), (3, 5, 8)])
  expect railway.junction_stations == [0, 3]
  expect railway.junction_distances == [[0, 5], [5, 0]]
  expect railway.labels[1].first == End { junction: 0, distance: 10 }
  expect railway.labels[1].second == End { junction: 1, distance: 110 }
  expect railway.labels[5].second == End { junction: 1, distance: 8 }

  // Though 1 and 2 are neighbors, it's shorter to go around.
  expect railway.distances_from(1) == [10, 0, 35, 15, 17, 23]
}

test "a ring and a plain line get one junction each" {
  railway = railway_of(7, [(0, 1, 1), (1, 2, 9), (2, 3, 9), (3, 0, 2), (5, 4, 3), (4, 6, 4)])
  expect railway.junction_stations == [0, 4]
  expect railway.distances_from(1) == [1, 0, 9, 3, no_route, no_route, no_route]
  expect railway.distances_from(5)[4..] == [3, 0, 7]
}
