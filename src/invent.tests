import ./image
import ./samples

type SmallCount = Int where 2 <= it <= 70

test "an invented railway has the size asked for, and can be built" (count: SmallCount, seed: Int) {
  railway = Invention.new(count, seed)
  (table, map) = samples.invented(count, seed)
  expect table.names.size == count
  written = railway.tracks.map(track => {
    Track { ..track, from: min(track.from, track.to), to: max(track.from, track.to) }
  })

  expect map == written.sorted_by(track => (track.from, track.to))
  expect image.open(samples.image_of(table, railway.tracks)).names.size == count
}

test "some invented fares differ by direction" {
  rows = samples.invented(100, 1).0.rows
  expect List.filled_by(100, from => rows.map(row => row[from])) != rows
}

test "every station has a name of its own" {
  expect Set.of(List.filled_by(max_stations, number => name(number))).size == max_stations
}
