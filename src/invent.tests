import ./image
import ./samples { FareTable }

type SmallCount = Int where 2 <= it <= 70

fn table_of(railway: Invention) -> FareTable {
  var text = List<u8>()
  railway.write_fares_csv(line => text.extend(line))
  samples.parse(text)
}

test "an invented railway has the size asked for, and can be built" (count: SmallCount, seed: Int) {
  railway = Invention.new(count, seed)
  table = table_of(railway)
  expect table.names.size == count
  written = railway.tracks.map(track => {
    Track { ..track, from: min(track.from, track.to), to: max(track.from, track.to) }
  })

  expect tracks.parse(railway.map_csv(), table.names)
    == written.sorted_by(track => (track.from, track.to))
  expect image.open(samples.image_of(table, railway.tracks)).names.size == count
}

test "some invented fares differ by direction" {
  rows = table_of(Invention.new(100, 1)).rows
  expect List.filled_by(100, from => rows.map(row => row[from])) != rows
}

test "every station has a name of its own" {
  expect Set.of(List.filled_by(max_stations, number => name(number))).size == max_stations
}
