// Makes sure that an image charges exactly what a fare table says, by pricing every trip.
import parallel
import ./encoder
import ./fares { FareTable }
import ./gate
import ./image as images { Image }
import ./tracks { Track }
import ./units { Yen }

pub data Trip { from: Size, to: Size }

// Returns an image's bytes. The encoder isn't trusted, so they're opened and checked as they are.
pub fn build(table: FareTable, map: [Track]) -> List<u8> {
  claim images.open(result) succeeds and is_exact(images.open(result), table)
  claim has_same_stations(images.open(result), table)

  bytes = encoder.encode(table, map)
  image = images.open(bytes) catch _ { panic("a new image can be opened") }
  if not has_same_stations(image, table) { panic("a new image has the table's stations") }
  if first_wrong_trip(image, table) is not none { panic("a new image has the table's fares") }
  bytes
}

// The order matters, since it gives the stations their numbers.
pub fn has_same_stations(image: Image, table: FareTable) -> Bool {
  image.names == table.names.map(name => name[..])
}

pub spec fn is_exact(image: Image, table: FareTable) -> Bool {
  every from, row in table.rows {
    every to, supplied in row { gate.fare(image, from, to) == supplied }
  }
}

pub fn first_wrong_trip(image: Image, table: FareTable) -> Trip? {
  claim (result is none) == is_exact(image, table)

  wrong = parallel.filled_by(table.rows.size, from => {
    first_wrong_destination(image, from, table.rows[from])
  })

  for from, destination in wrong {
    if destination is some(to) { return Trip { from, to } }
  }

  none
}

fn first_wrong_destination(image: Image, from: Size, row: [Yen]) -> Size? {
  claim (result is none) == every to, supplied in row { gate.fare(image, from, to) == supplied }

  for to, supplied in row {
    if gate.fare(image, from, to) != supplied { return to }
  }

  none
}
