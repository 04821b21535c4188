// Makes sure that an image charges exactly what a fare table says, on every trip.
import ./encoder
import ./fares
import ./gate
import ./image as images { Image }
import ./packed { PackedTable }
import ./prices { Prices, charges }
import ./units { max_stations, max_yen }

pub data Trip { from: Size, to: Size }

// Returns an image's bytes. The encoder isn't trusted, so they're opened and checked as they are.
pub fn build(table: PackedTable) -> List<u8> {
  claim images.open(result) succeeds and first_wrong_trip(images.open(result), table) is none
  claim is_exact(images.open(result), table)
  claim has_same_stations(images.open(result), table.names)

  bytes = encoder.encode(table)
  image = images.open(bytes) catch _ { panic("a new image can be opened") }
  if not has_same_stations(image, table.names) { panic("a new image has the table's stations") }
  if first_wrong_trip(image, table) is not none { panic("a new image has the table's fares") }
  bytes
}

// The order matters, since it gives the stations their numbers.
pub fn has_same_stations(image: Image, names: [Text]) -> Bool {
  claim result
    == (image.names.size == names.size
      and every number, name in names { image.names[number] == name })

  image.names == names.map(name => name[..])
}

pub spec fn is_exact(image: Image, table: PackedTable) -> Bool {
  every from, row in table.supplied { charges(image, from, row) }
}

// The image has the stations of a table that was read, and charges each of its fares.
pub spec fn is_image_of(image: Image, table: fares.Table) -> Bool {
  has_same_stations(image, table.names)
    and every from, row in table.rows { charges(image, from, row) }
}

pub fn first_wrong_trip(image: Image, table: PackedTable) -> Trip? {
  claim (result is none) == is_exact(image, table)

  if prices.match_table(image, table) { return none }

  var audit = Audit.new(image), rows = table.rows()
  for from in 0..table.names.size {
    invariant (audit.first_mistake is none)
      == every earlier in 0..from { charges(image, earlier, table.supplied[earlier]) }

    audit.add_row(from, rows.from(from))
  }

  audit.first_mistake?.trip
}

// A trip that an image has no fare for, or another than the one that was supplied.
pub data Mistake { trip: Trip, supplied: u32 }

// Compares an image with a table's rows, which may come in any order.
pub type Audit {
  pub readonly first_mistake: Mistake? = none,  // In the order of the stations.
  pub readonly image: read Image,
  prices: Prices?,
}
  claim if @prices is some(pricer) { pricer.specials.image == @image }

pub fn Audit.new(image: Image) -> Audit {
  claim result.image == image and result.first_mistake is none

  Audit { image, prices: Prices.new(image) }
}

pub fn Audit.add_row(edit self, from: Size, row: [u32]) {
  require row.size <= max_stations
  proved require every fare in row { fare <= max_yen }
  claim @image == old @image
  claim (@first_mistake is none) == (old @first_mistake is none and charges(@image, from, row))

  // A new mistake is a real one, in this row.
  claim if @first_mistake != old @first_mistake {
    @first_mistake is some(Mistake { trip, supplied })
      and trip.from == from
      and row.get(trip.to) == supplied
      and gate.fare(@image, from, trip.to) != supplied
  }

  claim never panics

  if @first_mistake is some(earlier) and earlier.trip.from < from { return }
  if edit @prices is some(pricer) and pricer.match_row(from, row) { return }

  // The gate's own lookup has the last word on any row that's in doubt.
  if first_wrong_destination(@image, from, row) is some(to) {
    @first_mistake = Mistake { trip: Trip { from, to }, supplied: row[to] }
  }
}

fn first_wrong_destination(image: Image, from: Size, row: [u32]) -> Size? {
  claim (result is none) == every to, supplied in row { gate.fare(image, from, to) == supplied }

  for to, supplied in row {
    if gate.fare(image, from, to) != supplied { return to }
  }

  none
}
