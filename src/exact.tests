import random
import ./samples { FareTable, Station }
import ./tracks { Track }
import ./units { Yen, max_distance, max_yen }

test "a fare that's one yen off is found, in its own direction" (from: Station, to: Station) {
  var table = samples.ladder_table([])
  bytes = samples.image_of(table, samples.ladder())
  expect first_wrong_trip(images.open(bytes), samples.packed(table, samples.ladder())) is none

  table.rows[from][to] += 1
  expect first_wrong_trip(images.open(bytes), samples.packed(table, samples.ladder()))
    == Trip { from, to }
}

test "stations in another order aren't the same" {
  var table = samples.ladder_table([])
  bytes = samples.image_of(table, samples.ladder())
  expect has_same_stations(images.open(bytes), table.names)

  table.names.swap(0, 1)
  expect not has_same_stations(images.open(bytes), table.names)
}

test "fares that have nothing to do with distance are kept, at a tile's edges" {
  count = each(2, 7, 8, 9, 65, 70)
  var rng = random.new(count)
  line = List.filled_by(count - 1, from => Track { from, to: from + 1, length: 10 })
  table = FareTable {
    names: List.filled_by(count, number => "S{number}"),
    rows: List.filled_by(count, _ => List.filled_by(count, _ => Yen(rng.below(max_yen + 1)))),
  }

  bytes = samples.image_of(table, line)
  image = images.open(bytes)
  for from, row in table.rows {
    for to, supplied in row { expect gate.fare(image, from, to) == supplied }
  }
}

test "the largest fare and the longest distance are kept" {
  set_time_limit(120s)

  // Double tracks of no length make junctions of A and B.
  table =
    samples.parse(",A,B,C,D\nA,0,{max_yen},0,0\nB,{max_yen},0,1,0\nC,0,2,0,3\nD,{max_yen},0,4,0")
  map = [(0, 2), (0, 2), (1, 3), (1, 3)].map(((from, to)) => Track { from, to, length: 0 })
    + [Track { from: 0, to: 1, length: max_distance }]
  bytes = samples.image_of(table, map)
  expect gate.fare(images.open(bytes), 0, 1) == max_yen
  expect gate.fare(images.open(bytes), 3, 0) == max_yen
}

test "a change to any byte that the gate reads is found, if it changes a fare" {
  set_time_limit(120s)
  table = samples.ladder_table()
  packed = samples.packed(table, samples.ladder())
  whole = build(packed)
  flip = u8(each(1, 2, 0x40))
  (labels, bands) = (images.open(whole).extent(:labels), images.open(whole).extent(:bands))
  for at in labels.start..bands.start + bands.size {
    forged = samples.forged(whole, at, whole[at] ^ flip)
    image = images.open(forged)
    expect first_wrong_trip(image, packed) == plain_first_wrong_trip(image, table)
  }
}

fn plain_first_wrong_trip(image: Image, table: FareTable) -> Trip? {
  for from, row in table.rows {
    for to, supplied in row {
      if gate.fare(image, from, to) != supplied { return Trip { from, to } }
    }
  }

  none
}
