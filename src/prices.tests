import random
import ./image as images
import ./regions { Regions }
import ./samples { FareTable, Link, Special, Station, station_count }
import ./tracks { Track }
import ./units { Region, Yen }

fn as_u32(row: [Yen]) -> List<u32> { row.map(fare => u32(fare)) }

// The audit would still be right if this always said no, but it would be slow.
fn expect_only_its_rows(table: FareTable, map: [Track], changed: Size, regions: Regions? = none) {
  bytes = samples.image_of(table, map, regions)
  image = images.open(bytes)
  var prices = Prices.new(image) else panic("a build's image is laid out in the usual way")
  expect match_table(image, samples.packed(table, map, regions))
  for from, row in table.rows {
    var fares = as_u32(row)
    expect prices.match_row(from, fares)
    fares[changed] ^= 1
    expect not prices.match_row(from, fares)
  }
}

test "a table's rows match its image" (links: List<Link>, specials: List<Special>, to: Station) {
  map = samples.tracks_of(links)
  expect_only_its_rows(samples.table_of(map, specials), map, to)
}

test "so do those of a table with regions" (
  links: List<Link>,
  specials: List<Special>,
  choices: [Region; station_count],
  to: Station,
) {
  (map, regions) = (samples.tracks_of(links), samples.regions_of(choices))
  table = samples.with_crossing_charges(samples.table_of(map, specials), regions)
  expect_only_its_rows(table, map, to, regions)
}

test "rows match when their tiles span several entries of the index" {
  (count, fare_count) = each((63, 2), (64, 30), (65, 9999), (130, 200), (130, 9999))
  var rng = random.new(count)
  line = List.filled_by(count - 1, from => Track { from, to: from + 1, length: 10 })
  table = FareTable {
    names: List.filled_by(count, number => "S{number}"),
    rows: List.filled_by(count, _ => {
      List.filled_by(count, _ => Yen(if rng.chance(0.05) { rng.below(fare_count) } else { 200 }))
    }),
  }

  expect_only_its_rows(table, line, count - 1)
}

test "a row of a forged image is priced as the gate prices it, or not at all" {
  set_time_limit(120s)
  (table, whole) = each(
    (samples.ladder_table(), samples.ladder_image()),
    (samples.regional_ladder().0, samples.regional_ladder_image()),
  )

  byte = u8(each(0, 1, 3, 0x80, 0xff))
  var priced = 0
  for at in 0..whole.size - 4 {
    forged = samples.forged(whole, at, byte)
    image = images.open(forged) catch _ { continue }
    var prices = Prices.new(image) else continue
    for from in 0..station_count {
      charged = List.filled_by(station_count, to => gate.fare(image, from, to))
      for row in [as_u32(table.rows[from]), charged.map(fare => u32(fare else 0))] {
        if not prices.match_row(from, row) { continue }
        for to, fare in row { expect charged[to] == Yen(fare) }
        priced += 1
      }
    }
  }

  expect priced > 0
}
