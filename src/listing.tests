import ./image as images
import ./samples { Link, Special, station_count }
import ./units { Region, Yen }

// Finds a trip's band in the printed rows, as a person would.
fn listed_fare(text: Str, from: Str, to: Str, distance: Int) -> Int? {
  var found: Int? = none
  for line in text.lines()[1..] {
    [origin, destination, km, fare] = line.split(',').list() else panic("a row has four cells")
    start = km.replace(".", "").to_int() else panic("a start is a number")
    if origin == from and destination == to and start <= distance { found = fare.to_int() }
  }

  found
}

fn is_special(image: Image, from: Size, to: Size) -> Bool {
  var found = false
  _ = gate.look_up(image, from, to, event => {
    if event is :special_fare(_) { found = true }
  })

  found
}

test "a fare is special just if it isn't that of its pair's last listed band at its distance" (
  links: List<Link>,
  specials: List<Special>,
  choices: [samples.FewRegions; station_count],
) {
  (map, regions) = (samples.tracks_of(links), samples.regions_of(choices.map(x => Region(x))))
  table = samples.with_crossing_charges(samples.table_of(map, specials), regions)
  bytes = samples.image_of(table, map, regions)
  image = images.open(bytes)
  (text, names) = (csv(image), regions.by_station.map(region => regions.names[region]))
  for from, row in samples.plain_distances(station_count, map) {
    for to, route in row {
      listed = if route is some(distance) {
        listed_fare(text, names[from], names[to], distance)
      } else {
        none
      }

      expect (listed is none) == (route is none)
      expect is_special(image, from, to) == (listed != Int(table.rows[from][to]))
    }
  }
}

test "only a name with a comma or a quote is quoted" {
  expect cell("Isles, North") == `"Isles, North"` and cell(`The "Cape"`) == `"The ""Cape"""`
  name = each("East", " East ", "=1", "#;'", "東")
  expect cell(name) == name
}

test "a forged image's bands are those that its gate uses, or it's refused" {
  whole = samples.regional_ladder_image()
  flip = u8(each(1, 2, 0x80))
  var listed = 0, refused = 0
  sound = images.open(whole)
  for at in sound.extent(:band_index).start..sound.extent(:junction_stations).start {
    forged = samples.forged(whole, at, whole[at] ^ flip)
    image = images.open(forged)
    all = read_bands(image) catch _ {
      refused += 1
      continue
    }

    listed += 1
    for pair, own in all {
      for distance in 0..image.header.band_span() {
        charged: Yen? = gate.fare_at_distance(image, pair, distance, _ => {}) catch _ { none }
        expect charged == own.last_where(band => band.start <= distance)?.fare
      }
    }
  }

  expect listed > 0 and refused > 0
}
