import ./image as images
import ./samples { Link, Special, ladder_image, station_count }
import ./units { Region }

// The first two are the same trip in its two directions.
const both_ways: List<Special> = [
  Special { from: 1, to: 2, fare: 90 },
  Special { from: 2, to: 1, fare: 555 },
  Special { from: 1, to: 8, fare: 300 },
]

// Returns the section and offset of each read.
fn reads_of(image: Image, from: Size, to: Size) -> List<(Section, Int)> {
  var reads = List<(Section, Int)>()
  _ = look_up(image, from, to, event => {
    if event is :read(section, offset) { reads.push((section, offset)) }
  })

  reads
}

test "every fare is the table's" (links: List<Link>, specials: List<Special>, is_ladder: Bool) {
  map = samples.tracks_of(links) + if is_ladder { samples.ladder() } else { [] }
  table = samples.table_of(map, specials)
  bytes = samples.image_of(table, map)
  image = images.open(bytes)
  for from, row in table.rows {
    for to, expected in row {
      expect fare(image, from, to) == expected
      expect reads_of(image, from, to).size <= 10
    }
  }
}

test "so it is with any regions" (
  links: List<Link>,
  specials: List<Special>,
  choices: [Region; station_count],
  is_ladder: Bool,
) {
  map = samples.tracks_of(links) + if is_ladder { samples.ladder() } else { [] }
  regions = samples.regions_of(choices)
  table = samples.with_crossing_charges(samples.table_of(map, specials), regions)
  bytes = samples.image_of(table, map, regions)
  image = images.open(bytes)
  for from, row in table.rows {
    for to, expected in row {
      expect fare(image, from, to) == expected
      expect reads_of(image, from, to).size <= 10
    }
  }
}

test "a distance outside a pair's bands is never priced by those of the pair beside it" {
  // The second pair's only trip is of 7 km, and its part of the index ends at 12.8 km.
  map = samples.tracks_of([Link { from: 0, to: 1, length: 70 }])
  bytes = samples.image_of(samples.parse(",A,B\nA,1,2\nB,3,4"), map, samples.regions_of([0, 1]))
  image = images.open(bytes)
  expect fare_at_distance(image, 1, each(70, 127), _ => {}) == 2
  expect fare_at_distance(image, 1, each(0, 69, 128, 198), _ => {}) fails :inconsistent
}

test "a station in a region that the image doesn't have has no fare" {
  (whole, region) = each((ladder_image(both_ways), 1), (samples.regional_ladder_image(), 3))
  bytes = samples.forged(whole, images.header_size + 11, u8(region))
  expect fare(images.open(bytes), 0, 1) is none and fare(images.open(bytes), 1, 0) is none
}

test "a special fare is found without the bands, and applies in its own direction" {
  bytes = ladder_image(both_ways)
  image = images.open(bytes)
  expect fare(image, 1, 2) == 90 and fare(image, 2, 1) == 555 and fare(image, 2, 3) == 140
  expect reads_of(image, 1, 2).map(read => read.0)
    == [:labels, :labels, :tile_index, :blocks, :codes, :special_fares]
}

test "the longest lookup takes all ten reads" {
  bytes = ladder_image(both_ways)
  expect reads_of(images.open(bytes), 1, 7).size == max_reads
}

test "a fare depends only on the reads that are reported" {
  whole = each(ladder_image(both_ways), samples.regional_ladder_image())
  image = images.open(whole)
  (from, to) = (each(0..station_count), each(0..station_count))
  var erased = copy whole
  erased[image.extent(:labels).start..image.extent(:junction_stations).start].fill(0xff)
  for (section, offset) in reads_of(image, from, to) {
    at = image.extent(section).start + offset
    erased[at..at + 16].copy_from(whole[at..at + 16])
  }

  bytes = samples.resealed(erased)
  expect fare(images.open(bytes), from, to) == fare(image, from, to)
}

test "a station that the image doesn't have has no fare" {
  bytes = ladder_image(both_ways)
  expect fare(images.open(bytes), 0, station_count) is none
  expect fare(images.open(bytes), 65_535, 0) is none
}
