// Small railways for the tests of several modules, and a plain way to measure them.
import crc
import ./exact
import ./fares
import ./input { InputError }
import ./invent { Invention }
import ./labels { Railway }
import ./packed { PackedTable, Packer }
import ./regions { Regions }
import ./tracks { Track }
import ./units { Region, Yen, km_text }

// A table that's kept in the plain way.
pub data FareTable {
  names: List<Text>,
  rows: List<List<Yen>>,  // Indexed by the origin's number, and then by the destination's.
}

pub fn parse(text: [u8]) -> FareTable {
  var reader = fares.Reader.new(), rows = List<List<Yen>>()
  for line in text.lines() {
    match reader.add_line(line) {
      :ignored => {}
      :header => rows = List.filled(reader.names.size, List<Yen>())
      :row(origin) => rows[origin] = reader.fares.map(fare => Yen(fare))
    }
  }

  FareTable { names: reader.finish().names, rows }
}

// Returns the line and the message of the mistake that a reader finds, or else "accepted".
pub fn verdict<T>(read: fn() -> T fails InputError) -> Text {
  _ = read() catch e { return "{e.line else 0}: {e.message}" }
  "accepted"
}

pub fn map_text(map: [Track], names: [Text]) -> Text {
  rows = map.map(track => "{names[track.from]},{names[track.to]},{km_text(track.length)}\n")
  "from,to,km\n{rows.join("")}"
}

pub fn packed(table: FareTable, map: [Track], regions: Regions? = none) -> PackedTable {
  var packer = Packer.new(Railway.new(table.names.size, map, regions))
  for origin, row in table.rows { packer.add_row(origin, row.map(fare => u32(fare))) }
  packer.finish(table.names)
}

pub fn image_of(table: FareTable, map: [Track], regions: Regions? = none) -> List<u8> {
  exact.build(packed(table, map, regions))
}

// Mends the checksum of an image that has been changed, as a forger would.
pub fn resealed(take bytes: List<u8>) -> List<u8> {
  bytes.store_le32(bytes.size - 4, crc.crc32(0, bytes[..bytes.size - 4]))
  bytes
}

// Returns an image with one byte replaced, and a right checksum.
pub fn forged(take bytes: List<u8>, at: Int, byte: u8) -> List<u8> {
  bytes[at] = byte
  resealed(bytes)
}

pub fn invented(count: Size, seed: Int) -> (FareTable, List<Track>) {
  railway = Invention.new(count, seed)
  var text = List<u8>()
  railway.write_fares_csv(line => text.extend(line))
  table = parse(text)
  (table, tracks.parse(railway.map_csv(), table.names))
}

pub const station_count = 12

pub type Station = Int where 0 <= it < station_count
pub type Length = Int where 0 <= it <= 200

// With so few stations, a list of these makes rings, spurs, double tracks and islands.
pub data Link { from: Station, to: Station, length: Length }

pub fn tracks_of(links: [Link]) -> List<Track> {
  links
    .filter(link => link.from != link.to)
    .map(link => Track { from: link.from, to: link.to, length: u32(link.length) })
}

// The Floyd-Warshall algorithm, which knows nothing of lines or junctions.
pub fn plain_distances(count: Size, tracks: [Track]) -> List<List<Int?>> {
  var best = List.filled(count, List<Int?>.filled(count, none))
  for station in 0..count { best[station][station] = 0 }
  for track in tracks {
    length = min(Int(track.length), best[track.from][track.to] else Int(track.length))
    best[track.from][track.to] = length
    best[track.to][track.from] = length
  }

  for via in 0..count {
    for from in 0..count {
      for to in 0..count {
        if best[from][via] is some(a) and best[via][to] is some(b) {
          best[from][to] = min(a + b, best[from][to] else (a + b))
        }
      }
    }
  }

  best
}

pub data Special { from: Station, to: Station, fare: Yen }

// Returns a table that charges by distance, except for the special fares.
pub fn table_of(tracks: [Track], specials: [Special]) -> FareTable {
  var rows = plain_distances(station_count, tracks).map(row => {
    row.map(distance => Yen(distance.map(tenths => 140 + tenths / 50 * 30) else 2000))
  })

  for special in specials { rows[special.from][special.to] = special.fare }
  FareTable { names: List.filled_by(station_count, number => "S{number}"), rows }
}

// Gives stations that have the same choice one region.
pub fn regions_of(choices: [Region]) -> Regions {
  used = Set.of(choices).keys()
  Regions {
    names: used.map(choice => "R{choice}"),
    by_station: choices.map(choice => Region(used.find(choice) else panic("it's used"))),
  }
}

pub type FewRegions = Region where it < 4

// Adds a charge to each fare, which differs for each pair of regions.
pub fn with_crossing_charges(take table: FareTable, regions: Regions) -> FareTable {
  for from, origin in regions.by_station {
    for to, destination in regions.by_station {
      charge = 160 * u32(origin) + 10 * u32(destination)
      table.rows[from][to] = (table.rows[from][to] + charge) % (units.max_yen + 1)
    }
  }

  table
}

// Two lines run between S0 and S3, and two more between S6 and S9. Those pairs are joined at both
// ends, so a trip such as S1 to S7 has four ways through the junctions.
pub fn ladder() -> List<Track> {
  tracks_of(
    [(0, 1), (1, 2), (2, 3), (0, 4), (4, 3), (6, 7), (7, 8), (8, 9), (6, 10), (10, 9), (0, 5)].map(
      ((from, to)) => Link { from, to, length: 20 + from }
    ) + [(5, 6), (3, 9), (9, 11)].map(((from, to)) => Link { from, to, length: 45 })
  )
}

// They share a block and differ, so a lookup of either has to read its code.
const ladder_specials: List<Special> = [
  Special { from: 1, to: 8, fare: 300 },
  Special { from: 2, to: 8, fare: 1200 },
]

pub fn ladder_table(specials: [Special] = ladder_specials) -> FareTable {
  table_of(ladder(), specials)
}

pub fn ladder_image(specials: [Special] = ladder_specials) -> List<u8> {
  image_of(ladder_table(specials), ladder())
}

// The same, with three regions that aren't connected.
pub fn regional_ladder() -> (FareTable, Regions) {
  regions = regions_of([0, 0, 1, 1, 0, 2, 2, 1, 0, 2, 2, 1])
  (with_crossing_charges(ladder_table(), regions), regions)
}

pub fn regional_ladder_image() -> List<u8> {
  (table, regions) = regional_ladder()
  image_of(table, ladder(), regions)
}
