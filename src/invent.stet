// Invents a railway of any size, with a tariff and special fares in the Japanese manner.
//
// Cities stand on a grid, joined by main lines, and branch lines run off to dead ends. Distances
// come from a search of the whole map and not from labels, so these tables can test the labels.
import graph
import random { Rng }
import ./tracks { Track }
import ./units { km_text, max_stations }

pub type StationCount = Int where 2 <= it <= max_stations

// A city has up to two main lines of its own, so this leaves room for all of their stops.
const stations_per_city = 20
const most_main_line_stops = 9

const airport_surcharge = 220
const uphill_surcharge = 150

// Airport lines charge extra in both directions, and mountain lines only on the way up.
type Kind = ordinary | airport | mountain

data Station {
  kind: Kind,
  rival_line: Size?,  // Trips along this main line are cheaper, because a rival runs beside it.
  promotion: Size? = none,  // A trip to this station is half price, though the return trip isn't.
}

pub type Invention { stations: List<Station> = [], tracks: List<Track> = [] }

pub fn Invention.new(count: StationCount, seed: Int) -> Invention {
  var rng = random.new(seed), railway = Invention {}
  cities = count.ceil_div(stations_per_city)
  railway.stations = List.filled(cities, Station { kind: :ordinary, rival_line: none })

  across = cities.isqrt()
  for city in 1..cities {
    var neighbors = List<Size>()
    if city % across > 0 { neighbors.push(city - 1) }
    if city >= across { neighbors.push(city - across) }
    if neighbors.size == 2 and rng.chance(0.4) { _ = neighbors.remove(rng.below(2)) }
    for neighbor in neighbors { railway.add_main_line(city, neighbor, edit rng) }
  }

  while railway.stations.size < count { railway.add_branch(count, edit rng) }
  for _ in 0..count / 10 {
    railway.stations[rng.below(count)].promotion = rng.below(count)
  }

  railway
}

pub fn Invention.map_csv(self) -> Text {
  var text = "from,to,km\n"
  for track in @tracks {
    text.add("{name(track.from)},{name(track.to)},{km_text(track.length)}\n")
  }

  text
}

// Passes the fare table to `add` a line at a time.
pub fn Invention.write_fares_csv<E>(self, add: fn([u8]) fails E) {
  network = graph.Network.undirected(@stations.size, @tracks.map(track => (track.from, track.to)))
    else panic("tracks join stations")
  lengths = @tracks.map(track => u32(track.length))

  add("from,{List.filled_by(@stations.size, number => name(number)).join(",")}\n")
  for from in 0..@stations.size {
    paths = network.shortest_paths([from], lengths)
    var line = name(from)
    for to in 0..@stations.size {
      line.add(",{@fare(from, to, paths.cost(to) else panic("the railway is connected"))}")
    }

    line.push('\n')
    add(line)
  }
}

fn Invention.add_main_line(edit self, from: Size, to: Size, edit rng: Rng) {
  rival_line: Size? = if rng.chance(0.1) { @stations.size } else { none }
  stops = 5 + rng.below(most_main_line_stops - 4)
  last = @add_stops(from, stops, Station { kind: :ordinary, rival_line }, edit rng)
  @add_track(last, to, edit rng)
}

fn Invention.add_branch(edit self, station_limit: Int, edit rng: Rng) {
  kind: Kind = match rng.below(50) {
    0 => :airport
    1 => :mountain
    else => :ordinary
  }

  stops = min(3 + rng.below(12), station_limit - @stations.size)
  _ = @add_stops(rng.below(@stations.size), stops, Station { kind, rival_line: none }, edit rng)
}

// Adds a run of new stations that starts from an old one, and returns the last of them.
fn Invention.add_stops(edit self, from: Size, count: Int, each: Station, edit rng: Rng) -> Size {
  var last = from
  for _ in 0..count {
    @add_track(last, @stations.size, edit rng)
    last = @stations.size
    @stations.push(each)
  }

  last
}

fn Invention.add_track(edit self, from: Size, to: Size, edit rng: Rng) {
  @tracks.push(Track { from, to, length: u32(8 + rng.below(60)) })
}

fn Invention.fare(self, from: Size, to: Size, distance: Int) -> Int {
  var fare = tariff(distance.ceil_div(10))
  if from == to { return fare }

  (origin, destination) = (@stations[from], @stations[to])
  if origin.promotion == to { return (fare / 2).round_up(10) }
  if origin.rival_line is not none and origin.rival_line == destination.rival_line {
    fare = (fare * 4 / 5).round_up(10)
  }

  if (origin.kind is :airport) != (destination.kind is :airport) { fare += airport_surcharge }
  if destination.kind is :mountain and origin.kind is not :mountain { fare += uphill_surcharge }
  fare
}

// Bands widen with distance, and each is priced at its middle by a rate that tapers.
fn tariff(km: Int) -> Int {
  if km <= 3 { return 150 }
  if km <= 10 { return 190 }
  width = if km <= 50 { 5 } else if km <= 100 { 10 } else if km <= 600 { 20 } else { 40 }
  middle = km.round_up(width) - width / 2
  (18 * min(middle, 300) + 14 * (middle - 300).clamp(0, 300) + 8 * max(middle - 600, 0)).round_up(
    10
  )
}

const districts: List<Text> = ["", "Kita-", "Minami-", "Higashi-", "Nishi-", "Shin-", "Kami-"]

const heads: List<Text> = [
  "Aka", "Ao", "Fuji", "Hana", "Haru", "Hoshi", "Ishi", "Iwa", "Kame", "Kiri", "Kuro", "Matsu",
  "Mizu", "Momo", "Naga", "Sakura", "Shira", "Sugi", "Taka", "Take", "Tsuki", "Ume", "Yuki",
]

const tails: List<Text> = [
  "bashi", "dai", "dani", "gawa", "hama", "hara", "ike", "kubo", "machi", "mine", "mori", "mura",
  "no", "oka", "saki", "sato", "sawa", "shima", "ura", "yama",
]

// The lists of heads and tails have no common factor in their sizes, so each pair comes up once
// before any repeats.
fn name(station: Size) -> Text {
  round = station / (heads.size * tails.size)
  base =
    "{districts[round % districts.size]}{heads[station % heads.size]}" + tails[station % tails.size]
  if round < districts.size { base } else { "{base}-{round / districts.size + 1}" }
}
