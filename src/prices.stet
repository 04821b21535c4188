// Prices all the trips from one station at once, as the gate would one by one.
//
// The gate's own functions decode the labels, the junction table and the bands, once. A row is then
// right if the fares that differ from the bands' are exactly the image's special fares.
import masks
import ./bands
import ./exceptions { Workspace }
import ./format
import ./gate
import ./image { Damaged, Image }
import ./labels { Railway }
import ./layout { Label }
import ./ones
import ./packed { PackedTable }
import ./predictor {
  Predictor, FareStep, is_staircase, no_fare, predicted_row, step_fare, trip_fare,
}
import ./rank { entry_span }
import ./stored_specials { StoredSpecials, is_stored }
import ./units { Pair, max_stations, max_yen, no_route }

part proofs/prices

// The gate charges each of these fares from the station.
pub spec fn charges(image: Image, from: Size, row: [u32]) -> Bool {
  row.size <= max_stations and every to, supplied in row { gate.fare(image, from, to) == supplied }
}

pub type Prices {
  predictor: Predictor,
  pub readonly specials: StoredSpecials,
  workspace: Workspace,
}
  claim @specials.railway == @predictor.railway
    and @workspace.station_count == @predictor.railway.labels.size
  claim is_railway_of(@specials.image, @predictor.railway)
    and are_all_steps_of(@specials.image, @predictor.steps)

// Returns none if the image isn't laid out as a build does it, so that only the gate can price it.
pub fn Prices.new(image: Image) -> Prices? {
  claim if result is some(prices) { prices.specials.image == image }
  claim never panics

  railway = Frozen.of(read_railway(image) catch _ { return none })
  Prices {
    predictor: Predictor.new(railway, try read_all_steps(image)),
    specials: try StoredSpecials.new(image, railway),
    workspace: Workspace.new(railway.labels.size),
  }
}

pub fn Prices.match_row(edit self, from: Size, supplied: [u32]) -> Bool {
  proved require every fare in supplied { fare <= max_yen }
  claim @specials.image == old @specials.image
  claim if result { charges(@specials.image, from, supplied) }
  claim never panics

  if from >= supplied.size or supplied.size != @workspace.station_count { return false }
  @workspace.find(from, supplied, edit @predictor)
  has_row(edit @specials, from, @workspace, proof_only(supplied), proof_only(@predictor.steps))
}

// The gate charges all of the table's fares if the image has the same distances and bands, and in
// each row the same special fares, so no other trip has to be priced.
pub fn match_table(image: Image, table: PackedTable) -> Bool {
  claim if result {
    every from, row in table.supplied { charges(image, from, row) }
  }

  is_same_railway = has_railway(image, table.railway) catch _ { false }
  steps = bands.steps_of(table.tariffs)
  if not is_same_railway or read_all_steps(image) != steps { return false }

  var specials = StoredSpecials.new(image, table.railway) else return false
  var workspace = Workspace.new(table.names.size)
  for from, row in table.specials {
    workspace.unpack(row)
    if not has_row(
      edit specials,
      from,
      workspace,
      proof_only(table.supplied[from]),
      proof_only(steps),
    ) {
      return false
    }
  }

  true
}

fn has_row(
  edit specials: StoredSpecials,
  from: Size,
  row: Workspace,
  supplied: ProofOnly<List<u32>>,
  steps: ProofOnly<List<List<FareStep>>>,
) -> Bool {
  require from < specials.railway.labels.size
  proved require is_railway_of(specials.image, specials.railway)
    and are_all_steps_of(specials.image, steps)
  proved require row.holds(supplied, predicted_row(specials.railway, steps, from))
  proved require every fare in supplied { fare <= max_yen }
  claim specials.image == old specials.image and specials.railway == old specials.railway
  claim if result { charges(specials.image, from, supplied) }

  predicted: ProofOnly<List<u32>> = proof_only(predicted_row(specials.railway, steps, from))
  if not specials.are(from, row, supplied, predicted) { return false }
  prove every to, fare in supplied { gate.fare(specials.image, from, to) == fare } by {
    trip_is_charged(specials.image, specials.railway, steps, from, to, fare)
  }

  true
}

fn has_railway(image: Image, railway: Railway) -> Bool fails Damaged {
  claim if succeeds and result { is_railway_of(image, railway) }

  if image.header.region_count() != railway.region_count { return false }
  if read_labels(image) != railway.labels { return false }
  for from, row in railway.junction_distances {
    for to, distance in row {
      if distance != (gate.junction_distance(image, u16(from), u16(to), _ => {}) else no_route) {
        return false
      }
    }
  }

  true
}

fn read_labels(image: Image) -> List<Label> fails Damaged {
  claim if succeeds {
    result.size == image.header.station_count and are_labels_of(image, result)
  }

  var labels = List<Label>()
  labels.reserve(image.header.station_count)
  for station in 0..image.header.station_count {
    labels.push(gate.read_label(image, station, _ => {}))
  }

  labels
}

fn read_railway(image: Image) -> Railway fails Damaged {
  claim if succeeds { is_railway_of(image, result) }
  claim never panics

  labels = read_labels(image)
  var count = 1
  for station, label in labels {
    invariant count > 0
      and every earlier in 0..station { labels[earlier].has_junctions_below(count) }

    count = max(count, Int(max(label.first.junction, label.second.junction)) + 1)
  }

  // These come before the table is allocated, since a forged label can name any junction.
  if count > labels.size { fail :inconsistent }
  _ = gate.junction_distance(image, u16(count - 1), u16(max(count - 2, 0)), _ => {})

  Railway.of(labels, [], read_junction_distances(image, count), image.header.region_count())
}

fn read_junction_distances(image: Image, count: Size) -> List<List<u32>> fails Damaged {
  require 1 <= count <= max_stations
  claim if succeeds {
    result.size == count and has_distances(image, result, count, 0)
  }

  var distances = List.filled(count, List.filled(count, u32(0)))
  for high in 1..count {
    for low in 0..high {
      invariant distances.size == count and has_distances(image, distances, high, low)

      distance = gate.junction_distance(image, u16(high), u16(low), _ => {}) else no_route
      prove format.between(image, low, high) == format.between(image, high, low)
      distances[high][low] = distance
      distances[low][high] = distance
    }
  }

  distances
}

fn read_all_steps(image: Image) -> List<List<FareStep>>? {
  claim if result is some(all) {
    are_all_steps_of(image, all) and every steps in all { is_staircase(steps) }
  }

  claim never panics

  var all = List<List<FareStep>>()
  for pair in 0..image.header.pair_count() { all.push(try read_steps(image, pair)) }
  all
}

// A fare can only change where an entry of the index begins, or at one of its members.
pub fn read_steps(image: Image, pair: Pair) -> List<FareStep>? {
  claim if result is some(steps) { is_staircase(steps) and are_steps_of(image, pair, steps) }
  claim never panics

  end = image.header.band_span()
  var steps = List<FareStep>(), start: Size = 0
  while start < end {
    invariant start <= end and has_steps_below(image, pair, steps, start)

    fare: u32 = gate.fare_at_distance(image, pair, start, _ => {}) catch _ { no_fare }
    next = next_change(image, pair, start) catch _ { return none }
    if steps.last()?.fare != fare { steps.push(FareStep { start: u32(start), fare }) }
    start = next
  }

  steps + [FareStep { start: u32(end), fare: no_fare }]
}

// Returns the next distance at which the fare may change.
fn next_change(image: Image, pair: Pair, start: Size) -> Size fails Damaged {
  require start < image.header.band_span()
  claim if succeeds {
    start < result <= start / 64 * 64 + 64 and every distance in start..result {
      format.band_fare(image, pair, distance) == format.band_fare(image, pair, start)
    }
  }

  entry =
    gate.fetch(image, :band_index, rank.entry_offset(image.header.band_key(pair, start)), _ => {})
  end = start / entry_span * entry_span + first_bit_above(entry.load_le64(0), start % entry_span)
  prove every distance in start..end {
    format.band_fare(image, pair, distance) == format.band_fare(image, pair, start)
  } by {
    same_band(image, pair, entry, start, distance)
  }

  end
}

// Returns 64 if there's none.
fn first_bit_above(mask: u64, bit: rank.Bit) -> Int {
  claim bit < result <= 64 and every between in bit + 1..result { not has_bit(mask, between) }

  above = mask & (~u64(1) <<% bit)
  masks.first_set_bit(above)
}
