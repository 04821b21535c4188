// Prices all the trips from one station at once, as the gate would one by one.
//
// The gate's own functions decode the labels, the junction table and the bands, once. A row is then
// right if the fares that differ from the bands' are exactly the image's special fares.
import masks
import ./exceptions { Workspace }
import ./gate
import ./image { Damaged, Image }
import ./labels { Railway }
import ./layout { Label }
import ./packed { PackedTable }
import ./predictor { Predictor, Step, no_fare }
import ./rank
import ./stored_specials { StoredSpecials }
import ./units { no_route }

pub type Prices {
  railway: Frozen<Railway>,
  predictor: Predictor,
  specials: StoredSpecials,
  workspace: Workspace,
}

// Returns none if the image isn't laid out as a build does it, so that only the gate can price it.
pub fn Prices.new(image: Image) -> Prices? {
  railway = Frozen.of(read_railway(image) catch _ { return none })
  Prices {
    railway,
    predictor: Predictor.new(railway, try read_steps(image)),
    specials: try StoredSpecials.new(image, railway.labels),
    workspace: Workspace.new(railway.labels.size),
  }
}

// Returns true only if the gate charges these fares from the station. None is above `max_yen`.
pub fn Prices.match_row(edit self, from: Size, supplied: [u32]) -> Bool {
  if from >= @railway.labels.size or supplied.size != @railway.labels.size { return false }
  @workspace.find(from, supplied, edit @predictor)
  @specials.are(@railway.labels[from].slot, @workspace)
}

// Returns true only if the gate charges all of the table's fares. It does if the image has the same
// distances and bands, and in each row the same special fares, so no other trip has to be priced.
pub fn match_table(image: Image, table: PackedTable) -> Bool {
  is_same_railway = has_railway(image, table.railway) catch _ { false }
  if not is_same_railway or read_steps(image) != table.tariff.steps() { return false }

  var specials = StoredSpecials.new(image, table.railway.labels) else return false
  var workspace = Workspace.new(table.names.size)
  for from, row in table.specials {
    workspace.unpack(row)
    if not specials.are(table.railway.labels[from].slot, workspace) { return false }
  }

  true
}

fn has_railway(image: Image, railway: Railway) -> Bool fails Damaged {
  if read_labels(image) != railway.labels { return false }
  for from, row in railway.junction_distances {
    for to, distance in row {
      if distance != (gate.junction_distance(image, u16(from), u16(to), _ => {}) else no_route) {
        return false
      }
    }
  }

  true
}

fn read_labels(image: Image) -> List<Label> fails Damaged {
  List.filled_by(image.header.station_count, station => gate.read_label(image, station, _ => {}))
}

fn read_railway(image: Image) -> Railway fails Damaged {
  labels = read_labels(image)
  count =
    Int(labels.map(label => max(label.first.junction, label.second.junction)).max() else 0) + 1

  // This comes before the table is allocated, since a forged label can name any junction.
  _ = gate.junction_distance(image, u16(count - 1), u16(max(count - 2, 0)), _ => {})

  var distances = List.filled(count, List.filled(count, u32(0)))
  for high in 1..count {
    for low in 0..high {
      distance = gate.junction_distance(image, u16(high), u16(low), _ => {}) else no_route
      distances[high][low] = distance
      distances[low][high] = distance
    }
  }

  Railway.of(labels, [], distances)
}

// A fare can only change where an entry of the index begins, or at one of its members.
fn read_steps(image: Image) -> List<Step>? {
  end = image.extent(:band_index).size.ceil_div(rank.entry_size) * 64
  if end > no_route { return none }

  var steps = List<Step>()
  for base in 0..end by 64 {
    var starts = (try image.read(:band_index, rank.entry_offset(base))).load_le64(0) | 1
    while starts != 0 {
      start = base + masks.first_set_bit(starts)
      starts = masks.clear_first_set_bit(starts)
      fare: u32 = gate.fare_at_distance(image, start, _ => {}) catch _ { no_fare }
      if steps.last()?.fare != fare { steps.push(Step { start: u32(start), fare }) }
    }
  }

  steps + [Step { start: u32(end), fare: no_fare }]
}
