// Prices all the trips from one station at once, as the gate would one by one.
//
// The gate's own functions decode the labels, the junction table and the bands, once. A row is then
// the bands' fares, with the special fares from the origin's tiles written over them.
import masks
import ./exceptions { Workspace }
import ./gate
import ./image { Damaged, Image }
import ./labels { Railway, no_route }
import ./layout { block_size, tile_side }
import ./packed { PackedTable }
import ./predictor { Predictor, Step, no_fare }
import ./rank
import ./vectors

pub type Prices {
  image: read Image,
  railway: Frozen<Railway>,
  stations_by_slot: List<u16>,
  predictor: Predictor,
}

// Returns none if the image isn't laid out as a build does it, so that only the gate can price it.
pub fn Prices.new(image: Image) -> Prices? {
  railway = Frozen.of(read_railway(image) catch _ { return none })
  Prices {
    image,
    railway,
    stations_by_slot: try labels.stations_by_slot(railway.labels),
    predictor: Predictor.new(railway, try read_steps(image)),
  }
}

// Returns true only if the gate charges these fares from the station. None is above `max_yen`.
pub fn Prices.match_row(edit self, from: Size, supplied: [u32]) -> Bool {
  if from >= @railway.labels.size or supplied.size != @railway.labels.size { return false }
  edit fares = @predictor.predict(from)[..supplied.size]
  _ = add_specials(@image, @railway.labels[from].slot, @stations_by_slot, edit fares) catch _ {
    return false
  }

  vectors.are_equal(fares, supplied)
}

// Returns true only if the gate charges all of the table's fares. It does if the image has the same
// distances and bands, and in each row the same special fares, so no other trip has to be priced.
pub fn Prices.match_table(self, table: PackedTable) -> Bool {
  is_same_railway = @railway.labels == table.railway.labels
    and @railway.junction_distances == table.railway.junction_distances
  if not is_same_railway or @predictor.steps != table.tariff.steps() { return false }

  var specials = List.filled(table.names.size, no_fare), expected = Workspace.new(table.names.size)
  for from in @stations_by_slot {
    slot = @railway.labels[from].slot
    count = add_specials(@image, slot, @stations_by_slot, edit specials) catch _ { return false }
    expected.unpack(table.specials[from])
    if count != expected.fares().size or not take_out(expected, edit specials) { return false }
  }

  true
}

// Puts `no_fare` in place of each expected fare, and returns true if they were all there.
fn take_out(expected: Workspace, edit specials: [u32]) -> Bool {
  fares = expected.fares()
  for at, to in expected.destinations() {
    if replace(edit specials[to], no_fare) != fares[at] { return false }
  }

  true
}

// Writes the special fares from the slot's station over `fares`, and returns how many there are.
simd fn add_specials(image: Image, slot: u16, stations_by_slot: [u16], edit fares: [u32]) -> Int
    fails Damaged {
  var count = 0
  tiles_across = stations_by_slot.size.ceil_div(tile_side)
  first_tile = Int(slot) / tile_side * tiles_across
  first_trip = Int(slot) % tile_side * tile_side
  for base in first_tile / 64 * 64..first_tile + tiles_across by 64 {
    entry = image.read(:tile_index, rank.entry_offset(base)) else fail :inconsistent
    var tiles =
      entry.load_le64(0) & bits_between(first_tile - base, first_tile + tiles_across - base)
    while tiles != 0 {
      tile = base + masks.first_set_bit(tiles)
      tiles = masks.clear_first_set_bit(tiles)
      block = image.read(:blocks, rank.in_entry(entry, tile).members_below * block_size)
        else fail :inconsistent

      var trips = (block.load_le64(0) >> first_trip) % (1 << tile_side)
      var position = rank.in_mask(block.load_le64(0), first_trip).members_below
      while trips != 0 {
        to_slot = (tile - first_tile) * tile_side + masks.first_set_bit(trips)
        to = stations_by_slot.get(to_slot) else fail :inconsistent
        fares[to] = gate.fare_in_block(image, block.load_le64(8), position, _ => {})
        trips = masks.clear_first_set_bit(trips)
        position += 1
        count += 1
      }
    }
  }

  count
}

// Returns a mask of the bits from `start` up to `end`, which may reach outside it.
inline fn bits_between(start: Int, end: Int) -> u64 {
  require start < 64, end > 0

  (~u64(0) <<% max(start, 0)) & (~u64(0) >> (64 - min(end, 64)))
}

fn read_railway(image: Image) -> Railway fails Damaged {
  labels = List.filled_by(image.header.station_count, at => gate.read_label(image, at, _ => {}))
  count =
    Int(labels.map(label => max(label.first.junction, label.second.junction)).max() else 0) + 1

  // This comes before the table is allocated, since a forged label can name any junction.
  _ = gate.junction_distance(image, u16(count - 1), u16(max(count - 2, 0)), _ => {})

  var distances = List.filled(count, List.filled(count, u32(0)))
  for high in 1..count {
    for low in 0..high {
      distance = gate.junction_distance(image, u16(high), u16(low), _ => {}) else no_route
      distances[high][low] = distance
      distances[low][high] = distance
    }
  }

  Railway.of(labels, [], distances)
}

// A fare can only change where an entry of the index begins, or at one of its members.
fn read_steps(image: Image) -> List<Step>? {
  end = image.extent(:band_index).size.ceil_div(rank.entry_size) * 64
  if end > no_route { return none }

  var steps = List<Step>()
  for base in 0..end by 64 {
    var starts = (try image.read(:band_index, rank.entry_offset(base))).load_le64(0) | 1
    while starts != 0 {
      start = base + masks.first_set_bit(starts)
      starts = masks.clear_first_set_bit(starts)
      fare: u32 = gate.fare_at_distance(image, start, _ => {}) catch _ { no_fare }
      if steps.last()?.fare != fare { steps.push(Step { start: u32(start), fare }) }
    }
  }

  steps + [Step { start: u32(end), fare: no_fare }]
}
