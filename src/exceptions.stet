// The fares in one row that differ from a prediction.
import masks
import cpu/filters
import cpu/simd512
import ./predictor { Predictor }
import ./vectors { bytes_by, padded }

const group_size = 64

// This many fares are still in the processor's nearest cache when they're used.
pub const part_size = 1024

// It takes little room: a bit for each station in a group that has any, and usually 16 bits a fare.
pub type Exceptions {
  groups: List<Group> = [],
  low_bits: List<u16> = [],
  high_bits: List<u8> = [],  // Empty if they would all be 0.
}

data Group { first: u16, members: u64 }

pub fn Exceptions.none_at_all() -> Exceptions { Exceptions {} }

pub fn Exceptions.size(self) -> Size { @low_bits.size }

// Returns each exception's destination and fare. It's for claims and tests.
pub fn Exceptions.plain_list(self) -> List<(Int, u32)> {
  var list = List<(Int, u32)>()
  for group in @groups {
    for bit in 0..group_size {
      if (group.members >> bit) & 1 == 0 { continue }
      high = if @high_bits.is_empty() { 0 } else { u32(@high_bits[list.size]) << 16 }
      list.push((Int(group.first) + bit, high | @low_bits[list.size]))
    }
  }

  list
}

// Passes on each fare. This is quicker than unpacking the row.
pub inline fn Exceptions.each_fare(self, handle: fn(u32)) {
  if @high_bits.is_empty() {
    for low in @low_bits { handle(low) }
  } else {
    for at, high in @high_bits { handle((u32(high) << 16) | @low_bits[at]) }
  }
}

// One row's exceptions in plain lists, which the next row uses again.
pub type Workspace {
  groups: List<Group>,
  group_count: Size = 0,
  destinations: List<u16>,
  fares: List<u32>,
  count: Size = 0,
}

// Vectors are stored whole, so each list has room to spare.
pub fn Workspace.new(station_count: Size) -> Workspace {
  Workspace {
    groups: List.filled(station_count / group_size + 2, Group { first: 0, members: 0 }),
    destinations: List.filled(station_count + group_size, 0),
    fares: List.filled(station_count + group_size, 0),
  }
}

// These two are of the row that was last found or unpacked, in the order of the destinations.
pub fn Workspace.destinations(self) -> [u16] { @destinations[..@count] }

pub fn Workspace.fares(self) -> [u32] { @fares[..@count] }

// Finds the fares that differ from those that are predicted for the origin.
pub fn Workspace.find(edit self, origin: Size, supplied: [u32], edit predictor: Predictor) {
  (@group_count, @count) = (0, 0)
  predictor.start_row(origin)
  var predicted = [u32(0); part_size]
  for first in 0..supplied.size by part_size {
    part = supplied[first..].first_items(part_size)
    predictor.predict_part(origin, first, edit predicted[..padded(part.size)])
    @add_part(first, part, predicted)
  }
}

// A part starts at a multiple of `group_size`. `predicted` may be longer than it.
fn Workspace.add_part(edit self, first: Size, supplied: [u32], predicted: [u32]) {
  whole = supplied.size / group_size * group_size
  @add_groups(first, supplied[..whole], predicted[..whole])
  if whole == supplied.size { return }

  var last_supplied = [u32(0); group_size], last_predicted = [u32(0); group_size]
  last_supplied[..supplied.size - whole].copy_from(supplied[whole..])
  last_predicted[..supplied.size - whole].copy_from(predicted[whole..supplied.size])
  @add_groups(first + whole, last_supplied, last_predicted)
}

// There's no telling which groups have an exception, so they're picked out without a branch.
simd fn Workspace.add_groups(edit self, first: Size, supplied: [u32], predicted: [u32]) {
  require supplied.size == predicted.size, supplied.size % group_size == 0

  var group_count = @group_count, count = @count
  edit groups = @groups[..]
  for at in 0..supplied.size by group_size {
    var members = u64(0)
    for part in 0..group_size by 16 {
      differs = masks.bitmask_x16(k => supplied[at + part + k] != predicted[at + part + k])
      members |= u64(differs) << part
    }

    groups[group_count] = Group { first: u16(first + at), members }
    group_count += Int(members != 0)
  }

  for group in groups[@group_count..group_count] {
    all_fares = supplied[Int(group.first) - first..][..group_size]
    edit fares = @fares[count..count + group_size]
    var found = 0
    for part in 0..group_size by 16 {
      var some_fares = [u32(0); 16]
      for k in 0..16 { some_fares[k] = all_fares[part + k] }
      mask = u16.wrap(group.members >> part)
      found = filters.append_selected_u32(some_fares, mask, edit fares, found)
    }

    count = add_destinations(group, edit @destinations, count)
  }

  (@group_count, @count) = (group_count, count)
}

// Writes the group's members from `end` on, and returns where they end.
inline fn add_destinations(group: Group, edit destinations: [u16], end: Size) -> Size {
  members = simd512.compress_u8x64(bytes_by(k => u8(k)), group.members)
  edit stations = destinations[end..end + group_size]
  for k in 0..group_size { stations[k] = group.first | members[k] }
  end + group.members.count_ones()
}

// Packs the row that was found last. No fare may have more than 24 bits.
pub simd fn Workspace.pack(self) -> Exceptions {
  fares = @fares()
  var all_bits = u32(0)
  for fare in fares { all_bits |= fare }
  Exceptions {
    groups: copy @groups[..@group_count],
    low_bits: fares.map(fare => u16.wrap(fare)),
    high_bits: if all_bits >> 16 == 0 { [] } else { fares.map(fare => u8(fare >> 16)) },
  }
}

pub simd fn Workspace.unpack(edit self, row: Exceptions) {
  var count: Size = 0
  for group in row.groups { count = add_destinations(group, edit @destinations, count) }
  @count = count

  edit fares = @fares[..row.low_bits.size]
  for at, low in row.low_bits { fares[at] = low }
  for at, high in row.high_bits { fares[at] |= u32(high) << 16 }
}

// Turns the prediction that the row was found with back into the supplied fares.
pub fn Workspace.restore(edit self, row: Exceptions, edit predicted: [u32]) {
  @unpack(row)
  fares = @fares()
  for at, to in @destinations() { predicted[to] = fares[at] }
}
