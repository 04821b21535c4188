// The fares in one row that differ from a prediction.
import masks
import cpu/filters

const group_size = 64

// It takes little room: a bit for each station in a group that has any, and usually 16 bits a fare.
pub type Exceptions {
  groups: List<Group> = [],
  low_bits: List<u16> = [],
  high_bits: List<u8> = [],  // Empty if they would all be 0.
}

data Group { first: u16, members: u64 }

pub fn Exceptions.none_at_all() -> Exceptions { Exceptions {} }

pub fn Exceptions.size(self) -> Size { @low_bits.size }

// Returns each exception's destination and fare. It's for claims and tests.
pub fn Exceptions.plain_list(self) -> List<(Int, u32)> {
  var list = List<(Int, u32)>()
  for group in @groups {
    for bit in 0..group_size {
      if (group.members >> bit) & 1 == 0 { continue }
      high = if @high_bits.is_empty() { 0 } else { u32(@high_bits[list.size]) << 16 }
      list.push((Int(group.first) + bit, high | @low_bits[list.size]))
    }
  }

  list
}

// Room to find or unpack one row's exceptions in.
pub type Workspace {
  groups: List<Group>,
  destinations: List<u32>,
  fares: List<u32>,
  count: Size = 0,
}

pub fn Workspace.new(station_count: Size) -> Workspace {
  Workspace {
    groups: [],
    destinations: List.filled(station_count + group_size, 0),
    fares: List.filled(station_count + group_size, 0),
  }
}

// These two are of the row that was last found or unpacked, in the order of the destinations.
pub fn Workspace.destinations(self) -> [u32] { @destinations[..@count] }

pub fn Workspace.fares(self) -> [u32] { @fares[..@count] }

// No supplied fare may have more than 24 bits. `predicted` may be longer than the row.
pub fn Workspace.find(edit self, supplied: [u32], predicted: [u32]) -> Exceptions {
  @groups.clear()
  @count = 0
  whole = supplied.size / group_size * group_size
  @add_differences(0, supplied[..whole], predicted[..whole])

  var last_supplied = [u32(0); group_size], last_predicted = [u32(0); group_size]
  last_supplied[..supplied.size - whole].copy_from(supplied[whole..])
  last_predicted[..supplied.size - whole].copy_from(predicted[whole..supplied.size])
  @add_differences(whole, last_supplied, last_predicted)
  pack(@groups, @fares())
}

simd fn Workspace.add_differences(edit self, first: Size, supplied: [u32], predicted: [u32]) {
  require supplied.size == predicted.size, supplied.size % group_size == 0

  for at in 0..supplied.size by group_size {
    members = masks.bitmask_x64(k => supplied[at + k] != predicted[at + k])
    if members == 0 { continue }

    @groups.push(Group { first: u16(first + at), members })
    for part in 0..group_size by 16 {
      var fares = [u32(0); 16]
      for k in 0..16 { fares[k] = supplied[at + part + k] }
      add_destinations(u32(first + at + part), members >> part, edit @destinations, @count)
      @count = filters.append_selected_u32(fares, (members >> part) & 0xffff, edit @fares, @count)
    }
  }
}

simd fn pack(groups: [Group], fares: [u32]) -> Exceptions {
  var all_bits = u32(0)
  for fare in fares { all_bits |= fare }
  Exceptions {
    groups: copy groups,
    low_bits: fares.map(fare => u16.wrap(fare)),
    high_bits: if all_bits >> 16 == 0 { [] } else { fares.map(fare => u8(fare >> 16)) },
  }
}

pub simd fn Workspace.unpack(edit self, row: Exceptions) {
  var count: Size = 0
  for group in row.groups {
    for part in 0..group_size by 16 {
      add_destinations(
        u32(group.first) + u32(part),
        group.members >> part,
        edit @destinations,
        count,
      )
      count += u16.wrap(group.members >> part).count_ones()
    }
  }

  @count = count
  edit fares = @fares[..row.low_bits.size]
  for at, low in row.low_bits { fares[at] = low }
  for at, high in row.high_bits { fares[at] |= u32(high) << 16 }
}

// Writes the stations that the mask's first 16 bits stand for.
inline fn add_destinations(first: u32, members: u64, edit destinations: [u32], end: Size) {
  var stations = [u32(0); 16]
  for k in 0..16 { stations[k] = first +% u32(k) }
  _ = filters.append_selected_u32(stations, members & 0xffff, edit destinations, end)
}

// Turns the prediction that the row was found with back into the supplied fares.
pub fn Workspace.restore(edit self, row: Exceptions, edit predicted: [u32]) {
  @unpack(row)
  fares = @fares()
  for at, to in @destinations() { predicted[to] = fares[at] }
}
