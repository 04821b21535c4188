// The fares in one row that differ from a prediction.
//
// Those are its exceptions, whatever made the prediction, which during a build may be only a guess
// at the bands. A special fare is an exception to the final bands, and an image stores just those.
import masks
import ./ones
import ./predictor { Predictor, predicted_row }
import ./units { max_stations }
import ./vectors { padded }

part proofs/exceptions

const group_size = 64

// This many fares are still in the processor's nearest cache when they're used.
pub const part_size = 1024

// It takes little room: a bit for each station in a group that has any, and usually 16 bits a fare.
pub type Exceptions {
  groups: List<Group> = [],
  low_bits: List<u16> = [],
  high_bits: List<u8> = [],  // Empty if they would all be 0.
}
  claim @low_bits.size == members_of(@groups).size
  claim @high_bits.is_empty() or @high_bits.size == @low_bits.size

type GroupStart = u16 where it <= max_stations + 1 - group_size

data Group { first: GroupStart, members: u64 }

spec fn Group.stations(self) -> [Int] {
  opaque

  claim result.size == ones.count(@members, group_size)
  claim every at, station in result { station == @first + ones.list(@members, group_size)[at] }

  ones.list(@members, group_size).map(bit => @first + bit)
}

spec fn members_of(groups: [Group]) -> [Int] {
  decreases groups.size

  last = groups.last() else return []
  members_of(groups[..groups.size - 1]) + last.stations()
}

pub spec fn Exceptions.destinations(self) -> [Int] { members_of(@groups) }

pub spec fn Exceptions.fare(self, at: Int) -> Int {
  require 0 <= at < @destinations().size

  @low_bits[at] + if @high_bits.is_empty() { 0 } else { 0x1_0000 * Int(@high_bits[at]) }
}

// These are exactly the supplied fares that differ from the predicted ones.
pub spec fn Exceptions.are_between(self, supplied: [u32], predicted: [u32]) -> Bool {
  supplied.size == predicted.size
    and @destinations() == differences(0, supplied, predicted, supplied.size)
    and every at, to in @destinations() { @fare(at) == supplied[to] }
}

// The stations whose fares differ, among the first few of some that start with station `first`.
pub spec fn differences(first: Int, supplied: [u32], predicted: [u32], count: Int) -> [Int] {
  require 0 <= count <= supplied.size, count <= predicted.size
  decreases count
  claim result.size <= count
  claim every to in result {
    first <= to < first + count and supplied[to - first] != predicted[to - first]
  }

  claim every at in 0..count { supplied[at] == predicted[at] or result.has(first + at) }

  if count == 0 { return [] }
  differences(first, supplied, predicted, count - 1)
    + if supplied[count - 1] != predicted[count - 1] { [first + count - 1] } else { [] }
}

pub fn Exceptions.none_at_all() -> Exceptions { Exceptions {} }

pub fn Exceptions.size(self) -> Size { @low_bits.size }

// Passes on each fare. This is quicker than unpacking the row.
pub inline fn Exceptions.each_fare(self, handle: fn(u32)) {
  if @high_bits.is_empty() {
    for low in @low_bits { handle(low) }
  } else {
    for at, high in @high_bits { handle((u32(high) << 16) | @low_bits[at]) }
  }
}

// One row's exceptions in plain lists, which the next row uses again.
pub type Workspace {
  pub readonly station_count: Size,
  groups: List<Group>,
  group_count: Size = 0,
  destinations: List<u16>,
  fares: List<u32>,
  count: Size = 0,
}
  // Vectors are stored whole, so each list has room to spare.
  claim @station_count <= max_stations and @groups.size == @station_count / group_size + 2
  claim @destinations.size == @station_count + group_size and @fares.size == @destinations.size
  claim @group_count <= @groups.size and @count <= @fares.size

pub fn Workspace.new(station_count: Size) -> Workspace {
  require station_count <= max_stations
  claim result.station_count == station_count

  Workspace {
    station_count,
    groups: List.filled(station_count / group_size + 2, Group { first: 0, members: 0 }),
    destinations: List.filled(station_count + group_size, 0),
    fares: List.filled(station_count + group_size, 0),
  }
}

// These two are of the row that was last found or unpacked, in the order of the destinations.
pub fn Workspace.destinations(self) -> [u16] { @destinations[..@count] }

pub fn Workspace.fares(self) -> [u32] { @fares[..@count] }

// It has exactly the supplied fares that differ from the predicted ones.
pub spec fn Workspace.holds(self, supplied: [u32], predicted: [u32]) -> Bool {
  supplied.size == predicted.size
    and lists(@destinations(), differences(0, supplied, predicted, supplied.size))
    and every at, to in @destinations() { @fares()[at] == supplied[to] }
}

// Its groups stand for its destinations, which isn't so once it has unpacked a row.
pub spec fn Workspace.can_pack(self) -> Bool { lists(@destinations(), @members()) }

spec fn Workspace.members(self) -> [Int] { members_of(@groups[..@group_count]) }

pub spec fn lists(destinations: [u16], stations: [Int]) -> Bool {
  destinations.size == stations.size and every at, to in destinations { to == stations[at] }
}

// Finds the fares that differ from those that are predicted for the origin.
pub fn Workspace.find(edit self, origin: Size, supplied: [u32], edit predictor: Predictor) {
  require origin < supplied.size, supplied.size == @station_count
  require supplied.size == predictor.railway.labels.size
  claim predictor.is_like(old predictor) and predictor.origin == origin
  claim @station_count == old @station_count
  claim @holds(supplied, predicted_row(predictor.railway, predictor.steps, origin)) and @can_pack()
  claim never panics

  (@group_count, @count) = (0, 0)
  predictor.start_row(origin)
  spec row = predicted_row(predictor.railway, predictor.steps, origin)
  var predicted = [u32(0); part_size], first: Size = 0
  while first < supplied.size {
    invariant first == supplied.size
      or (first % part_size == 0 and @group_count <= first / group_size)

    // It has just the differences in the parts that are done.
    invariant @can_pack() and @members() == differences(0, supplied, row, first)

    part = supplied[first..min(first + part_size, supplied.size)]
    predictor.predict_part(origin, first, edit predicted[..padded(part.size)])
    @add_part(first, part, predicted)
    proof differences_join(0, supplied, row, first, part, predicted, part.size)
    first += part.size
  }
}

// A part starts at a multiple of `group_size`. `predicted` may be longer than it.
fn Workspace.add_part(edit self, first: Size, supplied: [u32], predicted: [u32]) {
  require first % group_size == 0,
    first + supplied.size <= @station_count,
    supplied.size <= predicted.size
  proved require @can_pack() and @count <= first and @group_count <= first / group_size
  claim @extends(old self, first, supplied)
  claim @members() == (old self).members() + differences(first, supplied, predicted, supplied.size)

  whole = supplied.size / group_size * group_size
  @add_groups(first, supplied[..whole], predicted[..whole])
  if whole == supplied.size { return }

  rest = supplied.size - whole
  last_supplied = whole_group(supplied[whole..])
  last_predicted = whole_group(predicted[whole..supplied.size])
  @add_groups(first + whole, last_supplied, last_predicted)
  proof no_more_differences(first + whole, last_supplied, last_predicted, rest, group_size)
  proof differences_join(first, supplied, predicted, whole, last_supplied, last_predicted, rest)
}

inline fn whole_group(fares: [u32]) -> [u32; group_size] {
  require fares.size <= group_size
  claim every at in 0..group_size { result[at] == (fares.get(at) else 0) }

  var group = [u32(0); group_size]
  group[..fares.size].copy_from(fares)
  group
}

// It has what it had, and then some of the fares that start with station `first`.
spec fn Workspace.extends(self, earlier: Workspace, first: Int, supplied: [u32]) -> Bool {
  @can_pack()
    and @station_count == earlier.station_count
    and earlier.count <= @count
    and @group_count <= earlier.group_count + (supplied.size + group_size - 1) / group_size
    and (every at in 0..earlier.count {
      @destinations[at] == earlier.destinations[at] and @fares[at] == earlier.fares[at]
    })
    and every at in earlier.count..@count { supplied.get(@destinations[at] - first) == @fares[at] }
}

simd fn Workspace.add_groups(edit self, first: Size, supplied: [u32], predicted: [u32]) {
  require supplied.size == predicted.size, supplied.size % group_size == 0
  require first + supplied.size < @station_count + group_size, first % group_size == 0
  proved require @can_pack() and @count <= first and @group_count <= first / group_size
  claim @extends(old self, first, supplied)
  claim @members() == (old self).members() + differences(first, supplied, predicted, supplied.size)

  group_count = find_groups(first, supplied, predicted, edit @groups, @group_count)
  var count = @count
  for number in @group_count..group_count {
    invariant @count <= count <= @count + (number - @group_count) * group_size
    invariant lists(@destinations[..count], members_of(@groups[..number]))
    invariant every at in 0..@count {
      @destinations[at] == (old @destinations)[at] and @fares[at] == (old @fares)[at]
    }

    invariant every at in @count..count { supplied.get(@destinations[at] - first) == @fares[at] }

    group = @groups[number]
    start = Int(group.first) - first
    prove count + group_size <= first + supplied.size
    ones.pick(
      supplied[start..start + group_size],
      group.members,
      edit @fares[count..count + group_size],
    )
    count = add_destinations(group, edit @destinations, count)
    prove members_of(@groups[..number + 1]) == members_of(@groups[..number]) + group.stations()
  }

  (@group_count, @count) = (group_count, count)
}

// Writes the groups that have an exception from `start` on, and returns where they end. There's no
// telling which do, so they're picked out without a branch.
inline fn find_groups(
  first: Size,
  supplied: [u32],
  predicted: [u32],
  edit groups: [Group],
  start: Size,
) -> Size {
  require supplied.size == predicted.size, supplied.size % group_size == 0
  require first + supplied.size <= max_stations + 1,
    start + supplied.size / group_size <= groups.size
  claim start <= result <= start + supplied.size / group_size
  claim every at in start..result {
    first <= groups[at].first <= first + supplied.size - group_size
  }

  claim members_of(groups[..result])
    == members_of((old groups)[..start]) + differences(first, supplied, predicted, supplied.size)

  var end = start
  for number in 0..supplied.size / group_size {
    invariant every at in start..end {
      first <= groups[at].first <= first + supplied.size - group_size
    }

    invariant members_of(groups[..end])
      == members_of((old groups)[..start])
        + differences(first, supplied, predicted, number * group_size)

    at = number * group_size
    members = differing(supplied[at..at + group_size], predicted[at..at + group_size])
    group = Group { first: u16(first + at), members }
    groups[end] = group
    proof group_has_differences(first, supplied, predicted, at, group)
    end += Int(members != 0)
  }

  end
}

inline fn differing(supplied: [u32], predicted: [u32]) -> u64 {
  require supplied.size == group_size, predicted.size == group_size
  claim every k in 0..group_size { has_bit(result, k) == (supplied[k] != predicted[k]) }

  var members = u64(0)
  for quarter in 0..4 {
    invariant every k in 0..group_size {
      has_bit(members, k) == (k < 16 * quarter and supplied[k] != predicted[k])
    }

    part = 16 * quarter
    differs = masks.bitmask_x16(k => supplied[part + k] != predicted[part + k])
    members = with_bits(members, differs, part)
  }

  members
}

inline fn with_bits(mask: u64, bits: u16, start: Int) -> u64 {
  require 0 <= start <= 48
  claim every k in 0..64 {
    has_bit(result, k)
      == (has_bit(mask, k) or (start <= k < start + 16 and has_bit(bits, k - start)))
  }

  mask | (u64(bits) <<% start)
}

// Writes the group's members from `end` on, and returns where they end.
inline fn add_destinations(group: Group, edit destinations: [u16], end: Size) -> Size {
  require end + group_size <= destinations.size
  claim result == end + group.stations().size and result <= end + group_size
  claim every at in 0..end { destinations[at] == (old destinations)[at] }
  claim every at in end..result { destinations[at] == group.stations()[at - end] }

  members = ones.positions(group.members)
  edit stations = destinations[end..end + group_size]
  for k in 0..group_size { stations[k] = group.first +% u16(members[k]) }
  end + ones.total(group.members)
}

// Packs the row that was found last. No fare may have more than 24 bits.
pub simd fn Workspace.pack(self) -> Exceptions {
  proved require @can_pack()
  claim lists(@destinations(), result.destinations())
  claim every at, fare in @fares() { result.fare(at) == fare }

  fares = @fares()
  var highest = u32(0)
  for at, fare in fares {
    invariant every earlier in 0..at { fares[earlier] <= highest }

    highest = max(highest, fare)
  }

  Exceptions {
    groups: copy @groups[..@group_count],
    low_bits: fares.map(fare => u16.wrap(fare)),
    high_bits: if highest < 0x1_0000 { [] } else { fares.map(fare => u8(fare >> 16)) },
  }
}

pub simd fn Workspace.unpack(edit self, row: Exceptions) {
  claim @station_count == old @station_count
  claim lists(@destinations(), row.destinations())
  claim every at, fare in @fares() { row.fare(at) == fare }

  var count: Size = 0
  for group in row.groups { count = add_destinations(group, edit @destinations, count) }

  @count = count

  edit fares = @fares[..row.low_bits.size]
  if row.high_bits.is_empty() {
    for at, low in row.low_bits { fares[at] = low }
  } else {
    for at, low in row.low_bits { fares[at] = low + 0x1_0000 * u32(row.high_bits[at]) }
  }
}

// Turns the prediction that the row was found with back into the supplied fares.
pub fn Workspace.restore(edit self, row: Exceptions, edit fares: [u32]) {
  claim @station_count == old @station_count
  claim every supplied: List<u32> {
    if row.are_between(supplied, old fares) { fares == supplied }
  }

  @unpack(row)
  (destinations, special) = (@destinations(), @fares())
  for at, to in destinations {
    invariant every supplied: List<u32> {
      if row.are_between(supplied, old fares) {
        (every done in 0..at { fares[destinations[done]] == supplied[destinations[done]] })
          and every station, fare in fares {
            fare == supplied[station] or fare == (old fares)[station]
          }
      }
    }

    fares[to] = special[at]
  }
}
