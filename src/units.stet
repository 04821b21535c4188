// The quantities that every module shares. Their limits come from the image's field widths.

pub const max_stations = (1 << 16) - 1
pub const max_yen = (1 << 24) - 1
pub const max_distance = (1 << 24) - 1
pub const max_regions = 16

pub type Region = u8 where it < max_regions

// A railway that has no regions counts as having one.
pub type RegionCount = Int where 1 <= it <= max_regions

// An origin's region and a destination's, which have bands of their own.
pub type Pair = Int where 0 <= it < max_regions * max_regions

pub inline fn pair_of(from: Region, to: Region, count: RegionCount) -> Pair {
  claim if from < count and to < count { result < count * count }

  Int(from) * count + Int(to)
}

pub type Yen = u32 where it <= max_yen

// A length of track in tenths of a kilometer, which is the unit of Japanese tariffs.
pub type Distance = u32 where it <= max_distance

// Stands for the distance between places that no track connects. It's more than any real distance,
// and leaves room in a u32 to add two of them.
pub const no_route: u32 = 1 << 30

pub fn yen_text(fare: Int) -> Text { "¥{fare.with_commas()}" }

pub fn km_text(distance: Int) -> Text { "{distance / 10}.{distance % 10}" }

expect yen_text(12_340) == "¥12,340"
expect km_text(5) == "0.5" and km_text(1230) == "123.0"

// Names are printed on terminals, and an image keeps one on each line.
pub fn is_printable_name(name: Str) -> Bool {
  not name.is_blank() and not name.chars.any(char => char.is_unsafe_to_print())
}
