// A fare that's found in part of an image is the whole image's.
part of format

pub spec fn is_part_of(part: Image, whole: Image) -> Bool {
  part.header == whole.header and every section: Section {
    every offset: Size {
      if part.read(section, offset) is some(bytes) { whole.read(section, offset) == bytes }
    }
  }
}

pub proof fn same_fare(part: Image, whole: Image, from: Size, to: Size) {
  require is_part_of(part, whole)
  claim fare(part, from, to) is none or fare(part, from, to) == fare(whole, from, to)

  if label(part, from) is some(origin) and label(part, to) is some(destination) {
    same_special(part, whole, origin.slot, destination.slot)
    same_distance(part, whole, origin, destination)
    same_band_fare(
      part,
      whole,
      pair(part, origin, destination),
      distance(part, origin, destination) else 0,
    )
    if special(part, origin.slot, destination.slot) is some(:code(number)) {
      same_record(part, whole, :special_fares, 4 * number)
    }
  }
}

proof fn same_record(part: Image, whole: Image, section: Section, offset: Int) {
  require is_part_of(part, whole)
  claim record(part, section, offset) is none
    or record(part, section, offset) == record(whole, section, offset)
}

proof fn same_code(part: Image, whole: Image, word: u64, position: Int) {
  require is_part_of(part, whole), position >= 0
  claim code(part, word, position) is none
    or code(part, word, position) == code(whole, word, position)
}

proof fn same_special(part: Image, whole: Image, from: Int, to: Int) {
  require is_part_of(part, whole), from >= 0, to >= 0
  claim special(part, from, to) is none or special(part, from, to) == special(whole, from, to)

  tile = first_tile(part, from) + to / 8
  if in_index(part, :tile_index, tile) is some((_, number))
      and record(part, :blocks, 16 * number) is some(block) {
    same_code(
      part,
      whole,
      block.load_le64(8),
      ones.count(block.load_le64(0), from % 8 * 8 + to % 8),
    )
  }
}

proof fn same_between(part: Image, whole: Image, a: Int, b: Int) {
  require is_part_of(part, whole), a >= 0, b >= 0
  claim between(part, a, b) is none or between(part, a, b) == between(whole, a, b)
}

proof fn same_distance(part: Image, whole: Image, from: Label, to: Label) {
  require is_part_of(part, whole)
  claim distance(part, from, to) is none or distance(part, from, to) == distance(whole, from, to)

  same_between(part, whole, from.first.junction, to.first.junction)
}

proof fn same_band_fare(part: Image, whole: Image, regions: Pair, tenths: Int) {
  require is_part_of(part, whole)
  claim band_fare(part, regions, tenths) is none
    or band_fare(part, regions, tenths) == band_fare(whole, regions, tenths)
}
