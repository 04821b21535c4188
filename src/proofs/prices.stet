part of prices

spec fn are_labels_of(image: Image, labels: [Label]) -> Bool {
  every station, label in labels { format.label(image, station) == label }
}

spec fn is_railway_of(image: Image, railway: Railway) -> Bool {
  railway.labels.size == image.header.station_count
    and railway.region_count == image.header.region_count()
    and are_labels_of(image, railway.labels)
    and every a, row in railway.junction_distances {
      every b, distance in row { format.between(image, a, b) == Int(distance) }
    }
}

// The table has the image's entries that come before the one for `high` and `low`, both ways round.
spec fn has_distances(image: Image, table: [List<u32>], high: Int, low: Int) -> Bool {
  every a, row in table {
    row.size == table.size and every b, distance in row {
      if a == b or (a < high and b < high) or (a == high and b < low) or (b == high and a < low) {
        format.between(image, a, b) == Int(distance)
      }
    }
  }
}

spec fn are_all_steps_of(image: Image, all: [List<FareStep>]) -> Bool {
  all.size == image.header.pair_count()
    and every pair, steps in all { are_steps_of(image, pair, steps) }
}

pub spec fn are_steps_of(image: Image, pair: Pair, steps: [FareStep]) -> Bool {
  every distance in 0..no_route + 1 {
    step_fare(steps, distance) == (format.band_fare(image, pair, distance) else no_fare)
  }
}

spec fn has_steps_below(image: Image, pair: Pair, steps: [FareStep], end: Int) -> Bool {
  steps.size <= end
    and (end == 0 or (steps.size > 0 and steps[0].start == 0 and steps[steps.size - 1].start < end))
    and (every at in 1..steps.size { steps[at - 1].start <= steps[at].start })
    and every distance in 0..end {
      step_fare(steps, distance) == (format.band_fare(image, pair, distance) else no_fare)
    }
}

proof fn same_band(image: Image, pair: Pair, entry: [u8], start: Int, distance: Int) {
  require 0 <= start <= distance < image.header.band_span(), distance / 64 == start / 64
  require entry.size == 16,
    format.record(image, :band_index, image.header.band_key(pair, start) / 64 * 12) == entry
  require every bit in start % 64 + 1..distance % 64 + 1 { not has_bit(entry.load_le64(0), bit) }
  claim format.band_fare(image, pair, distance) == format.band_fare(image, pair, start)

  ones.count_grows(entry.load_le64(0), start % 64 + 1, distance % 64 + 1)
}

proof fn trip_is_charged(
  image: Image,
  railway: Railway,
  steps: [List<FareStep>],
  from: Size,
  to: Size,
  supplied: u32,
) {
  require is_railway_of(image, railway), are_all_steps_of(image, steps)
  require from < railway.labels.size, to < railway.labels.size, supplied <= max_yen
  require is_stored(
    image,
    railway.labels[from].slot,
    railway.labels[to].slot,
    supplied,
    trip_fare(railway, steps, from, to),
  )
  claim format.fare(image, from, to) == supplied
}
