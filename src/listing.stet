// Lists an image's bands as CSV, for checking against the published tariff.
import ./bands { Band, Tariff, are_in_order, fare_in }
import ./format
import ./gate
import ./image { Damaged, Image }
import ./layout { band_size }
import ./prices
import ./units { km_text }

pub fn csv(image: Image) -> Text fails Damaged {
  claim never panics

  var text = "from_region,to_region,km,fare\n"
  for pair, own in read_bands(image) {
    (from, to) = image.names_of_pair(pair) else ("", "")
    for band in own {
      text.add("{cell(from)},{cell(to)},{km_text(band.start)},{band.fare}\n")
    }
  }

  text
}

fn cell(name: Str) -> Text {
  if name.has(',') or name.has('"') { "\"{name.replace("\"", "\"\"")}\"" } else { name }
}

// Returns each pair's bands. A gate finds them by the index and not by their starts, so an image in
// which those disagree is damaged.
fn read_bands(image: Image) -> List<List<Band>> fails Damaged {
  claim if succeeds { result.size == image.header.pair_count() }

  // A fare that isn't special is that of its pair's last band that starts at or below its distance.
  claim every from: Size {
    every to: Size {
      if succeeds
          and gate.fare(image, from, to) is some(fare)
          and format.label(image, from) is some(origin)
          and format.label(image, to) is some(destination)
          and format.special(image, origin.slot, destination.slot) is some(:no_special) {
        format.distance(image, origin, destination) is some(distance)
          and fare_in(result[format.pair(image, origin, destination)], distance) == fare
      }
    }
  }

  check_labels(image)
  listed = read_records(image)
  for pair, own in listed {
    tariff = Tariff { bands: own, distance_count: image.header.band_span() }
    if not are_in_order(own) or prices.read_steps(image, pair) != tariff.steps() {
      fail :inconsistent
    }
  }

  listed
}

fn read_records(image: Image) -> List<List<Band>> fails Damaged {
  claim if succeeds { result.size == image.header.pair_count() }

  var listed = List.filled(image.header.pair_count(), List<Band>())
  for number in 0..image.extent(:bands).size.ceil_div(band_size) {
    stored = gate.read_band(image, number, _ => {})
    edit own = listed.get(stored.pair) else fail :inconsistent
    own.push(Band { start: stored.start, fare: stored.fare })
  }

  listed
}

// The labels say which pair a trip is in, so no list is right for an image whose labels are
// damaged.
fn check_labels(image: Image) fails Damaged {
  for station in 0..image.header.station_count {
    label = gate.read_label(image, station, _ => {})
    if not label.has_junctions_below(image.junction_names.size) { fail :inconsistent }
  }
}
