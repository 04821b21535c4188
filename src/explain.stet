// Explains a lookup by running the gate's own code, and putting each of its events into words.
import ./gate { Event }
import ./image { Damaged, Image }
import ./layout { End, Label, Section }
import ./units { Pair, Yen, km_text, yen_text }

pub fn trip(image: Image, from: Size, to: Size) -> Text fails Damaged {
  require from < image.names.size, to < image.names.size

  // It starts with the gate's fare and its number of reads, and has a row for each of those.
  claim if succeeds {
    any watch_lookup(_, origin, destination) returned lookup {
      origin == from
        and destination == to
        and gate.fare(image, from, to) == lookup.fare
        and result.starts_with(heading(image.names[from], image.names[to], lookup))
        and shows_reads(result, image, lookup.events, lookup.events.size)
    }
  }

  claim never panics

  lookup = watch_lookup(image, from, to)
  var text = heading(image.names[from], image.names[to], lookup)
  add_rows(image, lookup.events, edit text)
  if lookup.events.last() is some(:special_fare(_)) {
    text.add(match gate.overridden_fare(image, from, to) {
      some(banded) => "\nThis overrides the distance band's {yen_text(banded)}.\n"
      none => "\nNo track connects these stations, so no band applies.\n"
    })
  }

  text
}

data Lookup { fare: Yen, events: List<Event> }

fn watch_lookup(image: Image, from: Size, to: Size) -> Lookup fails Damaged {
  claim if succeeds {
    gate.fare(image, from, to) == result.fare
  } else {
    gate.fare(image, from, to) is none
  }

  // Each read of the image has just been noted, for itself alone, and each read that's noted is
  // made.
  claim before Image.read(_, section, offset) {
    last note(_, event) returned _ and event == :read(section, offset)
  }

  claim before Image.read(_, _, _) {
    after Image.read(_, _, _) returned _ { note called }
  }

  claim after note(_, event) returned _ {
    if event is :read(section, offset) { Image.read(section: section, offset: offset) called }
  }

  claim if succeeds { last note(noted, _) returned _ and noted == result.events }

  var events = List<Event>()
  fare = gate.look_up(image, from, to, event => note(edit events, event))
  Lookup { fare, events }
}

fn note(edit events: List<Event>, event: Event) {
  claim events == old events + [event]

  events.push(event)
}

fn read_count(events: [Event]) -> Int { events.count(event => event is :read(_, _)) }

fn heading(from: Str, to: Str, lookup: Lookup) -> Text {
  "{from} to {to} costs {yen_text(lookup.fare)}, in {read_count(lookup.events)} reads.\n\n"
    + "{margin("read", "byte", "section")}finding\n"
}

// Each read among the first few events has its number, byte and section in the text.
spec fn shows_reads(text: [u8], image: Image, events: [Event], count: Int) -> Bool {
  require count <= events.size

  every at in 0..count {
    if events[at] is :read(section, offset) {
      image.header.position(section, offset) is some(byte)
        and text.contains(read_margin(read_count(events[..at + 1]), byte, section))
    }
  }
}

// A finding shares a row with the read before it, if it needed one.
fn add_rows(image: Image, events: [Event], edit text: Text) fails Damaged {
  claim if succeeds {
    (old text).bytes.is_prefix_of(text) and shows_reads(text, image, events, events.size)
  }

  for at, event in events {
    if event is :read(section, offset) {
      byte = image.header.position(section, offset) else fail :inconsistent
      text.add(read_margin(read_count(events[..at + 1]), byte, section))
    } else if text.ends_with("\n") {
      text.add(margin("", "", ""))
    }

    if finding(image, event) is some(words) { text.add("{words}\n") }
  }
}

fn read_margin(number: Int, byte: Int, section: Section) -> Text {
  margin("{number}", "{byte}", section.title)
}

fn margin(number: Str, byte: Str, section: Str) -> Text {
  "{number.pad_start(4)}  {byte.pad_start(8)}  {section.pad_end(16)}  "
}

fn finding(image: Image, event: Event) -> Text? fails Damaged {
  match event {
    :read(_, _) => none
    :label(station, label) => {
      name = image.names.get(station) else fail :inconsistent
      region = image.region_names.get(label.region).map(own => ", region {own}") else ""
      "{name} (station {station}{region}) is {place(image, label)}"
    }
    :tile(true) => "some trips between these neighborhoods have special fares"
    :tile(false) => "no trip between these neighborhoods has a special fare"
    :block(true) => "this trip has one"
    :block(false) => "this trip has none"
    :code(code) => "it's special fare number {code}"
    :special_fare(fare) => "the special fare is {yen_text(fare)}"
    :along_line(distance) => "along their own line: {km_text(distance)} km"
    :by_junctions(from, to, between) => route(image, from, to, between)
    :band_number(pair, distance, band) => {
      "the shortest, {km_text(distance)} km, is in {band_name(image, pair, band)}"
    }
    :band(start, some(next), fare) => {
      "from {km_text(start)} km to under {km_text(next)} km costs {yen_text(fare)}"
    }
    :band(start, none, fare) => "{km_text(start)} km or more costs {yen_text(fare)}"
  }
}

fn band_name(image: Image, pair: Pair, band: Int) -> Text fails Damaged {
  (from, to) = image.names_of_pair(pair) else return "band {band}"
  number = band.checked_sub(gate.bands_before(image, pair)) else fail :inconsistent
  "band {number} for {from} to {to}"
}

fn place(image: Image, label: Label) -> Text fails Damaged {
  first = "{km_text(label.first.distance)} km from {junction_name(image, label.first)}"
  if label.first != label.second {
    "{first} and {km_text(label.second.distance)} km from {junction_name(image, label.second)}"
  } else if label.first.distance > 0 {
    first
  } else {
    "at the junction {junction_name(image, label.first)}"
  }
}

fn route(image: Image, from: End, to: End, between: Size?) -> Text fails Damaged {
  var via = "by {junction_name(image, from)}", legs = "{km_text(from.distance)}"
  if from.junction != to.junction { via.add(" and {junction_name(image, to)}") }
  middle = between else return "{via}: no route"
  if from.junction != to.junction { legs.add(" + {km_text(middle)}") }
  total = Int(from.distance) + middle + Int(to.distance)
  "{via}: {legs} + {km_text(to.distance)} = {km_text(total)} km"
}

fn junction_name(image: Image, end: End) -> Str fails Damaged {
  image.junction_names.get(end.junction) else fail :inconsistent
}
