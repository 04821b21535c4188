// Explains a lookup by running the gate's own code, and putting each of its steps into words.
import ./gate { Step }
import ./image { Damaged, Image }
import ./layout { End, Label }
import ./units { km_text, yen_text }

pub fn trip(image: Image, from: Size, to: Size) -> Text fails Damaged {
  require from < image.names.size, to < image.names.size

  var steps = List<Step>()
  fare = gate.look_up(image, from, to, step => steps.push(step))
  read_count = steps.count(step => step is :read(_, _))

  var text = "{image.names[from]} to {image.names[to]} costs {yen_text(fare)}, "
  text.add("in {read_count} reads.\n\n{margin("read", "byte", "section")}finding\n")

  // A finding shares a row with the read before it, if it needed one.
  var number = 0
  for step in steps {
    if step is :read(section, offset) {
      number += 1
      text.add(margin("{number}", "{image.extent(section).start + offset}", section.title))
    } else {
      if text.ends_with("\n") { text.add(margin("", "", "")) }
      text.add("{finding(image, step)}\n")
    }
  }

  if steps.last() is some(:special_fare(_)) {
    text.add(match gate.overridden_fare(image, from, to) {
      some(banded) => "\nThis overrides the distance band's {yen_text(banded)}.\n"
      none => "\nNo track connects these stations, so no band applies.\n"
    })
  }

  text
}

fn margin(number: Str, byte: Str, section: Str) -> Text {
  "{number.pad_start(4)}  {byte.pad_start(8)}  {section.pad_end(16)}  "
}

fn finding(image: Image, step: Step) -> Text fails Damaged {
  match step {
    :read(_, _) => panic("a read has a margin and no finding")
    :label(station, label) => "{image.names[station]} (station {station}) is {place(image, label)}"
    :tile(true) => "some trips between these neighborhoods have special fares"
    :tile(false) => "no trip between these neighborhoods has a special fare"
    :block(true) => "this trip has one"
    :block(false) => "this trip has none"
    :code(code) => "it's special fare number {code}"
    :special_fare(fare) => "the special fare is {yen_text(fare)}"
    :along_line(distance) => "along their own line: {km_text(distance)} km"
    :by_junctions(from, to, between) => route(image, from, to, between)
    :band_number(distance, band) => "the shortest, {km_text(distance)} km, is in band {band}"
    :band(start, some(next), fare) => {
      "from {km_text(start)} km to under {km_text(next)} km costs {yen_text(fare)}"
    }
    :band(start, none, fare) => "{km_text(start)} km or more costs {yen_text(fare)}"
  }
}

fn place(image: Image, label: Label) -> Text fails Damaged {
  first = "{km_text(label.first.distance)} km from {junction_name(image, label.first)}"
  if label.first != label.second {
    "{first} and {km_text(label.second.distance)} km from {junction_name(image, label.second)}"
  } else if label.first.distance > 0 {
    first
  } else {
    "at the junction {junction_name(image, label.first)}"
  }
}

fn route(image: Image, from: End, to: End, between: Size?) -> Text fails Damaged {
  var via = "by {junction_name(image, from)}", legs = "{km_text(from.distance)}"
  if from.junction != to.junction { via.add(" and {junction_name(image, to)}") }
  middle = between else return "{via}: no route"
  if from.junction != to.junction { legs.add(" + {km_text(middle)}") }
  total = Int(from.distance) + middle + Int(to.distance)
  "{via}: {legs} + {km_text(to.distance)} = {km_text(total)} km"
}

fn junction_name(image: Image, end: End) -> Str fails Damaged {
  image.junction_names.get(end.junction) else fail :inconsistent
}
