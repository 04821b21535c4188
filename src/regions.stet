// The fare region of each station, and their reader.
//
// The file is CSV, with the header station,region and then a row for each station, in any order.
import ./input { InputError }
import ./units { Region, max_regions }

// A region's number is the position of its name, in the order that the file first gives them.
pub data Regions { names: List<Text>, by_station: List<Region> }

// Reads the regions of the named stations, each of which has to have one.
pub fn parse(text: [u8], stations: [Text]) -> Regions {
  claim if succeeds {
    result.by_station.size == stations.size
      and result.names.size <= max_regions
      and every region in result.by_station { region < result.names.size }
  }

  numbers = Map.of_pairs(List.filled_by(stations.size, number => (stations[number], number)))
  var names = List<Text>(), found = List<Region?>.filled(stations.size, none)
  input.each_row(text, ["station", "region"], (cells, line) => {
    [station, name] = cells
      else fail InputError { line, message: "expected a station and a region" }
    number = numbers.get(station) else fail input.unknown_station(station, line)
    if found[number] is not none {
      fail InputError { line, message: "there are two rows for {station}" }
    }

    found[number] = region_named(name, edit names, line)
  })

  var by_station = List<Region>()
  for number, region in found {
    by_station.push(region
      else fail InputError { line: none, message: "there's no row for {stations[number]}" })
  }

  Regions { names, by_station }
}

// Adds the name if it's new.
fn region_named(name: Str, edit names: List<Text>, line: Int) -> Region {
  if input.fault_in_name(name) is some(fault) {
    fail InputError { line, message: "the region's name {fault}" }
  }

  region = Region.of(names.find(name) else names.size)
    else fail InputError { line, message: "an image holds at most {max_regions} regions" }
  if region == names.size { names.push(name) }
  region
}
