// Finds the shortest distance between every two junctions.
//
// Junctions are taken out of the network one by one, and a shortcut replaces each way through one.
// A shortest route then climbs to junctions that were taken out later, and comes down again. So one
// sweep up and one down find them all, and each step works on a whole row of the table.
import cpu/simd512
import ./labels { no_route }
import ./tracks { Track }

// A junction, and the neighbors that it had when it was taken out, with the distance to each.
data Removal { junction: Size, neighbors: List<(Size, u32)> }

// The links' ends are junction numbers. Returns `no_route` between those that aren't connected.
pub fn distances(count: Size, links: [Track]) -> List<List<u32>> {
  var table = List.filled(count, List.filled(count, no_route))
  removals = remove_all(links, edit table)

  for junction, edit row in table {
    row.fill(no_route)
    row[junction] = 0
  }

  for removal in removals {
    for (neighbor, length) in removal.neighbors {
      table.edit_two(neighbor, removal.junction, (row, via) => shorten(edit row, via, length))
    }
  }

  for removal in reverse removals {
    for (neighbor, length) in removal.neighbors {
      table.edit_two(removal.junction, neighbor, (row, via) => shorten(edit row, via, length))
    }
  }

  table
}

// `lengths` starts as all `no_route`, and is left with the length of each link and shortcut.
fn remove_all(links: [Track], edit lengths: [List<u32>]) -> List<Removal> {
  var adjacent = List.filled(lengths.size, List<Size>())
  for link in links {
    join(link.from, link.to, link.length, edit lengths[link.from], edit adjacent[link.from])
    join(link.to, link.from, link.length, edit lengths[link.to], edit adjacent[link.to])
  }

  // Taking out the junction with the fewest neighbors makes the fewest shortcuts.
  removed = u32.max_value()
  var degrees = adjacent.map(neighbors => u32(neighbors.size)), removals = List<Removal>()
  for _ in 0..lengths.size {
    junction = position_of_least(degrees)
    neighbors = adjacent[junction].map(neighbor => (neighbor, lengths[junction][neighbor]))
    for (from, to_junction) in neighbors {
      edit beside = adjacent[from]
      beside.retain(other => other != junction)
      for (to, onward) in neighbors {
        join(from, to, to_junction + onward, edit lengths[from], edit beside)
      }

      degrees[from] = u32(beside.size)
    }

    degrees[junction] = removed
    removals.push(Removal { junction, neighbors })
  }

  removals
}

inline fn join(from: Size, to: Size, length: u32, edit lengths: [u32], edit adjacent: List<Size>) {
  if from == to or length >= lengths[to] { return }
  if lengths[to] == no_route { adjacent.push(to) }
  lengths[to] = length
}

simd fn position_of_least(numbers: [u32]) -> Size {
  var least = u32.max_value()
  for number in numbers { least = min(least, number) }
  numbers.find(least) else panic("there's a junction left")
}

// Nothing is longer than `no_route`, so the sums fit.
simd fn shorten(edit row: [u32], via: [u32], length: u32) {
  require via.size == row.size

  simd512.enable()
  for at in 0..row.size { row[at] = min(row[at], via[at] +% length) }
}
