// Finds the shortest distance between every two junctions.
//
// Junctions are taken out of the network one by one, and a shortcut replaces each way through one.
// A shortest route then climbs to junctions that were taken out later, and comes down again. So one
// sweep up and one down find them all, and each step works on a whole row of the table.
//
// In a tangled network the shortcuts would multiply. So the busiest junctions stay in, as a core,
// and between the two sweeps those pass their rows to each other until none gets shorter.
import cpu/simd512
import ./tracks { Track }
import ./units { no_route }

// A junction, and its neighbors when it was taken out or left in, with the distance to each.
data Node { junction: Size, neighbors: List<(Size, u32)> }

// The links' ends are junction numbers. Returns `no_route` between those that aren't connected.
// A junction is only taken out if it has at most `most_neighbors`.
pub fn distances(count: Size, links: [Track], most_neighbors: Size = 32) -> List<List<u32>> {
  var table = List.filled(count, List.filled(count, no_route))
  (removed, core) = take_apart(links, most_neighbors, edit table)

  for junction, edit row in table {
    row.fill(no_route)
    row[junction] = 0
  }

  for node in removed {
    for (neighbor, length) in node.neighbors {
      _ = relax(edit table, neighbor, node.junction, length)
    }
  }

  settle(core, edit table)
  for node in reverse removed {
    for (neighbor, length) in node.neighbors {
      _ = relax(edit table, node.junction, neighbor, length)
    }
  }

  table
}

// The Bellman-Ford algorithm, going through the core forward and backward in turn.
fn settle(core: [Node], edit table: [List<u32>]) {
  var has_news = List.filled(table.size, true), order = List.filled_by(core.size, at => at)
  while core.any(node => has_news[node.junction]) {
    for at in order {
      node = core[at]
      if not replace(edit has_news[node.junction], false) { continue }
      for (neighbor, length) in node.neighbors {
        if relax(edit table, neighbor, node.junction, length) { has_news[neighbor] = true }
      }
    }

    order.reverse()
  }
}

// Tries the routes from a junction that go by way of another, and returns true if any is shorter.
fn relax(edit table: [List<u32>], junction: Size, via: Size, length: u32) -> Bool {
  var is_shorter = false
  table.edit_two(junction, via, (row, other) => is_shorter = shorten(edit row, other, length))
  is_shorter
}

// Returns the junctions that were taken out, in order, and the core.
// `lengths` starts as all `no_route`, and is left with the length of each link and shortcut.
fn take_apart(
  links: [Track],
  most_neighbors: Size,
  edit lengths: [List<u32>],
) -> (List<Node>, List<Node>) {
  var adjacent = List.filled(lengths.size, List<Size>())
  for link in links {
    join(link.from, link.to, link.length, edit lengths[link.from], edit adjacent[link.from])
    join(link.to, link.from, link.length, edit lengths[link.to], edit adjacent[link.to])
  }

  // Taking out the junction with the fewest neighbors makes the fewest shortcuts.
  gone = u32.max_value()
  var degrees = adjacent.map(neighbors => u32(neighbors.size)), removed = List<Node>()
  for _ in 0..lengths.size {
    junction = position_of_least(degrees)
    if degrees[junction] > most_neighbors { break }
    node = Node.of(junction, adjacent[junction], lengths[junction])
    for (from, to_junction) in node.neighbors {
      edit beside = adjacent[from]
      beside.retain(other => other != junction)
      for (to, onward) in node.neighbors {
        join(from, to, to_junction + onward, edit lengths[from], edit beside)
      }

      degrees[from] = u32(beside.size)
    }

    degrees[junction] = gone
    removed.push(node)
  }

  core = List.filled_by(lengths.size, at => Size(at)).filter(junction => degrees[junction] != gone)
  (removed, core.map(junction => Node.of(junction, adjacent[junction], lengths[junction])))
}

fn Node.of(junction: Size, adjacent: [Size], lengths: [u32]) -> Node {
  Node { junction, neighbors: adjacent.map(neighbor => (neighbor, lengths[neighbor])) }
}

inline fn join(from: Size, to: Size, length: u32, edit lengths: [u32], edit adjacent: List<Size>) {
  if from == to or length >= lengths[to] { return }
  if lengths[to] == no_route { adjacent.push(to) }
  lengths[to] = length
}

simd fn position_of_least(numbers: [u32]) -> Size {
  var least = u32.max_value()
  for number in numbers { least = min(least, number) }
  numbers.find(least) else panic("there's a junction left")
}

// Nothing is longer than `no_route`, so the sums fit.
simd fn shorten(edit row: [u32], via: [u32], length: u32) -> Bool {
  require via.size == row.size

  simd512.enable()
  var changes = u32(0)
  for at in 0..row.size {
    shorter = min(row[at], via[at] +% length)
    changes |= shorter ^ row[at]
    row[at] = shorter
  }

  changes != 0
}
