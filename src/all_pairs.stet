// Finds the shortest distance between every two junctions.
//
// Junctions are taken out of the network one by one, and a shortcut replaces each way through one.
// A shortest route then climbs to junctions that were taken out later, and comes down again. So one
// sweep up and one down find them all, and each step works on a whole row of the table.
//
// In a tangled network the shortcuts would multiply. So the busiest junctions stay in, as a core,
// and between the two sweeps each of those is searched from. A search follows each link at most
// once, however the junctions are numbered.
import random
import cpu/simd512
import ./tracks { Track }
import ./units { no_route }

// A junction, and its neighbors when it was taken out or left in, with the distance to each.
data Node { junction: Size, neighbors: List<(Size, u32)> }

// The links' ends are junction numbers. Returns `no_route` between those that aren't connected.
// A junction is only taken out if it has at most `most_neighbors`.
pub fn distances(count: Size, links: [Track], most_neighbors: Size = 32) -> List<List<u32>> {
  var table = List.filled(count, List.filled(count, no_route))
  (removed, core) = take_apart(links, most_neighbors, edit table)

  for junction, edit row in table {
    row.fill(no_route)
    row[junction] = 0
  }

  for node in removed {
    for (neighbor, length) in node.neighbors { relax(edit table, neighbor, node.junction, length) }
  }

  settle(core, removed, edit table)
  for node in reverse removed {
    for (neighbor, length) in node.neighbors { relax(edit table, node.junction, neighbor, length) }
  }

  table
}

// Finishes the core's rows, with one search from each of its junctions.
fn settle(core: [Node], removed: [Node], edit table: [List<u32>]) {
  // Searches end sooner if the finished junctions are busy ones, and are scattered. Their order
  // changes no distance.
  var order = copy core, rng = random.new(0)
  rng.shuffle(edit order)
  order.sort_by(node => -node.neighbors.size)

  var network = Core {
    junctions: core.map(node => node.junction),
    neighbors: List.filled(table.size, []),
    is_finished: List.filled(table.size, false),
  }

  for node in core {
    network.neighbors[node.junction] = node.neighbors.sorted_by(link => link.1)
  }

  for origin in order.map(node => node.junction) {
    var row = replace(edit table[origin], [])
    network.search(origin, table, edit row)

    // From the core, a route only goes down.
    for node in reverse removed {
      for (neighbor, length) in node.neighbors {
        row[node.junction] = min(row[node.junction], row[neighbor] + length)
      }
    }

    table[origin] = row
    network.is_finished[origin] = true
  }
}

data Core {
  junctions: List<Size>,
  neighbors: List<List<(Size, u32)>>,  // Indexed by junction, with the nearest first.
  is_finished: List<Bool>,             // Whether a junction's row has all of its distances.
}

// Finds the distances from one of the core's junctions to the others, by Dijkstra's algorithm.
fn Core.search(self, origin: Size, table: [List<u32>], edit row: [u32]) {
  var queue = Heap<(u32, Size)>(), rows_left = @neighbors[origin].size
  var furthest = no_route, links_tried = 0
  queue.push((0, origin), is_nearer)
  while queue.pop(is_nearer) is some((distance, junction)) {
    if distance > row[junction] { continue }

    // A finished row has every route by way of its junction, so the search needn't go on from
    // there. But it takes much longer to read than the junction's links, so only a few are used.
    if @is_finished[junction] and rows_left > 0 {
      shorten(edit row, table[junction], distance)
      rows_left -= 1
      continue
    }

    for (neighbor, length) in @neighbors[junction] {
      onward = distance + length
      if onward >= furthest { break }
      links_tried += 1
      if onward < row[neighbor] {
        row[neighbor] = onward
        queue.push((onward, neighbor), is_nearer)
      }
    }

    // In a dense core, most links lead further than any junction is already known to be.
    if links_tried >= 4 * @junctions.size {
      furthest = @junctions.map(other => row[other]).max() else panic("the origin is one")
      links_tried = 0
    }
  }
}

fn is_nearer(first: (u32, Size), second: (u32, Size)) -> Bool { first.0 < second.0 }

// Tries the routes from a junction that go by way of another.
fn relax(edit table: [List<u32>], junction: Size, via: Size, length: u32) {
  table.edit_two(junction, via, (row, other) => shorten(edit row, other, length))
}

// Returns the junctions that were taken out, in order, and the core.
// `lengths` starts as all `no_route`, and is left with the length of each link and shortcut.
fn take_apart(
  links: [Track],
  most_neighbors: Size,
  edit lengths: [List<u32>],
) -> (List<Node>, List<Node>) {
  var adjacent = List.filled(lengths.size, List<Size>())
  for link in links {
    join(link.from, link.to, link.length, edit lengths[link.from], edit adjacent[link.from])
    join(link.to, link.from, link.length, edit lengths[link.to], edit adjacent[link.to])
  }

  // Taking out the junction with the fewest neighbors makes the fewest shortcuts.
  gone = u32.max_value()
  var degrees = adjacent.map(neighbors => u32(neighbors.size)), removed = List<Node>()
  for _ in 0..lengths.size {
    junction = position_of_least(degrees)
    if degrees[junction] > most_neighbors { break }
    node = Node.of(junction, adjacent[junction], lengths[junction])
    for (from, to_junction) in node.neighbors {
      edit beside = adjacent[from]
      beside.retain(other => other != junction)
      for (to, onward) in node.neighbors {
        join(from, to, to_junction + onward, edit lengths[from], edit beside)
      }

      degrees[from] = u32(beside.size)
    }

    degrees[junction] = gone
    removed.push(node)
  }

  core = List.filled_by(lengths.size, at => Size(at)).filter(junction => degrees[junction] != gone)
  (removed, core.map(junction => Node.of(junction, adjacent[junction], lengths[junction])))
}

fn Node.of(junction: Size, adjacent: [Size], lengths: [u32]) -> Node {
  Node { junction, neighbors: adjacent.map(neighbor => (neighbor, lengths[neighbor])) }
}

inline fn join(from: Size, to: Size, length: u32, edit lengths: [u32], edit adjacent: List<Size>) {
  if from == to or length >= lengths[to] { return }
  if lengths[to] == no_route { adjacent.push(to) }
  lengths[to] = length
}

simd fn position_of_least(numbers: [u32]) -> Size {
  var least = u32.max_value()
  for number in numbers { least = min(least, number) }
  numbers.find(least) else panic("there's a junction left")
}

// Nothing is longer than `no_route`, so the sums fit.
simd fn shorten(edit row: [u32], via: [u32], length: u32) {
  require via.size == row.size

  simd512.enable()
  for at in 0..row.size { row[at] = min(row[at], via[at] +% length) }
}
