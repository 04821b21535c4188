import random
import ./samples

test "distances are those of the Floyd-Warshall algorithm" (seed: Int) {
  var rng = random.new(seed)
  count = 1 + rng.below(40)
  longest = each(1, 3, 100_000)

  // A link may join a junction to itself, as a loop line does.
  links = List.filled_by(rng.below(each(4, 30) * count), _ => {
    Track { from: rng.below(count), to: rng.below(count), length: u32(rng.below(longest)) }
  })

  expect distances(count, links, most_neighbors: each(0, 3, 6, 32))
    == samples.plain_distances(count, links).map(row => row.map(best => u32(best else no_route)))
}
