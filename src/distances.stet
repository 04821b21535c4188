// The distances from one station to all the others, however long the railway's routes are.
import ./labels { Railway }
import ./ruler { Ruler, can_measure, unreachable }
import ./units { no_route }
import ./vectors { padded }

// A ruler is much faster, but its 16 bits are too few for the longest railways.
pub type Distances = short(Ruler) | long(List<u32>)

pub spec fn Distances.are_for(self, railway: Railway) -> Bool {
  match self {
    :short(ruler) => ruler.railway == railway and can_measure(railway)
    :long(_) => not can_measure(railway)
  }
}

pub spec fn Distances.are_from(self, railway: Railway, origin: Size) -> Bool {
  origin < railway.labels.size and match self {
    :short(ruler) => ruler.has_measured(origin)
    :long(listed) => listed.size == padded(railway.labels.size)
      and every to in 0..railway.labels.size { listed[to] == railway.distance(origin, to) }
  }
}

pub fn Distances.new(railway: Frozen<Railway>) -> Distances {
  claim result.are_for(railway)

  if Ruler.new(railway) is some(ruler) { :short(ruler) } else { :long([]) }
}

pub inline fn Distances.ruler(self) -> read Ruler {
  proved require self is :short(_)

  :short(ruler) = self else panic("the distances are short")
  ruler
}

pub fn Distances.measure(edit self, railway: Railway, origin: Size) {
  require origin < railway.labels.size
  proved require @are_for(railway)
  claim @are_for(railway) and @are_from(railway, origin)

  match edit self {
    :short(ruler) => ruler.measure(origin)
    :long(listed) => {
      listed = railway.distances_from(origin)
      listed.grow_to(padded(railway.labels.size), no_route)
    }
  }
}

// Passes on the distances to some stations, each with its position among those. It's `no_route` if
// there's none. The shape is chosen outside the loop, which is up to a fifth faster.
pub inline fn Distances.each_of(self, first: Size, count: Size, handle: fn(Size, u32)) {
  match self {
    :short(ruler) => for at, distance in ruler.distances[first..first + count] {
      if distance == unreachable { handle(at, no_route) } else { handle(at, distance) }
    }
    :long(listed) => for at, distance in listed[first..first + count] { handle(at, distance) }
  }
}
