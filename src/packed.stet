// The supplied fare table, kept as distance bands and the fares that differ from them.
//
// The best bands aren't known until the last row has been read. So they're guessed from the first
// rows, and each row is packed against that guess as it comes. A poor guess costs time and memory,
// but loses nothing, and the rows are packed again once the best bands are known.
import ./bands { Tallies, Tariff }
import ./census { Census }
import ./exceptions { Exceptions, Workspace }
import ./labels { Railway }
import ./predictor { Predictor }
import ./ruler { Ruler }
import ./vectors { padded }

const sample_size = 32

// If more than one fare in this many is an exception, it's worth guessing again.
const usual_fares_per_exception = 16

pub type PackedTable {
  pub readonly names: List<Text>,
  pub readonly railway: Frozen<Railway>,
  pub readonly tariff: Tariff,
  pub readonly specials: List<Exceptions>,  // Indexed by origin.
}

// Says what the table holds, with no vectors or caches. It's for claims and tests.
pub fn PackedTable.plain_row(self, origin: Size) -> List<u32> {
  steps = @tariff.steps()
  var fares = @railway.distances_from(origin).map(distance => {
    steps.last_where(step => step.start <= distance)?.fare else panic("a step starts at 0")
  })

  for (to, fare) in @specials[origin].plain_list() { fares[to] = fare }
  fares
}

// Unpacks a table's rows.
pub type Rows {
  specials: [Exceptions],
  predictor: Predictor,
  workspace: Workspace,
  fares: List<u32>,
}

pub fn PackedTable.rows(self) -> Rows {
  Rows {
    specials: @specials,
    predictor: Predictor.new(@railway, @tariff.steps()),
    workspace: Workspace.new(@names.size),
    fares: List.filled(padded(@names.size), 0),
  }
}

pub fn Rows.from(edit self, origin: Size) -> edit [u32] {
  @predictor.predict(origin, edit @fares)
  edit fares = @fares[..@specials.size]
  @workspace.restore(@specials[origin], edit fares)
  fares
}

pub type Packer {
  railway: Frozen<Railway>,
  predictor: Predictor,
  workspace: Workspace,
  census: Census,  // It's only taken if the predictor has a ruler.
  rows: List<Exceptions>,
  origins: List<Size> = [],  // Those of the rows that have come.
  next_guess: Size = sample_size,
}

pub fn Packer.new(take railway: Railway) -> Packer {
  count = railway.labels.size
  shared = Frozen.of(railway)
  Packer {
    railway: shared,
    predictor: Predictor.new(shared, Tariff { bands: [], distance_count: 0 }.steps()),
    workspace: Workspace.new(count),
    census: Census.new(count),
    rows: List.filled(count, Exceptions.none_at_all()),
  }
}

// Takes each origin once, in any order. No fare may be above `max_yen`.
pub fn Packer.add_row(edit self, origin: Size, fares: [u32]) {
  require fares.size == @rows.size

  @workspace.find(origin, fares, edit @predictor)
  @rows[origin] = @workspace.pack()
  if @predictor.ruler is some(ruler) {
    @census.add_trips(origin, ruler)
    @census.add_misses(ruler, @workspace.destinations())
  }

  @origins.push(origin)
  if @origins.size == @next_guess { @guess_again() }
}

pub fn Packer.finish(take self, take names: List<Text>) -> PackedTable {
  require @origins.size == @rows.size, names.size == @rows.size

  tariff = match @predictor.ruler {
    some(ruler) => @learn_from_census(ruler)
    none => @learn_from_every_trip()
  }

  PackedTable { names, railway: @railway, tariff, specials: take @rows }
}

fn Packer.learn_from_every_trip(edit self) -> Tariff {
  var tallies = Tallies.new()
  all = List.filled_by(@rows.size, origin => Size(origin))
  @tally(all, edit tallies, _ => true)
  tariff = bands.learn(tallies)
  @repack(all, Predictor.new(@railway, tariff.steps()))
  tariff
}

// The best bands can differ from the guess only at the doubtful distances, which few rows have.
fn Packer.learn_from_census(edit self, take ruler: Ruler) -> Tariff {
  var (tallies, is_doubtful) = @census.settle(distance => @predictor.fare_at(distance))
  origins = @census.origins_in_doubt(is_doubtful, edit ruler)
  @tally(origins, edit tallies, distance => is_doubtful[distance])
  tariff = bands.learn(tallies)
  best = Predictor.new(@railway, tariff.steps())

  // The other rows stay as they are, so their fares would change if this weren't so.
  for distance, is_in_doubt in is_doubtful {
    if is_in_doubt or @census.trips_at(distance) == 0 { continue }
    if best.fare_at(u32(distance)) != @predictor.fare_at(u32(distance)) {
      panic("the best bands charge what was guessed at each settled distance")
    }
  }

  @repack(origins, best)
  tariff
}

// Guesses come ever further apart, and end while it's still cheap to pack the rows again.
fn Packer.guess_again(edit self) {
  exception_count = @origins.sum(origin => @rows[origin].size())
  if exception_count * usual_fares_per_exception > @origins.size * @rows.size {
    var tallies = Tallies.new()
    sample = List.filled_by(sample_size, at => @origins[at * @origins.size / sample_size])
    @tally(sample, edit tallies, _ => true)
    @repack(@origins, Predictor.new(@railway, bands.learn(tallies).steps()))
  }

  if 8 * @origins.size <= @rows.size { @next_guess = 4 * @origins.size }
}

fn Packer.tally(edit self, origins: [Size], edit tallies: Tallies, is_wanted: fn(u32) -> Bool) {
  var fares = List.filled(padded(@rows.size), u32(0))
  for origin in origins {
    @predictor.predict(origin, edit fares)
    @workspace.restore(@rows[origin], edit fares)
    @predictor.each_trip(fares, (distance, fare) => {
      if is_wanted(distance) { tallies.add(distance, fare, 1) }
    })
  }
}

// Changes to another predictor, which has to agree with the old one on every other row that has
// come. The census is left with the misses in these rows alone.
fn Packer.repack(edit self, origins: [Size], take predictor: Predictor) {
  @census.forget_misses()
  var fares = List.filled(padded(@rows.size), u32(0))
  for origin in origins {
    @predictor.predict(origin, edit fares)
    @workspace.restore(@rows[origin], edit fares)
    @workspace.find(origin, fares[..@rows.size], edit predictor)
    @rows[origin] = @workspace.pack()
    if predictor.ruler is some(ruler) { @census.add_misses(ruler, @workspace.destinations()) }
  }

  @predictor = predictor
}
