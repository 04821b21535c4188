// The supplied fare table, kept as distance bands and the fares that differ from them.
//
// The best bands aren't known until the last row has been read. So they're guessed from the first
// rows, and each row is packed against that guess as it comes. A poor guess costs time and memory,
// but loses nothing, and the rows are packed again once the best bands are known.
import ./bands { Tallies, Tariff }
import ./census { Census, avoids, counts_every_trip }
import ./exceptions { Exceptions, Workspace }
import ./labels { Railway }
import ./predictor { Predictor, predicted_row, step_fare }
import ./ruler { Ruler }
import ./units { max_yen }
import ./vectors { padded }

const sample_size = 32

// If more than one fare in this many is an exception, it's worth guessing again.
const usual_fares_per_exception = 16

pub type PackedTable {
  pub readonly names: List<Text>,
  pub readonly railway: Frozen<Railway>,
  pub readonly tariff: Tariff,
  pub readonly specials: List<Exceptions>,            // Indexed by origin.
  pub readonly supplied: ProofOnly<List<List<u32>>>,  // The rows as they came.
}
  // Packing has lost no fare.
  claim @names.size == @railway.labels.size
    and @specials.size == @names.size
    and @supplied.size == @names.size
  claim are_all_yen(@supplied)
  claim every origin, row in @specials {
    row.are_between(@supplied[origin], predicted_row(@railway, @tariff.steps(), origin))
  }

spec fn are_all_yen(rows: [List<u32>]) -> Bool {
  every row in rows {
    every fare in row { fare <= max_yen }
  }
}

// Says what the table holds, with no vectors or caches. It's for tests.
pub fn PackedTable.plain_row(self, origin: Size) -> List<u32> {
  steps = @tariff.steps()
  var fares = @railway.distances_from(origin).map(distance => {
    steps.last_where(step => step.start <= distance)?.fare else panic("a step starts at 0")
  })

  for (to, fare) in @specials[origin].plain_list() { fares[to] = fare }
  fares
}

// Unpacks a table's rows.
pub type Rows { pub readonly table: read PackedTable, predictor: Predictor, workspace: Workspace }
  claim @predictor.railway == @table.railway and @predictor.steps == @table.tariff.steps()

pub fn PackedTable.rows(self) -> Rows {
  claim result.table == self

  Rows {
    table: self,
    predictor: Predictor.new(@railway, @tariff.steps()),
    workspace: Workspace.new(@names.size),
  }
}

pub fn Rows.from(edit self, origin: Size) -> List<u32> {
  require origin < @table.names.size
  claim @table == old @table and result == @table.supplied[origin]

  count = @table.names.size
  var fares = List.filled(padded(count), u32(0))
  @predictor.predict(origin, edit fares)
  fares.truncate(count)
  @workspace.restore(@table.specials[origin], edit fares)
  fares
}

pub type Packer {
  pub readonly supplied: ProofOnly<List<List<u32>>>,  // The rows as they came.
  pub readonly has_row: List<Bool>,
  railway: Frozen<Railway>,
  predictor: Predictor,
  workspace: Workspace,
  census: Census,  // It's only taken if the predictor has a ruler.
  rows: List<Exceptions>,
  origins: List<Size> = [],  // Those of the rows that have come.
  next_guess: Size = sample_size,
}
  claim @rows.size == @railway.labels.size
    and @has_row.size == @rows.size
    and @supplied.size == @rows.size
  claim @predictor.railway == @railway and @census.longest.size == @rows.size
  claim are_all_yen(@supplied)
  claim every origin, row in @rows {
    if @has_row[origin] {
      row.are_between(@supplied[origin], predicted_row(@railway, @predictor.steps, origin))
    }
  }
  claim every origin, has_come in @has_row {
    if has_come and @predictor.ruler is not none { @census.has_counted(@railway, origin) }
  }
  claim every method except [add_row] {
    @supplied == old @supplied and @has_row == old @has_row and @railway == old @railway
  }

pub fn Packer.new(take railway: Railway) -> Packer {
  claim result.has_row.size == railway.labels.size and not result.has_row.has(true)

  count = railway.labels.size
  shared = Frozen.of(railway)
  Packer {
    supplied: proof_only(range_list(0, count).map(_ => List<u32>())),
    has_row: List.filled(count, false),
    railway: shared,
    predictor: Predictor.new(shared, Tariff { bands: [], distance_count: 0 }.steps()),
    workspace: Workspace.new(count),
    census: Census.new(count),
    rows: List.filled(count, Exceptions.none_at_all()),
  }
}

// Takes each origin once, in any order.
pub fn Packer.add_row(edit self, origin: Size, fares: [u32]) {
  require fares.size == @rows.size, origin < @rows.size
  proved require every fare in fares { fare <= max_yen }
  claim @supplied == (old @supplied).with_item_at(origin, fares)
  claim @has_row == (old @has_row).with_item_at(origin, true)

  @workspace.find(origin, fares, edit @predictor)
  @rows[origin] = @workspace.pack()
  if @predictor.ruler is some(ruler) {
    @census.add_trips(origin, ruler)
    @census.add_misses(ruler, @workspace.destinations())
  }

  @supplied = proof_only(@supplied.with_item_at(origin, fares))
  @has_row[origin] = true
  @origins.push(origin)
  if @origins.size == @next_guess { @guess_again() }
}

pub fn Packer.finish(take self, take names: List<Text>) -> PackedTable {
  require names.size == @rows.size
  claim result.names == names and result.supplied == @supplied

  if @has_row.has(false) { panic("every row has come") }
  tariff = match @predictor.ruler {
    some(ruler) => @learn_from_census(ruler)
    none => @learn_from_every_trip()
  }

  PackedTable { names, railway: @railway, tariff, supplied: @supplied, specials: take @rows }
}

fn Packer.learn_from_every_trip(edit self) -> Tariff {
  claim @predictor.steps == result.steps()

  var tallies = Tallies.new()
  @tally(List.filled_by(@rows.size, origin => Size(origin)), edit tallies, _ => true)
  tariff = bands.learn(tallies)
  @repack(@has_row, Predictor.new(@railway, tariff.steps()))
  tariff
}

// The best bands can differ from the guess only at the doubtful distances, which few rows have.
fn Packer.learn_from_census(edit self, take ruler: Ruler) -> Tariff {
  proved require @predictor.ruler is not none and ruler.railway == @railway
  proved require every has_come in @has_row { has_come }
  claim @predictor.steps == result.steps()

  if not @railway.has_symmetric_table() { panic("a distance is the same both ways") }
  var (tallies, is_doubtful) = @census.settle(distance => @predictor.fare_at(distance))
  is_in_doubt = @census.rows_in_doubt(is_doubtful, edit ruler)
  origins = List.filled_by(@rows.size, origin => Size(origin)).filter(origin => is_in_doubt[origin])
  @tally(origins, edit tallies, distance => is_doubtful[distance])
  tariff = bands.learn(tallies)
  best = Predictor.new(@railway, tariff.steps())

  // The other rows stay as they are, so their fares would change if this weren't so.
  if not @agrees_where_settled(best, is_doubtful) {
    panic("the best bands charge what was guessed at each settled distance")
  }

  @repack(is_in_doubt, best)
  tariff
}

fn Packer.agrees_where_settled(self, best: Predictor, is_doubtful: [Bool]) -> Bool {
  proved require @railway.is_two_way() and is_doubtful.size == @census.distance_count()
  proved require every origin in 0..@rows.size { @census.has_counted(@railway, origin) }
  claim every origin in 0..@rows.size {
    if result and avoids(is_doubtful, @railway, origin) {
      predicted_row(@railway, best.steps, origin)
        == predicted_row(@railway, @predictor.steps, origin)
    }
  }

  for distance, is_in_doubt in is_doubtful {
    // The two agree at each settled distance so far that has a trip.
    invariant every shorter in 0..distance {
      is_doubtful[shorter]
        or @census.trips_at(shorter) == 0
        or step_fare(best.steps, shorter) == step_fare(@predictor.steps, shorter)
    }

    if is_in_doubt or @census.trips_at(distance) == 0 { continue }
    if best.fare_at(u32(distance)) != @predictor.fare_at(u32(distance)) { return false }
  }

  // The distances that were skipped for having no trips are in no row, since the census missed
  // none.
  prove every origin in 0..@rows.size {
    every to in 0..@rows.size {
      distance = @railway.distance(origin, to)
      if avoids(is_doubtful, @railway, origin) {
        step_fare(best.steps, distance) == step_fare(@predictor.steps, distance)
      }
    }
  } by {
    counts_every_trip(@census, @railway, origin, to)
  }

  true
}

// Guesses come ever further apart, and end while it's still cheap to pack the rows again.
fn Packer.guess_again(edit self) {
  exception_count = @origins.sum(origin => @rows[origin].size())
  if exception_count * usual_fares_per_exception > @origins.size * @rows.size {
    var tallies = Tallies.new()
    sample = List.filled_by(sample_size, at => @origins[at * @origins.size / sample_size])
    @tally(sample, edit tallies, _ => true)
    @repack(@has_row, Predictor.new(@railway, bands.learn(tallies).steps()))
  }

  if 8 * @origins.size <= @rows.size { @next_guess = 4 * @origins.size }
}

fn Packer.tally(edit self, origins: [Size], edit tallies: Tallies, is_wanted: fn(u32) -> Bool) {
  claim @census == old @census and (@predictor.ruler is none) == (old @predictor.ruler is none)

  var fares = List.filled(padded(@rows.size), u32(0))
  for origin in origins {
    @predictor.predict(origin, edit fares)
    @workspace.restore(@rows[origin], edit fares)
    @predictor.each_trip(fares, (distance, fare) => {
      if is_wanted(distance) { tallies.add(distance, fare, 1) }
    })
  }
}

// Changes to another predictor, and packs the chosen rows again. The census is left with the misses
// in those rows alone.
fn Packer.repack(edit self, is_chosen: [Bool], take predictor: Predictor) {
  require is_chosen.size == @rows.size, (predictor.ruler is none) == (@predictor.ruler is none)
  proved require predictor.railway == @railway
  proved require every origin, has_come in @has_row {
    if is_chosen[origin] {
      has_come
    } else {
      not has_come
        or predicted_row(@railway, predictor.steps, origin)
          == predicted_row(@railway, @predictor.steps, origin)
    }
  }

  claim @predictor.steps == predictor.steps

  spec given = predictor
  @census.forget_misses()
  var all_fares = List.filled(padded(@rows.size), u32(0))
  for origin, is_due in is_chosen {
    invariant every other in 0..origin {
      if @has_row[other] {
        @rows[other].are_between(@supplied[other], predicted_row(@railway, given.steps, other))
      }
    }

    if not is_due { continue }
    @predictor.predict(origin, edit all_fares)
    edit fares = all_fares[..is_chosen.size]
    @workspace.restore(@rows[origin], edit fares)
    @workspace.find(origin, fares, edit predictor)
    @rows[origin] = @workspace.pack()
    if predictor.ruler is some(ruler) { @census.add_misses(ruler, @workspace.destinations()) }
  }

  @predictor = predictor
}
