// The supplied fare table, kept as distance bands and the fares that differ from them.
//
// The best bands aren't known until the last row has been read. So they're guessed from the first
// rows, and each row is packed against that guess as it comes. A poor guess costs time and memory,
// but loses nothing, and the rows are packed again once the best bands are known.
//
// Each pair of regions has its own bands, so each region's rows are guessed at by themselves.
import ./bands { Tallies, Tariff, steps_of }
import ./census { Census, avoids, counts_every_trip }
import ./exceptions { Exceptions, Workspace }
import ./labels { Railway }
import ./predictor { Predictor, FareStep, predicted_row, step_fare }
import ./units { Region, max_yen, pair_of }
import ./vectors { padded }

const sample_size = 32

// If more than one fare in this many is an exception, it's worth guessing again.
const usual_fares_per_exception = 16

pub type PackedTable {
  pub readonly names: List<Text>,
  pub readonly railway: Frozen<Railway>,
  pub readonly tariffs: List<Tariff>,  // Indexed by pair. They all have one `distance_count`.
  pub readonly specials: List<Exceptions>,  // Indexed by origin.
  pub readonly supplied: ProofOnly<List<List<u32>>>,  // The rows as they came.
}
  // Packing has lost no fare.
  claim @names.size == @railway.labels.size
    and @specials.size == @names.size
    and @supplied.size == @names.size
  claim are_all_yen(@supplied)
  claim every origin, row in @specials {
    row.are_between(@supplied[origin], predicted_row(@railway, steps_of(@tariffs), origin))
  }

spec fn are_all_yen(rows: [List<u32>]) -> Bool {
  every row in rows {
    every fare in row { fare <= max_yen }
  }
}

// Unpacks a table's rows.
pub type Rows { pub readonly table: read PackedTable, predictor: Predictor, workspace: Workspace }
  claim @predictor.railway == @table.railway and @predictor.steps == steps_of(@table.tariffs)

pub fn PackedTable.rows(self) -> Rows {
  claim result.table == self

  Rows {
    table: self,
    predictor: Predictor.new(@railway, steps_of(@tariffs)),
    workspace: Workspace.new(@names.size),
  }
}

pub fn Rows.from(edit self, origin: Size) -> List<u32> {
  require origin < @table.names.size
  claim @table == old @table and result == @table.supplied[origin]

  count = @table.names.size
  var fares = List.filled(padded(count), u32(0))
  @predictor.predict(origin, edit fares)
  fares.truncate(count)
  @workspace.restore(@table.specials[origin], edit fares)
  fares
}

// The origins of one region's rows that have come, and how many there will be at its next guess.
data Arrivals { origins: List<Size> = [], next_guess: Size = sample_size }

pub type Packer {
  pub readonly supplied: ProofOnly<List<List<u32>>>,  // The rows as they came.
  pub readonly has_row: List<Bool>,
  railway: Frozen<Railway>,
  predictor: Predictor,
  workspace: Workspace,
  census: Census?,  // It's a quicker way to the best bands, if the railway allows one.
  rows: List<Exceptions>,
  arrivals: List<Arrivals>,  // Indexed by region.
}
  claim @rows.size == @railway.labels.size
    and @has_row.size == @rows.size
    and @supplied.size == @rows.size
  claim @predictor.railway == @railway
  claim are_all_yen(@supplied)
  claim every origin, row in @rows {
    if @has_row[origin] {
      row.are_between(@supplied[origin], predicted_row(@railway, @predictor.steps, origin))
    }
  }
  claim if @census is some(census) {
    census.is_for(@railway) and every origin, has_come in @has_row {
      if has_come { census.has_counted(@railway, origin) }
    }
  }
  claim every method except [add_row] {
    @supplied == old @supplied and @has_row == old @has_row and @railway == old @railway
  }

pub fn Packer.new(take railway: Railway) -> Packer {
  claim result.has_row.size == railway.labels.size and not result.has_row.has(true)

  count = railway.labels.size
  shared = Frozen.of(railway)
  no_bands = Tariff { bands: [], distance_count: 0 }
  Packer {
    supplied: proof_only(range_list(0, count).map(_ => List<u32>())),
    has_row: List.filled(count, false),
    railway: shared,
    predictor: Predictor.new(shared, List.filled(shared.pair_count(), no_bands.steps())),
    workspace: Workspace.new(count),
    census: Census.new(shared),
    rows: List.filled(count, Exceptions.none_at_all()),
    arrivals: List.filled(shared.region_count, Arrivals {}),
  }
}

// Takes each origin once, in any order.
pub fn Packer.add_row(edit self, origin: Size, fares: [u32]) {
  require fares.size == @rows.size, origin < @rows.size
  proved require every fare in fares { fare <= max_yen }
  claim @supplied == (old @supplied).with_item_at(origin, fares)
  claim @has_row == (old @has_row).with_item_at(origin, true)

  @workspace.find(origin, fares, edit @predictor)
  @rows[origin] = @workspace.pack()
  if edit @census is some(census) {
    census.add_trips(origin, @predictor.distances.ruler())
    census.add_misses(@predictor.distances.ruler(), @workspace.destinations())
  }

  @supplied = proof_only(@supplied.with_item_at(origin, fares))
  @has_row[origin] = true
  region = @railway.labels[origin].region
  @arrivals[region].origins.push(origin)
  if @arrivals[region].origins.size == @arrivals[region].next_guess { @guess_again(region) }
}

pub fn Packer.finish(take self, take names: List<Text>) -> PackedTable {
  require names.size == @rows.size
  claim result.names == names and result.supplied == @supplied

  if @has_row.has(false) { panic("every row has come") }
  tariffs = match @census.take() {
    some(census) => @learn_from_census(census)
    none => @learn_from_every_trip()
  }

  PackedTable { names, railway: @railway, tariffs, supplied: @supplied, specials: take @rows }
}

fn Packer.learn_from_every_trip(edit self) -> List<Tariff> {
  claim @predictor.steps == steps_of(result)

  var tariffs = List<Tariff>()
  for region in 0..@railway.region_count {
    // Ties go by the order of the trips, which mustn't depend on that of the rows.
    tariffs.append(@learn_from(@arrivals[region].origins.sorted()))
  }

  distance_count = tariffs.map(tariff => tariff.distance_count).max() else panic("there's a pair")
  for edit tariff in tariffs { tariff.distance_count = distance_count }
  @repack(@has_row, Predictor.new(@railway, steps_of(tariffs)))
  tariffs
}

// Returns the bands to each region, from all the trips in some of one region's rows.
fn Packer.learn_from(edit self, origins: [Size]) -> List<Tariff> {
  var tallies = List.filled(@railway.region_count, Tallies.new(@railway.region_count))
  @tally(origins, edit tallies, _ => true)
  var tariffs = List<Tariff>()
  for own in take tallies { tariffs.push(bands.learn(own)) }
  tariffs
}

// The best bands can differ from the guess only at the doubtful distances, which few rows have.
fn Packer.learn_from_census(edit self, census: Census) -> List<Tariff> {
  proved require census.is_for(@railway)
  proved require every origin, has_come in @has_row {
    has_come and census.has_counted(@railway, origin)
  }

  claim @predictor.steps == steps_of(result)

  if not @railway.has_symmetric_table() { panic("a distance is the same both ways") }
  (settled, is_doubtful) = census.settle(distance => @predictor.fare_at(0, distance))
  var ruler = copy @predictor.distances.ruler()
  is_in_doubt = census.rows_in_doubt(is_doubtful, edit ruler)
  origins = List.filled_by(@rows.size, origin => Size(origin)).filter(origin => is_in_doubt[origin])
  var tallies: List<Tallies> = [settled]
  @tally(origins, edit tallies, distance => is_doubtful[distance])
  tariffs: List<Tariff> = [bands.learn(tallies.remove(0))]
  best = Predictor.new(@railway, steps_of(tariffs))

  // The other rows stay as they are, so their fares would change if this weren't so.
  if not @agrees_where_settled(census, best, is_doubtful) {
    panic("the best bands charge what was guessed at each settled distance")
  }

  @repack(is_in_doubt, best)
  tariffs
}

fn Packer.agrees_where_settled(self, census: Census, best: Predictor, is_doubtful: [Bool]) -> Bool {
  proved require @railway.has_one_region() and best.railway == @railway
  proved require @railway.is_two_way() and is_doubtful.size == census.distance_count()
  proved require every origin in 0..@rows.size { census.has_counted(@railway, origin) }
  claim every origin in 0..@rows.size {
    if result and avoids(is_doubtful, @railway, origin) {
      predicted_row(@railway, best.steps, origin)
        == predicted_row(@railway, @predictor.steps, origin)
    }
  }

  for distance, is_in_doubt in is_doubtful {
    // The two agree at each settled distance so far that has a trip.
    invariant every shorter in 0..distance {
      is_doubtful[shorter]
        or census.trips_at(shorter) == 0
        or step_fare(best.steps[0], shorter) == step_fare(@predictor.steps[0], shorter)
    }

    if is_in_doubt or census.trips_at(distance) == 0 { continue }
    if best.fare_at(0, u32(distance)) != @predictor.fare_at(0, u32(distance)) { return false }
  }

  // The distances that were skipped for having no trips are in no row, since the census missed
  // none.
  prove every origin in 0..@rows.size {
    every to in 0..@rows.size {
      distance = @railway.distance(origin, to)
      if avoids(is_doubtful, @railway, origin) {
        step_fare(best.steps[0], distance) == step_fare(@predictor.steps[0], distance)
      }
    }
  } by {
    counts_every_trip(census, @railway, origin, to)
  }

  true
}

// Guesses come ever further apart, and end while it's still cheap to pack the rows again.
fn Packer.guess_again(edit self, region: Region) {
  origins = @arrivals[region].origins
  exception_count = origins.sum(origin => @rows[origin].size())
  if exception_count * usual_fares_per_exception > origins.size * @rows.size {
    sample = List.filled_by(sample_size, at => origins[at * origins.size / sample_size])
    tariffs = @learn_from(sample)
    steps = with_tariffs_from(region, tariffs, @predictor.steps, @railway)
    is_chosen = List.filled_by(@rows.size, origin => {
      @has_row[origin] and @railway.labels[origin].region == region
    })

    @repack(is_chosen, Predictor.new(@railway, steps))
  }

  if 8 * origins.size * @railway.region_count <= @rows.size {
    @arrivals[region].next_guess = 4 * origins.size
  }
}

// Replaces the steps from one region to each of the regions.
fn with_tariffs_from(
  region: Region,
  tariffs: [Tariff],
  take steps: List<List<FareStep>>,
  railway: Railway,
) -> List<List<FareStep>> {
  require steps.size == railway.pair_count(), tariffs.size == railway.region_count
  claim every origin, label in railway.labels {
    label.region == region
      or predicted_row(railway, result, origin) == predicted_row(railway, old steps, origin)
  }

  first = pair_of(region, 0, railway.region_count)
  for to, tariff in tariffs { steps[first + to] = tariff.steps() }
  steps
}

// Adds each trip to the tallies of its destination's region.
fn Packer.tally(edit self, origins: [Size], edit tallies: [Tallies], is_wanted: fn(u32) -> Bool) {
  var fares = List.filled(padded(@rows.size), u32(0))
  for origin in origins {
    @predictor.predict(origin, edit fares)
    @workspace.restore(@rows[origin], edit fares)

    // It's a tenth quicker not to look up the regions if there's only one.
    if @railway.has_one_region() {
      edit only = tallies[0]
      @predictor.each_trip((to, distance) => {
        if is_wanted(distance) { only.add(distance, fares[to], 1) }
      })
    } else {
      labels = @railway.labels[..]
      @predictor.each_trip((to, distance) => {
        if is_wanted(distance) { tallies[labels[to].region].add(distance, fares[to], 1) }
      })
    }
  }
}

// Changes to another predictor, and packs the chosen rows again. Any census is left with the misses
// in those rows alone.
fn Packer.repack(edit self, is_chosen: [Bool], take predictor: Predictor) {
  require is_chosen.size == @rows.size
  proved require predictor.railway == @railway
  proved require every origin, has_come in @has_row {
    if is_chosen[origin] {
      has_come
    } else {
      not has_come
        or predicted_row(@railway, predictor.steps, origin)
          == predicted_row(@railway, @predictor.steps, origin)
    }
  }

  claim @predictor.steps == predictor.steps

  if edit @census is some(census) { census.forget_misses() }
  var all_fares = List.filled(padded(@rows.size), u32(0))
  for origin, is_due in is_chosen {
    if not is_due { continue }
    @predictor.predict(origin, edit all_fares)
    edit fares = all_fares[..is_chosen.size]
    @workspace.restore(@rows[origin], edit fares)
    @workspace.find(origin, fares, edit predictor)
    @rows[origin] = @workspace.pack()
    if edit @census is some(census) {
      census.add_misses(predictor.distances.ruler(), @workspace.destinations())
    }
  }

  @predictor = predictor
}
