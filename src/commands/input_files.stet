// Reads the files that a build starts from.
import cli
import io
import ../fares
import ../labels { Railway }
import ../packed { PackedTable, Packer }
import ../regions
import ../tracks
import ./refusal { Refusal }

pub data InputFiles { map: cli.File, fares: cli.File, regions: cli.File? }

pub fn InputFiles.any_path(self, matches: fn(Path) -> Bool fails io.Error) -> Bool {
  matches(@map.path())
    or matches(@fares.path())
    or (@regions is some(file) and matches(file.path()))
}

// The map and the regions are needed as soon as the header has named the stations, but a mistake in
// those is reported only if the fares have none.
pub fn InputFiles.read_table(self) -> PackedTable {
  claim if succeeds {
    any fares.Reader.finish returned table {
      result.names == table.names and result.supplied == table.rows
    }
  }

  map = read_input(@map)
  regions_input: Input? = if @regions is some(file) { read_input(file) } else { none }
  var source = io.reader(@fares.path()), reader = fares.Reader.new()
  var packer: Packer? = none, railway_error: Refusal? = none
  loop {
    invariant if packer is some(packing) {
      not reader.names.is_empty()
        and packing.supplied.size == reader.rows.size
        and every from, row in reader.rows {
          if reader.has_row[from] { packing.supplied[from] == row }
        }
    }

    match next_line(@fares, edit source, edit reader) else break {
      :ignored => {}
      :header => {
        packer = Packer.new(parse_railway(reader.names, map, regions_input))
      } catch e {
        railway_error = e
      }
      :row(origin) => if edit packer is some(rows) { rows.add_row(origin, reader.fares) }
    }
  }

  table = reader.finish() catch e { fail Refusal.of_input(@fares, e) }
  if railway_error is some(refusal) { fail refusal }
  (packer else panic("a table has a header")).finish(table.names)
}

data Input { file: cli.File, text: List<u8> }

fn read_input(file: cli.File) -> Input { Input { file, text: io.reader(file.path()).read_all() } }

fn parse_railway(names: [Text], map: Input, regions_input: Input?) -> Railway {
  all_tracks = tracks.parse(map.text, names) catch e { fail Refusal.of_input(map.file, e) }
  given = regions_input else return Railway.new(names.size, all_tracks)
  found = regions.parse(given.text, names) catch e { fail Refusal.of_input(given.file, e) }
  Railway.new(names.size, all_tracks, found)
}

// Gives the reader the next line of a fare table, or returns none at its end.
pub fn next_line(file: cli.File, edit source: io.Reader, edit reader: fares.Reader) -> fares.Line? {
  claim if succeeds { reader.follows(old reader, result else :ignored) }

  _ = source.fill(reader.likely_row_size())
  if reader.add_row_from(source.buffered()) is some((row, size)) {
    source.skip(size)
    return row
  }

  line = try source.read_line()
  reader.add_line(line) catch e { fail Refusal.of_input(file, e) }
}
