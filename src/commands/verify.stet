// The `verify` command, which compares every fare in an image with a table.
import cli
import io
import ../exact { is_image_of }
import ../fares
import ../gate
import ../image { Damaged, Image }
import ../prices { charges }
import ../summary
import ../units { yen_text }
import ./image_file { with_image }
import ./input_files { next_line }
import ./refusal { Refusal }

pub fn run(file: cli.File, fares_file: cli.File) {
  with_image(file, image => compare(image, fares_file))
}

fn compare(image: Image, fares_file: cli.File) {
  // It reports a match only once it has read a whole table, all of whose fares the gate charges.
  claim before io.write_stdout(_) {
    any fares.Reader.finish returned table { is_image_of(image, table) }
  }

  claim if succeeds { io.write_stdout returned _ }
  claim never panics except [fares.Reader.count_line]

  var audit = exact.Audit.new(image), has_same_stations = false
  var source = io.reader(fares_file.path()), reader = fares.Reader.new()
  loop {
    invariant if has_same_stations {
      not reader.names.is_empty() and exact.has_same_stations(image, reader.names)
    }

    invariant match audit.first_mistake {
      some(mistake) => max(mistake.trip.from, mistake.trip.to) < image.names.size
      none => every from, row in reader.rows {
        if has_same_stations and reader.has_row[from] { charges(image, from, row) }
      }
    }

    match next_line(fares_file, edit source, edit reader) else break {
      :ignored => {}
      :header => has_same_stations = exact.has_same_stations(image, reader.names)
      :row(origin) => if has_same_stations { audit.add_row(origin, reader.fares) }
    }
  }

  _ = reader.finish() catch e { fail Refusal.of_input(fares_file, e) }
  if not has_same_stations {
    fail Refusal { message: "the image and the table don't list the same stations in one order" }
  }

  if audit.first_mistake is some(exact.Mistake { trip, supplied }) {
    charged = gate.fare(image, trip.from, trip.to) else fail Damaged.inconsistent
    fail Refusal {
      message: "from {image.names[trip.from]} to {image.names[trip.to]}, the image has "
        + "{yen_text(charged)} and the table has {yen_text(supplied)}",
    }
  }

  io.write_stdout("All {summary.counted(image.names.size * image.names.size, "fare")} match.\n")
}
