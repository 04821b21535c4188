// The `fare` command, which prints one trip's fare.
import cli
import io
import ../gate
import ../image as images { Damaged }
import ../skim
import ../units { Yen }
import ./image_file { station_number }
import ./refusal { Refusal }

pub fn run(source: cli.File, from: Str, to: Str) {
  claim before io.write_stdout(line) {
    any find_fare(file, origin, destination) returned fare {
      file.path() == source.path() and origin == from and destination == to and line == "{fare}\n"
    }
  }

  io.write_stdout("{find_fare(source, from, to)}\n")
}

fn find_fare(source: cli.File, from: Str, to: Str) -> Yen {
  // If the file stays as it is, there's a fare only if its checksum is right, and it's the gate's.
  claim never uses files except [files.read]
  claim every bytes: List<u8> {
    if succeeds and io.holds(source.path().display(), bytes) and skim.has_read_from(bytes) {
      skim.is_fare_in(bytes, from, to, result)
    }
  }

  claim never panics

  file = io.open(source.path())
  if skim_fare(file, from, to) is some(fare) { return fare }

  whole = file.read_all()
  {
    image = images.open(whole)
    gate.fare(image, station_number(image, from), station_number(image, to))
      else fail Damaged.inconsistent
  } catch Damaged(reason) {
    fail Refusal.of_image(source, reason)
  }
}

// Returns none for a pipe, or a file that changed or couldn't be read. Reading it whole then gives
// the fare, or says what's wrong.
fn skim_fare(file: io.File, from: Str, to: Str) -> Yen? {
  claim every bytes: List<u8> {
    if result is some(fare) and io.holds(file.name, bytes) and skim.has_read_from(bytes) {
      skim.is_fare_in(bytes, from, to, fare)
    }
  }

  file.fail_if_changed(() => {
    skim.fare(file.size(), from, to, (at, edit into) => read_fully(file, at, edit into))
  }) catch _ {
    none
  }
}

fn read_fully(file: io.File, at: Int, edit into: [u8]) {
  claim every bytes: List<u8> {
    if succeeds and into.size > 0 and io.holds(file.name, bytes) { appears_at(bytes, into, at) }
  }

  if file.read_at(at, edit into) < into.size { fail file.error(:changed) }
}
