// The `explain` command, which shows each read of one trip's lookup.
import cli
import io
import ../explain
import ../image { Image }
import ./image_file { station_number, with_image }

pub fn run(file: cli.File, from: Str, to: Str) {
  with_image(file, image => print_explanation(image, from, to))
}

fn print_explanation(image: Image, from: Str, to: Str) {
  claim before io.write_stdout(printed) {
    any explain.trip(_, origin, destination) returned text {
      image.names.get(origin) == from and image.names.get(destination) == to and printed == text
    }
  }

  claim never panics

  io.write_stdout(explain.trip(image, station_number(image, from), station_number(image, to)))
}
