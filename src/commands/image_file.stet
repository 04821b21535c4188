// What the commands that read an image have in common.
import cli
import io
import ../fares
import ../image as images { Damaged, Image }
import ./refusal { Refusal }

pub fn with_image(file: cli.File, work: fn(Image) fails Damaged | Refusal | io.Error) {
  // Only a table of more than 2^56 lines could overflow their count.
  claim never panics except [fares.Reader.count_line]

  bytes = io.open(file.path()).read_all()
  work(images.open(bytes)) catch Damaged(reason) { fail Refusal.of_image(file, reason) }
}

pub fn station_number(image: Image, name: Str) -> Size {
  image.names.find(name) else fail Refusal { message: "the image has no station \"{name}\"" }
}
