// The `bands` command, which lists an image's distance bands.
import cli
import io
import ../listing
import ./image_file { with_image }

pub fn run(file: cli.File) {
  with_image(file, image => io.write_stdout(listing.csv(image)))
}
