// Describes what an image holds, and where its bytes go.
import ./gate
import ./image { Image }
import ./layout { Section, band_size, block_size }

pub fn describe(image: Image, byte_count: Size) -> Text {
  stations = image.names.size
  trips = stations * stations
  specials = special_count(image)
  blocks = image.extent(:blocks).size / block_size
  bands = image.extent(:bands).size / band_size

  var text = "{counted(stations, "station")} and {counted(image.junction_names.size, "junction")}"
  if not image.region_names.is_empty() {
    text.add(", in {counted(image.region_names.size, "region")}")
  }

  text.push('\n')
  text.add("{counted(trips, "fare")}: {(trips - specials).with_commas()} from ")
  text.add("{counted(bands, "band")}, and {specials.with_commas()} special ")
  text.add("in {counted(blocks, "block")}\n")

  var overhead = byte_count
  for section in Section.all {
    text.add(size_row(section.title, image.extent(section).size))
    overhead -= image.extent(section).size
  }

  text.add(size_row("header and checksum", overhead))
  text.add("{counted(byte_count, "byte")}, or {(F64(8 * byte_count) / F64(trips)).to_fixed(2)} ")
  text.add("bits a fare. No lookup takes more than {gate.max_reads} reads.\n")
  text
}

fn special_count(image: Image) -> Int {
  var count = 0
  for offset in 0..image.extent(:blocks).size by block_size {
    block = image.read(:blocks, offset) else panic("the offset is inside the section")
    count += block.load_le64(0).count_ones()
  }

  count
}

fn size_row(title: Str, size: Int) -> Text {
  "  {title.pad_end(20)}{size.with_commas().pad_start(12)}\n"
}

pub fn counted(count: Int, noun: Str) -> Text {
  "{count.with_commas()} {noun}{if count == 1 { "" } else { "s" }}"
}
