import server/scenarios { CommandResult, read_file_bytes, run_command, write_file }
import ./railways { branched, branched_columns, lettered, straight }
import ./scenes { file_error, refused, regional_build, with_built_image, with_inputs }

test "lines may end either way, be blank or be quoted, and the last needs no ending"
    with scenarios {
  with_built_image(lettered, () => {
    ending = each("\n", "\r\n", "\n\r\n")
    lines = [",A,B,C", "B,190,140,190", each("A,140,190,400", `"A",140,"190",400`), "C,240,190,140"]
    write_file("other.csv", lines.join(ending))
    expect run_command("verify gate.img other.csv").stdout == "All 9 fares match.\n"

    write_file("other.csv", "{lines.join(ending)}x\n")
    expect run_command("verify gate.img other.csv").stderr
      .starts_with("faregate: other.csv:{3 * ending.count("\n") + 1}: the fare from C to C isn't")
  })
}

test "a mistake in the regions comes after any in the table or the map" with scenarios {
  with_built_image(lettered, () => {
    built = read_file_bytes("gate.img")
    expect run_command(regional_build) == file_error("regions.csv", "no such file or folder")

    write_file("map.csv", straight.map)
    write_file("fares.csv", straight.fares)
    write_file("regions.csv", "station,region\nAoi,East\n")
    expect run_command(regional_build) == refused("regions.csv: there's no row for Kita")
    write_file("regions.csv", "station,region\nAoi,East\nAoi,West\n")
    expect run_command(regional_build) == refused("regions.csv:3: there are two rows for Aoi")
    write_file("map.csv", "{straight.map}Aoi,Aoi,1")
    expect run_command(regional_build) == refused("map.csv:4: the track joins Aoi to itself")
    write_file("fares.csv", "{straight.fares}\nAoi,1,2,3")
    expect run_command(regional_build) == refused("fares.csv:5: there are two rows for Aoi")
    expect read_file_bytes("gate.img") == built
  })
}

// Saves a railway of two stations, with every name in quotes, and builds its image.
fn build_with_names(first: Str, second: Str) -> CommandResult {
  (a, b) = (quoted(first), quoted(second))
  write_file("map.csv", "from,to,km\n{a},{b},1\n")
  write_file("fares.csv", ",{a},{b}\n{a},1,2\n{b},3,4\n")
  run_command("build map.csv fares.csv --out gate.img")
}

fn quoted(name: Str) -> Text { "\"{name.replace("\"", "\"\"")}\"" }

test "a name that starts with a byte-order mark is refused" with scenarios {
  with_built_image(lettered, () => {
    expect build_with_names("\u{feff}A", "B")
      == refused("fares.csv:1: the name in column 2 starts with a byte-order mark")
  })
}

// Characters that some reader of lines, of CSV or of arguments treats specially.
const odd_chars: List<Text> = [
  "",
  " ",
  ",",
  "\"",
  "-",
  "\t",
  "\r",
  "\u{85}",
  "\u{a0}",
  "\u{200b}",
  "\u{2028}",
  "\u{3000}",
  "\u{feff}",
  "\u{fffd}",
  "東",
]

test "any name is refused in the header, or else finds its own fares" with scenarios {
  set_time_limit(120s)
  odd = each(odd_chars)
  with_built_image(lettered, () => {
    for name in ["{odd}B", "B{odd}", "{odd}{odd}A{odd}A"] {
      for (first, second) in [(name[..], "A"), ("A", name[..])] {
        built = build_with_names(first, second)
        if built.exit_code != 0 {
          expect built.exit_code == 1
            and built.stderr.starts_with("faregate: fares.csv:1: the name")
          expect odd is "\t" | "\r" | "\u{85}" | "\u{2028}" or name.starts_with("\u{feff}")
          continue
        }

        expect run_command("fare -- gate.img '{first}' '{second}'").stdout == "2\n"
        expect run_command("explain -- gate.img '{second}' '{first}'").stdout
          .starts_with("{second} to {first} costs ¥3,")
      }
    }
  })
}

test "a table's first cell may have line breaks, which count as lines" with scenarios {
  with_inputs(branched, () => {
    table = branched_columns.replace("190", "200")
    write_file("corner.csv", "\"to\nfrom\"{table}")
    write_file("windows.csv", "\"to, \"\"yen\"\"\n\nfrom\"{table}".replace("\n", "\r\n"))
    write_file("bad.csv", "\"to\nfrom\"{table.replace("Kita,200,140", "Kita,200,x")}")
    expect run_command("build map.csv corner.csv --out corner.img --quiet") == CommandResult {}
    expect run_command("verify corner.img windows.csv")
      == CommandResult { stdout: "All 16 fares match.\n" }
    expect run_command("build map.csv bad.csv --out corner.img") == refused(
      "bad.csv:4: the fare from Kita to Kita isn't a whole number of yen from 0 to 16,777,215"
    )
  })
}

table CornerPiece | text: Str {
  word            | "to 東"
  comma           | ","
  quote           | "\""
  line_feed       | "\n"
  windows_break   | "\r\n"
  carriage_return | "\r"
  line_separator  | "\u{2028}"
  byte_order_mark | "\u{feff}"
  row             | "\nAoi,1,2,3,4\n"
}

test "whatever a quoted first cell holds, it only moves the later lines down" (
  pieces: List<CornerPiece>,
  has_mark: Bool,
  has_blank_line: Bool,
) with scenarios {
  set_time_limit(120s)
  start = "{if has_mark { "\u{feff}" } else { "" }}{if has_blank_line { "\n" } else { "" }}"
  corner = "{start}{quoted(pieces.map(piece => piece.text).join(""))}"
  (first_line, last_line) = (1 + start.count("\n"), 1 + corner.count("\n"))
  with_inputs(branched, () => {
    write_file("t.csv", "{corner}{branched_columns}")
    expect run_command("build map.csv fares.csv --out plain.img --quiet") == CommandResult {}
    expect run_command("build map.csv t.csv --out gate.img --quiet") == CommandResult {}
    expect read_file_bytes("gate.img") == read_file_bytes("plain.img")
    expect run_command("verify gate.img t.csv") == CommandResult { stdout: "All 16 fares match.\n" }

    for (text, line, message) in [
      ("{corner}{branched_columns}Umi,1,2,3,4", last_line + 5, "there are two rows for Umi"),
      ("{corner},Aoi,Aoi\n", last_line, "there are two columns for Aoi"),
      ("{corner}\n", last_line, "the header names no stations"),
      ("{corner},\"A\noi\"\n\"A\noi\",140\n", last_line, "a quote isn't closed"),
      ("{corner[..corner.size - 1]}{branched_columns}", first_line, "a quote isn't closed"),
    ] {
      write_file("t.csv", text)
      for arguments in ["build map.csv t.csv --out gate.img", "verify gate.img t.csv"] {
        expect run_command(arguments) == refused("t.csv:{line}: {message}")
      }
    }
  })
}
