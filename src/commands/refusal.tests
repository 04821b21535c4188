import server/scenarios { run_command }
import ./railways { straight }
import ./scenes { raised_build, refused, with_inputs }

test "a refusal spells a path as it was typed, but for two that leave out a /./" with scenarios {
  with_inputs(straight, () => {
    expect run_command("build map.csv fares.csv --out ././map.csv")
      == refused("././map.csv: the image would overwrite an input")
    expect run_command("{raised_build} --backup ././gate.img")
      == refused("././gate.img: the backup and the image are the same file")
    expect run_command("bands ././map.csv") == refused("././map.csv: it isn't a fare image")
    expect run_command("build ././raised.csv raised.csv --out gate.img")
      == refused("././raised.csv:1: expected the header from,to,km")

    expect run_command("{raised_build} --backup ././map.csv")
      == refused("./map.csv: the backup would overwrite an input")
    expect run_command("invent --stations 5 --out ././.") == refused("./map.csv: it already exists")
  })
}
