import server/scenarios { run_command, write_file }
import ./railways { lettered, regional, straight }
import ./scenes { expect_failure, on_host, raised_build, refused, with_built_image }

test "the image never overwrites an input" with scenarios {
  (railway, name) = each((lettered, "map.csv"), (lettered, "fares.csv"), (regional, "regions.csv"))
  with_built_image(railway, () => {
    expect_failure(
      "build map.csv fares.csv {railway.options} --out ./{name}",
      refused("./{name}: the image would overwrite an input"),
    )
  })
}

type Situation = new_fares | repeat | first_build | bad_table | missing_input

test "a backup that is an input is always refused, and no file changes" with scenarios {
  situation = each(Situation.all)
  input: Path = each("map.csv", "raised.csv", "regions.csv")
  building = "{raised_build} --regions regions.csv"
  with_built_image(straight, () => {
    write_file("folder/notes.txt", "")
    on_host(() => file_details.make_symlink(input, "link"))
    match situation {
      :new_fares => {}
      :repeat => expect run_command(building).exit_code == 0
      :first_build => on_host(() => io.remove("gate.img"))
      :bad_table => write_file("raised.csv", "from,Aoi\n")
      :missing_input => on_host(() => io.remove(input))
    }

    for name in ["", "./", "folder/../"].map(way => "{way}{input.display()}") + ["link"] {
      expect_failure(
        "{building} --backup {name}",
        refused("{name}: the backup would overwrite an input"),
      )
    }
  })
}
