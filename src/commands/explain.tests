import server/scenarios { run_command }
import ./railways { lettered, regional }
import ./scenes { refused, with_built_image }

test "explain takes the same stations as fare" with scenarios {
  with_built_image(lettered, () => {
    expect run_command("explain gate.img A C").stdout.starts_with("A to C costs ¥400, in 6 reads.")
    expect run_command("explain gate.img Z A") == refused("the image has no station \"Z\"")
  })
}

test "explain names the regions, and numbers a band within its pair" with scenarios {
  with_built_image(regional, () => {
    // The next band in the image is another pair's, and so doesn't end this one.
    expect run_command("explain gate.img Aoi Hama").stdout == """
      Aoi to Hama costs ¥380, in 6 reads.

      read      byte  section           finding
         1        96  station labels    Aoi (station 0, region East) is at the junction Aoi
         2       176  station labels    Hama (station 5, region West) is 15.0 km from Aoi
         3       224  tile index        some trips between these neighborhoods have special fares
         4       236  exception blocks  this trip has none
                                        by Aoi: 0.0 + 15.0 = 15.0 km
         5       397  band index        the shortest, 15.0 km, is in band 1 for East to West
         6       629  bands             9.0 km or more costs ¥380

      """

    expect run_command("explain gate.img Sato Yama").stdout.lines().last_items(2) == [
      "   5       301  band index        the shortest, 4.0 km, is in band 0 for West to East",
      "   6       605  bands             from 4.0 km to under 10.0 km costs ¥320",
    ]

    expect run_command("explain gate.img Aoi Umi").stdout.ends_with("the distance band's ¥380.\n")
    expect run_command("explain gate.img Aoi Oki").stdout.ends_with("so no band applies.\n")
  })
}
