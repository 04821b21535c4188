import server/scenarios { CommandResult, run_command, write_file }
import ./railways { by_distance, regional, straight }
import ./scenes { with_built_image }

test "bands lists each pair's, with the regions in their file's order" with scenarios {
  with_built_image(regional, () => {
    listed = """
      from_region,to_region,km,fare
      West,West,0.0,150
      West,West,6.0,210
      West,East,4.0,320
      West,East,10.0,1400
      East,West,4.0,300
      East,West,9.0,380
      East,East,0.0,140
      East,East,2.5,190
      East,East,5.0,240
      "Isles, North","Isles, North",0.0,100
      "Isles, North","Isles, North",1.2,120

      """

    expect run_command("bands gate.img") == CommandResult { stdout: listed }
  })
}

test "bands leaves the regions empty if the image has none" with scenarios {
  with_built_image(straight, () => {
    expect run_command("bands gate.img")
      == CommandResult { stdout: "from_region,to_region,km,fare\n,,0.0,140\n,,2.5,190\n" }
  })
}

test "a band that only one of a pair's trips pays is left out, and that trip is special"
    with scenarios {
  with_built_image(by_distance, () => {
    expect run_command("bands gate.img").stdout == """
      from_region,to_region,km,fare
      East,East,0.0,140
      East,East,2.5,190
      East,West,4.0,340
      West,East,4.0,340
      West,West,0.0,140

      """

    expect run_command("explain gate.img Aoi Yama").stdout == """
      Aoi to Yama costs ¥390, in 5 reads.

      read      byte  section           finding
         1        96  station labels    Aoi (station 0, region East) is at the junction Aoi
         2       128  station labels    Yama (station 2, region West) is 6.5 km from Aoi
         3       144  tile index        some trips between these neighborhoods have special fares
         4       156  exception blocks  this trip has one
         5       172  special fares     the special fare is ¥390

      This overrides the distance band's ¥340.

      """

    expect run_command("explain gate.img Yama Kita").stdout == """
      Yama to Kita costs ¥340, in 6 reads.

      read      byte  section           finding
         1       128  station labels    Yama (station 2, region West) is 6.5 km from Aoi
         2       112  station labels    Kita (station 1, region East) is 2.5 km from Aoi
         3       144  tile index        some trips between these neighborhoods have special fares
         4       156  exception blocks  this trip has none
                                        by Aoi: 6.5 + 2.5 = 9.0 km
                                        along their own line: 4.0 km
         5       224  band index        the shortest, 4.0 km, is in band 0 for West to East
         6       296  bands             4.0 km or more costs ¥340

      """
  })
}
