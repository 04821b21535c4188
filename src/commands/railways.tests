// The small railways that the commands' tests run on.

// A scene saves each text in a file of its name, such as raised.csv.
pub data Sample {
  map: Text,
  fares: Text,
  raised: Text? = none,  // A later table, in which some fares are higher.
  regions: Text? = none,
  options: Text = "",  // What its image is built with.
}

// Its table is written as a spreadsheet might, with a byte-order mark and Windows line endings.
pub const lettered = Sample {
  map: "from,to,km\nA,B,2.5\nB,C,2.5\n",
  fares: "\u{feff},A,B,C\r\nA,140,190,400\r\nB,190,140,190\r\nC,240,190,140\r\n",
  raised: ",A,B,C\nA,140,190,400\nB,190,140,190\nC,241,190,140\n",
}

// README.md's railway. Its table has no ending on its last line.
pub const straight = Sample {
  map: "from,to,km\nAoi,Kita,2.5\nKita,Yama,4\n",
  fares: "from,Aoi,Kita,Yama\nAoi,140,190,390\nKita,190,140,340\nYama,240,190,140",
  raised: "from,Aoi,Kita,Yama\nAoi,150,200,400\nKita,200,150,350\nYama,250,200,150\n",
  regions: "station,region\nAoi,East\nKita,East\nYama,West\n",
}

// The same line, in regions, with fares that all follow distance.
pub const by_distance = Sample {
  ..straight,
  fares: "from,Aoi,Kita,Yama\nAoi,140,190,390\nKita,190,140,340\nYama,390,340,140\n",
  raised: "from,Aoi,Kita,Yama\nYama,400,340,140\nKita,190,140,350\nAoi,140,190,390\n",
  options: "--regions regions.csv",
}

// The same line with a branch, so that the order of its tracks could change its image.
pub const branched = Sample {
  map: "{straight.map}Kita,Umi,3\n",
  fares: "from{branched_columns}",
  raised: "from{branched_columns.replace("190", "200")}",
}

// Its table without the first cell.
pub const branched_columns = """
  ,Aoi,Kita,Yama,Umi
  Aoi,140,190,390,340
  Kita,190,140,340,190
  Yama,390,340,140,390
  Umi,340,190,390,140

  """

// It has three regions, and no track reaches one of them from the others.
pub const regional = Sample {
  map: """
    from,to,km
    Aoi,Kita,2.5
    Kita,Yama,2.5
    Yama,Sato,4.0
    Sato,Umi,3.0
    Umi,Hama,3.0
    Oki,Saki,1.2
    """,
  fares: """
    from,Aoi,Kita,Yama,Sato,Umi,Hama,Oki,Saki
    Aoi,140,190,240,380,200,380,900,900
    Kita,190,140,190,300,380,380,900,900
    Yama,240,190,140,300,300,380,900,900
    Sato,320,320,320,150,150,210,900,900
    Umi,1400,320,320,150,150,150,900,900
    Hama,1400,1400,1400,210,150,150,900,900
    Oki,900,900,900,900,900,900,100,120
    Saki,900,900,900,900,900,900,120,100
    """,
  regions: """
    station,region
    Hama,West
    Aoi,East
    Oki,"Isles, North"
    Yama,East
    Sato,West
    Saki,"Isles, North"
    Kita,East
    Umi,West
    """,
  options: "--regions regions.csv",
}
