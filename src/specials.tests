import ./bands { Band }
import ./tracks { Track }

fn flat_table(count: Size) -> FareTable {
  FareTable {
    names: List.filled_by(count, number => "{number}"),
    rows: List.filled(count, List.filled(count, Yen(200))),
  }
}

fn flat_tariff() -> Tariff {
  Tariff { bands: [Band { start: 0, fare: 200 }], distance_count: 100 }
}

test "only tiles that have a special fare get a block" {
  // The line runs 0, 9, 8 and so on down to 1, so station 9 has slot 1 and station 1 has slot 9.
  line = List.filled_by(9, at => Track { from: (at + 2) % 10, to: at + 1, length: 10 })
  railway = Railway.new(10, line)
  var table = flat_table(10)
  expect find(table, railway, flat_tariff()).is_empty()

  table.rows[9][1] = 500
  table.rows[0][2] = 300
  table.rows[1][9] = 0
  expect find(table, railway, flat_tariff()) == [
    Block { tile: 1, mask: 0b10_0000_0001, fares: [300, 500] },
    Block { tile: 2, mask: 0b10_0000_0000, fares: [0] },
  ]
}

test "a trip with no route has no band, so its fare is special" {
  islands = [Track { from: 0, to: 1, length: 10 }, Track { from: 2, to: 3, length: 10 }]
  expect find(flat_table(4), Railway.new(4, islands), flat_tariff())
    == [Block { tile: 0, mask: 0x03_03_0c_0c, fares: List.filled(8, Yen(200)) }]
}
