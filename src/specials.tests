import ./samples { FareTable }
import ./tracks { Track }
import ./units { Yen }

fn flat_table(count: Size) -> FareTable {
  FareTable {
    names: List.filled_by(count, number => "{number}"),
    rows: List.filled(count, List.filled(count, Yen(200))),
  }
}

// Returns each block's tile, mask and fares.
fn find(table: FareTable, map: [Track]) -> List<(Size, u64, List<u32>)> {
  var blocks = List<(Size, u64, List<u32>)>()
  each_block(samples.packed(table, map), block => {
    blocks.push((block.tile, block.mask, copy block.fares))
  })

  blocks
}

test "only tiles that have a special fare get a block" {
  // The line runs 0, 9, 8 and so on down to 1, so station 9 has slot 1 and station 1 has slot 9.
  line = List.filled_by(9, at => Track { from: (at + 2) % 10, to: at + 1, length: 10 })
  var table = flat_table(10)
  expect find(table, line).is_empty()

  table.rows[9][1] = 500
  table.rows[0][2] = 300
  table.rows[1][9] = 0
  expect find(table, line) == [(1, 0b10_0000_0001, [300, 500]), (2, 0b10_0000_0000, [0])]
}

test "a trip with no route has no band, so its fare is special" {
  islands = [Track { from: 0, to: 1, length: 10 }, Track { from: 2, to: 3, length: 10 }]
  expect find(flat_table(4), islands) == [(0, 0x03_03_0c_0c, List.filled(8, u32(200)))]
}
