// Finds the special fares, which are those that the bands don't predict.
//
// With the stations in slot order, the fare table is cut into tiles of 8 by 8 trips. Special fares
// tend to join one neighborhood to another, so they crowd into a few tiles, and only those tiles
// get a block.
import ./bands { Tariff }
import ./fares { FareTable }
import ./labels { Railway }
import ./layout { tile_side }
import ./predictor { Predictor }
import ./units { Yen }

// The mask has a bit for each of the tile's trips, and there's a fare for each bit that's set.
pub data Block { tile: Size, mask: u64, fares: List<Yen> }

// Returns the blocks in the order of their tiles.
pub fn find(table: FareTable, railway: Railway, tariff: Tariff) -> List<Block> {
  count = railway.labels.size
  by_slot = List.filled_by(count, station => station).sorted_by(at => railway.labels[at].slot)
  var predictor = Predictor.new(Frozen.of(railway), tariff.steps()), found = List<Block>()
  tiles_across = count.ceil_div(tile_side)
  for tile_row in 0..tiles_across {
    var blocks = List.filled_by(tiles_across, column => {
      Block { tile: tile_row * tiles_across + column, mask: 0, fares: [] }
    })

    for row, origin in by_slot[tile_row * tile_side..].first_items(tile_side) {
      predicted = predictor.predict(origin)
      for slot, destination in by_slot {
        fare = table.rows[origin][destination]
        if predicted[destination] == fare { continue }

        edit block = blocks[slot / tile_side]
        block.mask |= u64(1) << (row * tile_side + slot % tile_side)
        block.fares.push(fare)
      }
    }

    blocks.retain(block => block.mask != 0)
    found.append(blocks)
  }

  found
}
