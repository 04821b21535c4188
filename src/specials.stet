// Gathers the special fares, which are the exceptions to the final bands, into blocks.
//
// With the stations in slot order, the fare table is cut into tiles of 8 by 8 trips. Special fares
// tend to join one neighborhood to another, so they crowd into a few tiles, and only those tiles
// get a block.
import masks
import cpu/filters
import ./exceptions { Workspace }
import ./labels
import ./layout { tile_side }
import ./packed { PackedTable }
import ./predictor { no_fare }

const tile_size = tile_side * tile_side

// The mask has a bit for each of the tile's trips, and there's a fare for each bit that's set.
pub data Block { tile: Size, mask: u64, fares: [u32] }

// Passes on the blocks in the order of their tiles.
pub fn each_block(table: PackedTable, handle: fn(Block)) {
  by_slot = labels.stations_by_slot(table.railway.labels) else panic("each slot has a station")
  tiles_across = layout.tiles_across(by_slot.size)

  // Where the trip to each station is in a row of tiles, if its origin is the first of the eight.
  places =
    table.railway.labels.map(to => u32(to.slot / tile_side) * tile_size + to.slot % tile_side)
  var cells = List.filled(tiles_across * tile_size, no_fare)
  var is_used = List.filled(tiles_across, u8(0))
  var workspace = Workspace.new(by_slot.size), fares = [u32(0); tile_size + 16]
  for tile_row, origins in by_slot.chunks(tile_side).list() {
    for row, origin in origins {
      workspace.unpack(table.specials[origin])
      scatter(workspace, places, edit cells[row * tile_side..], edit is_used)
    }

    var column = is_used.find_or_end(1)
    while column < tiles_across {
      mask = take_fares(edit cells.chunk(column, tile_size), edit fares)
      handle(Block {
        tile: tile_row * tiles_across + column,
        mask,
        fares: fares[..mask.count_ones()],
      })

      is_used[column] = 0
      column += is_used[column..].find_or_end(1)
    }
  }
}

fn scatter(row: Workspace, places: [u32], edit cells: [u32], edit is_used: [u8]) {
  fares = row.fares()
  for at, destination in row.destinations() {
    place = places[destination]
    cells[place] = fares[at]
    is_used[place / tile_size] = 1
  }
}

// Moves a tile's fares to the start of `fares`, and returns its mask.
simd fn take_fares(edit tile: [u32], edit fares: [u32; tile_size + 16]) -> u64 {
  require tile.size == tile_size

  mask = masks.bitmask_x64(k => tile[k] != no_fare)
  var count = 0
  for part in 0..tile_size by 16 {
    var cells = [u32(0); 16]
    for k in 0..16 { cells[k] = tile[part + k] }
    for k in 0..16 { tile[part + k] = no_fare }
    count = filters.append_selected_u32(cells, (mask >> part) & 0xffff, edit fares, count)
  }

  mask
}
