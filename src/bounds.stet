// Finds how far a map's evidence reaches.
import ./areas { Area }
import ./grid { Cell, Offset, TileKey, tile_side }
import ./tiles { Tile, Tiles }

part proofs/bounds

// The smallest area that holds all the evidence.
pub fn of(tiles: Tiles) -> Area? {
  claim every cell: Cell {
    if tiles.has_seen(cell) { result is some(area) and area.has(cell) }
  }

  claim if result is some(area) { is_tight(area, tiles) }

  var found: Area? = none
  for key, tile in tiles.by_key {
    invariant every cell: Cell {
      if tiles.has_seen(cell) and not _rest.has(grid.tile_of(cell)) {
        found is some(area) and area.has(cell)
      }
    }

    part = of_tile(key, tile)
    proof tight_tile_is_tight(part, tiles, key)
    found = if found is some(so_far) { areas.around(so_far, part) } else { part }
  }

  found
}

// Whether there's a cell with evidence in line with each of an area's sides.
pub spec fn is_tight(area: Area, tiles: Tiles) -> Bool {
  (any cell: Cell { tiles.has_seen(cell) and cell.x == area.low.x })
    and (any cell: Cell { tiles.has_seen(cell) and cell.x == area.high.x })
    and (any cell: Cell { tiles.has_seen(cell) and cell.y == area.low.y })
    and (any cell: Cell { tiles.has_seen(cell) and cell.y == area.high.y })
}

fn of_tile(key: TileKey, tile: Tile) -> Area {
  proved require not tile.is_empty()
  claim every column: Offset, row: Offset {
    if has_evidence(tile, column, row) { result.has(grid.cell_in(key, column, row)) }
  }

  claim is_tight_in_tile(result, key, tile)

  (columns, rows) = seen_columns_and_rows(tile)
  proof lowest_and_highest_bits(columns)
  proof lowest_and_highest_bits(rows)
  (left, bottom) = (Int(key.x) * tile_side, Int(key.y) * tile_side)
  Area {
    low: Cell { x: i32(left + columns.trailing_zeros()), y: i32(bottom + rows.trailing_zeros()) },
    high: Cell { x: i32(left + columns.bit_width() - 1), y: i32(bottom + rows.bit_width() - 1) },
  }
}

// Returns a bit for each column of a tile that has some evidence, and the same for its rows.
inline fn seen_columns_and_rows(tile: Tile) -> (u64, u64) {
  claim every column: Offset {
    has_bit(result.0, column) == column_has_evidence(tile, column)
  }

  claim every row: Offset { has_bit(result.1, row) == row_has_evidence(tile, row) }

  (hit, passed) = tile.seen()
  var rows: u64 = 0, columns: u64 = 0
  for row in 0..tile_side {
    invariant every column: Offset {
      has_bit(columns, column) == any done in 0..row { has_evidence(tile, column, done) }
    }

    invariant every other: Offset {
      has_bit(rows, other) == (other < row and row_has_evidence(tile, other))
    }

    seen = hit[row] | passed[row]
    prove every column: Offset { has_bit(seen, column) == has_evidence(tile, column, row) }
    prove (seen != 0) == row_has_evidence(tile, row)
    columns |= seen
    rows |= u64(Int(seen != 0)) << row
  }

  (columns, rows)
}
