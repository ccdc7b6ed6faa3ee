// Why the bounds of a tile's bitmaps are those of its evidence.
part of bounds

spec fn has_evidence(tile: Tile, column: Offset, row: Offset) -> Bool {
  tile.hits.count(column, row) > 0 or tile.passes.count(column, row) > 0
}

spec fn column_has_evidence(tile: Tile, column: Int) -> Bool {
  0 <= column < tile_side and any row: Offset { has_evidence(tile, column, row) }
}

spec fn row_has_evidence(tile: Tile, row: Int) -> Bool {
  0 <= row < tile_side and any column: Offset { has_evidence(tile, column, row) }
}

spec fn is_tight_in_tile(area: Area, key: TileKey, tile: Tile) -> Bool {
  column_has_evidence(tile, area.low.x - key.x * tile_side)
    and column_has_evidence(tile, area.high.x - key.x * tile_side)
    and row_has_evidence(tile, area.low.y - key.y * tile_side)
    and row_has_evidence(tile, area.high.y - key.y * tile_side)
}

proof fn tight_tile_is_tight(area: Area, tiles: Tiles, key: TileKey) {
  require tiles.by_key.has(key), is_tight_in_tile(area, key, tiles.by_key[key])
  claim is_tight(area, tiles)

  prove every column: Offset, row: Offset {
    if has_evidence(tiles.by_key[key], column, row) {
      tiles.has_seen(grid.cell_in(key, column, row))
    }
  }
}

proof fn lowest_and_highest_bits(word: u64) {
  claim if word != 0 {
    has_bit(word, word.trailing_zeros()) and has_bit(word, word.bit_width() - 1)
  }

  claim every bit in 0..64 {
    if has_bit(word, bit) { word.trailing_zeros() <= bit < word.bit_width() }
  }
}
