// Where each cell is in a picture, and what belongs there.
part of picture

spec fn index_of(area: Area, cell: Cell) -> Int {
  opaque

  claim if area.has(cell) { 0 <= result < area.width() * area.height() } by {
    scaling_keeps_order(area.high.y - cell.y, area.height(), area.width())
  }

  (area.high.y - cell.y) * area.width() + (cell.x - area.low.x)
}

spec fn state_at(tile: Tile, column: Offset, row: Offset, thresholds: Thresholds) -> State {
  judge(
    Evidence { hits: tile.hits.count(column, row), passes: tile.passes.count(column, row) },
    thresholds,
  )
}

spec fn state_in(tile: Tile, cell: Cell, thresholds: Thresholds) -> State {
  state_at(tile, offset_in_tile(cell.x), offset_in_tile(cell.y), thresholds)
}
