// Where each cell is in a picture, and what belongs there.
part of picture

spec fn index_of(area: Area, cell: Cell) -> Int {
  opaque

  claim if area.has(cell) { 0 <= result < area.width() * area.height() } by {
    scaling_keeps_order(area.high.y - cell.y, area.height(), area.width())
  }

  (area.high.y - cell.y) * area.width() + (cell.x - area.low.x)
}

spec fn state_at(tile: Tile, column: Offset, row: Offset, thresholds: Thresholds) -> State {
  judge(
    Evidence { hits: tile.hits.count(column, row), passes: tile.passes.count(column, row) },
    thresholds,
  )
}

spec fn state_in(tile: Tile, cell: Cell, thresholds: Thresholds) -> State {
  state_at(tile, offset_in_tile(cell.x), offset_in_tile(cell.y), thresholds)
}

proof fn run_is_in_one_row(area: Area, first: Cell, size: Int) {
  require area.has(first), 0 < size <= area.high.x - first.x + 1
  claim index_of(area, first) + size <= area.width() * area.height()
  claim every cell: Cell {
    distance = index_of(area, cell) - index_of(area, first)
    if area.has(cell) {
      if cell.y == first.y {
        distance == cell.x - first.x
      } else {
        distance < 0 or distance >= size
      }
    }
  } by {
    scaling_keeps_order(area.high.y - cell.y, area.high.y - first.y, area.width())
  }

  scaling_keeps_order(area.high.y - first.y, area.height(), area.width())
}
