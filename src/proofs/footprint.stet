// What a sketch says about each cell.
part of footprint

// A tile's three bitmaps.
spec type Layer = hits | flat | steep

spec fn passes_layer(is_steep: Bool) -> Layer {
  if is_steep { :steep } else { :flat }
}

spec fn as_drawn(cell: Cell, is_steep: Bool) -> Cell {
  if is_steep { Cell { x: cell.y, y: cell.x } } else { cell }
}

spec fn Marks.has(self, layer: Layer, cell: Cell) -> Bool {
  match layer {
    :hits => has_cell(@hits, cell)
    :flat => has_cell(@flat_passes, cell)
    :steep => has_cell(@steep_passes, as_drawn(cell, true))
  }
}

spec fn Sketch.has(self, layer: Layer, cell: Cell) -> Bool {
  @tiles.get(grid.tile_of(cell)) is some(marks) and marks.has(layer, cell)
}

spec fn Sketch.has_pass(self, cell: Cell) -> Bool { @has(:flat, cell) or @has(:steep, cell) }

spec fn Sketch.shows(self, mark: Mark, cell: Cell) -> Bool {
  opaque
  if mark is :hit { @has(:hits, cell) } else { @has_pass(cell) and not @has(:hits, cell) }
}
