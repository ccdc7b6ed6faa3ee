// Paints the present view.
part of picture

pub PresentState is Drawn {
  fn character(self) -> Char { @symbol }
  fn palette() -> List<u32> { PresentState.all.map(state => state.color) }
  fn palette_index(self) -> PaletteIndex { Int(self) }
}

pub fn paint_present(
  periods: Periods,
  whole: Tiles,
  area: Area,
  settings: Settings,
  max_cells: Size,
) -> Picture<PresentState> fails TooLarge {
  var cells = List.filled(cell_count(area, max_cells), PresentState.unseen)
  for key, _ in whole.by_key {
    paint_present_tile(edit cells, area, key, periods, whole, settings)
  }

  Picture { area, states: cells }
}

// Only a cell with both kinds of evidence needs its periods read, and most are far from any wall.
fn paint_present_tile(
  edit cells: [PresentState],
  area: Area,
  key: TileKey,
  periods: Periods,
  whole: Tiles,
  settings: Settings,
) {
  (tile_left, tile_bottom) = (Int(key.x) * tile_side, Int(key.y) * tile_side)
  (left, right) = (max(tile_left, area.low.x), min(tile_left + tile_side - 1, area.high.x))
  (bottom, top) = (max(tile_bottom, area.low.y), min(tile_bottom + tile_side - 1, area.high.y))
  if left > right or bottom > top { return }

  (hit, passed) = whole.seen_in(key)
  (_, passed_now) = periods.tiles(whole, periods.last()).seen_in(key)
  for y in bottom..top + 1 {
    row = offset_in_tile(y)
    var line = [PresentState.unseen; tile_side]
    for column in 0..tile_side {
      is_passed = is_marked(passed, column, row)
      line[column] = if not is_marked(hit, column, row) {
        if is_marked(passed_now, column, row) {
          :open
        } else if is_passed {
          :unchecked
        } else {
          :unseen
        }
      } else if is_passed {
        present.state(periods, whole, Cell { x: i32(tile_left + column), y: i32(y) }, settings)
      } else {
        :blocked
      }
    }

    put_run(
      edit cells,
      area,
      Cell { x: i32(left), y: i32(y) },
      line[left - tile_left..right - tile_left + 1],
    )
  }
}
