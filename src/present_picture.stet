// Paints the present view.
part of picture

// This is laid out and read as a Picture is. One generic type could serve for both, but its claims
// would then be proved for a sample type, and couldn't show that `at` stays in range.
pub type PresentPicture { pub readonly area: Area, pub readonly states: List<PresentState> }
  claim @states.size == @area.width() * @area.height()

pub fn PresentPicture.at(self, cell: Cell) -> PresentState? {
  claim never panics
  claim (result is not none) == @area.has(cell)
  claim if @area.has(cell) {
    result == @states[(@area.high.y - cell.y) * @area.width() + (cell.x - @area.low.x)]
  }

  if @area.has(cell) { @states[position(@area, cell)] } else { none }
}

pub fn PresentPicture.to_text(self) -> Text {
  claim terminates
  claim never panics

  text_of(@states, @area, state => state.symbol)
}

pub fn PresentPicture.to_png(self) -> List<u8> {
  require @area.width() < 1 << 31, @area.height() < 1 << 31  // PNG allows no more.
  claim terminates
  claim never panics

  palette = PresentState.all.map(state => state.color)
  png.encode(@area.width(), @area.height(), palette, @states, state => Int(state))
}

pub fn paint_present(
  periods: Periods,
  whole: Tiles,
  area: Area,
  settings: Settings,
  max_cells: Size,
) -> PresentPicture fails TooLarge {
  var cells = List.filled(cell_count(area, max_cells), PresentState.unseen)
  for key, _ in whole.by_key {
    paint_present_tile(edit cells, area, key, periods, whole, settings)
  }

  PresentPicture { area, states: cells }
}

// Only a cell with both kinds of evidence needs its periods read, and most are far from any wall.
fn paint_present_tile(
  edit cells: [PresentState],
  area: Area,
  key: TileKey,
  periods: Periods,
  whole: Tiles,
  settings: Settings,
) {
  (tile_left, tile_bottom) = (Int(key.x) * tile_side, Int(key.y) * tile_side)
  (left, right) = (max(tile_left, area.low.x), min(tile_left + tile_side - 1, area.high.x))
  (bottom, top) = (max(tile_bottom, area.low.y), min(tile_bottom + tile_side - 1, area.high.y))
  if left > right or bottom > top { return }

  (hit, passed) = whole.seen_in(key)
  (_, passed_now) = periods.tiles(whole, periods.last()).seen_in(key)
  for y in bottom..top + 1 {
    row = offset_in_tile(y)
    var line = [PresentState.unseen; tile_side]
    for column in 0..tile_side {
      is_passed = is_marked(passed, column, row)
      line[column] = if not is_marked(hit, column, row) {
        if is_marked(passed_now, column, row) {
          :open
        } else if is_passed {
          :unchecked
        } else {
          :unseen
        }
      } else if is_passed {
        present.state(periods, whole, Cell { x: i32(tile_left + column), y: i32(y) }, settings)
      } else {
        :blocked
      }
    }

    put_run(
      edit cells,
      area,
      Cell { x: i32(left), y: i32(y) },
      line[left - tile_left..right - tile_left + 1],
    )
  }
}
