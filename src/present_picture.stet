// Paints the present view. It shares the clipping of tiles, the placing of rows, text and PNG with
// the ordinary picture.
//
// Its loops over tiles and rows are its own, since each loop's invariant has to say what the
// finished cells show, and that differs.
part of picture

// This is laid out and read as a Picture is. One generic type could serve for both, but its claims
// would then be proved for a sample type, and couldn't show that `at` stays in range. So each
// method is declared twice, with its claims, and calls what the two share.
pub type PresentPicture { pub readonly area: Area, pub readonly states: List<PresentState> }
  claim @states.size == @area.width() * @area.height()

pub fn PresentPicture.at(self, cell: Cell) -> PresentState? {
  claim never panics
  claim (result is not none) == @area.has(cell)
  claim if @area.has(cell) {
    result == @states[(@area.high.y - cell.y) * @area.width() + (cell.x - @area.low.x)]
  }

  if @area.has(cell) { @states[position(@area, cell)] } else { none }
}

pub fn PresentPicture.to_text(self) -> Text {
  claim terminates
  claim never panics

  text_of(@states, @area, state => state.symbol)
}

pub fn PresentPicture.to_png(self) -> List<u8> {
  require @area.width() < 1 << 31, @area.height() < 1 << 31  // PNG allows no more.
  claim terminates
  claim never panics

  png_of(@states, @area, PresentState.all, state => state.color, state => Int(state))
}

spec fn shown_at(tally: Tally, cell: Cell, settings: Settings) -> PresentState {
  present.shown_as(tally.history(cell), settings)
}

pub fn paint_present(
  tally: Tally,
  area: Area,
  settings: Settings,
  max_cells: Size,
) -> PresentPicture fails TooLarge {
  proved require every cell: Cell { tally.adds_up(cell) }
  claim fails == (area.width() * area.height() > max_cells)
  claim if succeeds { result.area == area }
  claim if succeeds {
    every cell: Cell {
      if area.has(cell) { result.at(cell) == shown_at(tally, cell, settings) }
    }
  }

  prove every cell: Cell {
    tally.total.by_key.has(grid.tile_of(cell)) or shown_at(tally, cell, settings) is :unseen
  } by {
    present.follows_totals(tally.history(cell), settings)
  }

  var cells = List.filled(cell_count(area, max_cells), PresentState.unseen)
  for key, _ in tally.total.by_key {
    invariant every cell: Cell {
      is_done = not _rest.has(grid.tile_of(cell))
      if area.has(cell) {
        cells[index_of(area, cell)]
          == if is_done { shown_at(tally, cell, settings) } else { :unseen }
      }
    }

    paint_present_tile(edit cells, area, key, tally, settings)
  }

  PresentPicture { area, states: cells }
}

fn paint_present_tile(
  edit cells: [PresentState],
  area: Area,
  key: TileKey,
  tally: Tally,
  settings: Settings,
) {
  proved require cells.size == area.width() * area.height()
  proved require every cell: Cell { tally.adds_up(cell) }
  claim every cell: Cell {
    if area.has(cell) {
      cells[index_of(area, cell)]
        == if grid.tile_of(cell) == key {
          shown_at(tally, cell, settings)
        } else {
          (old cells)[index_of(area, cell)]
        }
    }
  }

  part = areas.clip(area, key) else return
  (hit, passed) = tally.total.seen_in(key)
  (_, passed_now) = tally.tiles(tally.last_period()).seen_in(key)
  for y in Int(part.low.y)..Int(part.high.y) + 1 {
    invariant every cell: Cell {
      if area.has(cell) {
        cells[index_of(area, cell)]
          == if grid.tile_of(cell) == key and cell.y < y {
            shown_at(tally, cell, settings)
          } else {
            (old cells)[index_of(area, cell)]
          }
      }
    }

    row = offset_in_tile(y)
    line = paint_present_row(tally, key, row, hit[row], passed[row], passed_now[row], settings)
    put_row(edit cells, area, part, y, line)
  }
}

// Only a cell with both kinds of evidence needs its periods read, and most are far from any wall.
// Each word has a bit for each cell of the row. `passed_now` is for the last period alone.
inline fn paint_present_row(
  tally: Tally,
  key: TileKey,
  row: Offset,
  hit: u64,
  passed: u64,
  passed_now: u64,
  settings: Settings,
) -> [PresentState; tile_side] {
  proved require every cell: Cell { tally.adds_up(cell) }
  proved require every column: Offset {
    cell = grid.cell_in(key, column, row)
    has_bit(hit, column) == (tally.total.count(:hit, cell) > 0)
      and has_bit(passed, column) == (tally.total.count(:pass, cell) > 0)
      and has_bit(passed_now, column) == (tally.count(tally.last_period(), :pass, cell) > 0)
  }

  claim every column: Offset {
    result[column] == shown_at(tally, grid.cell_in(key, column, row), settings)
  }

  var line = [PresentState.unseen; tile_side]
  for column in 0..tile_side {
    invariant every done in 0..column {
      line[done]
        == present.plain_state(has_bit(hit, done), has_bit(passed, done), has_bit(passed_now, done))
    }

    line[column] = present.plain_state(
      ((hit >> column) & 1) == 1,
      ((passed >> column) & 1) == 1,
      ((passed_now >> column) & 1) == 1,
    )
  }

  prove every column: Offset {
    has_bit(hit & passed, column)
      or line[column] == shown_at(tally, grid.cell_in(key, column, row), settings)
  } by {
    present.follows_totals(tally.history(grid.cell_in(key, column, row)), settings)
  }

  var remaining = hit & passed
  while remaining != 0 {
    invariant every column: Offset {
      has_bit(remaining, column)
        or line[column] == shown_at(tally, grid.cell_in(key, column, row), settings)
    }

    column = remaining.trailing_zeros()
    remaining &= remaining - 1
    cell = Cell { x: i32(Int(key.x) * tile_side + column), y: i32(Int(key.y) * tile_side + row) }
    line[column] = present.state(tally, cell, settings)
  }

  line
}
