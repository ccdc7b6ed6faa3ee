// Paints the present view. It shares the clipping of tiles, the placing of rows, text and PNG with
// the ordinary picture.
//
// Its loops over tiles and rows are its own. Each loop's invariant has to say what the finished
// cells show, which differs, and only the ordinary picture's rows can be vectorized.
part of picture

// This is laid out and read as a Picture is. One generic type could serve for both, but its claims
// would then be proved for a sample type, and couldn't show that `at` stays in range. So each
// method is declared twice, with its claims, and calls what the two share.
pub type PresentPicture { pub readonly area: Area, pub readonly states: List<PresentState> }
  claim @states.size == @area.width() * @area.height()

pub fn PresentPicture.at(self, cell: Cell) -> PresentState? {
  claim never panics
  claim (result is not none) == @area.has(cell)
  claim if @area.has(cell) {
    result == @states[(@area.high.y - cell.y) * @area.width() + (cell.x - @area.low.x)]
  }

  if @area.has(cell) { @states[position(@area, cell)] } else { none }
}

pub fn PresentPicture.to_text(self) -> Text {
  claim terminates
  claim never panics

  text_of(@states, @area, state => state.symbol)
}

pub fn PresentPicture.to_png(self) -> List<u8> {
  require @area.width() < 1 << 31, @area.height() < 1 << 31  // PNG allows no more.
  claim terminates
  claim never panics

  png_of(@states, @area, PresentState.all, state => state.color, state => Int(state))
}

spec fn shown_at(tally: Tally, cell: Cell, settings: Settings) -> PresentState {
  present.shown_as(tally.history(cell), settings)
}

pub fn paint_present(
  tally: Tally,
  area: Area,
  settings: Settings,
  max_cells: Size,
) -> PresentPicture fails TooLarge {
  proved require every cell: Cell { tally.adds_up(cell) }
  claim fails == (area.width() * area.height() > max_cells)
  claim if succeeds { result.area == area }
  claim if succeeds {
    every cell: Cell {
      if area.has(cell) { result.at(cell) == shown_at(tally, cell, settings) }
    }
  }

  prove every cell: Cell {
    tally.total.by_key.has(grid.tile_of(cell)) or shown_at(tally, cell, settings) is :unseen
  } by {
    present.follows_totals(tally.history(cell), settings)
  }

  var cells = List.filled(cell_count(area, max_cells), PresentState.unseen)
  for key, _ in tally.total.by_key {
    invariant every cell: Cell {
      is_done = not _rest.has(grid.tile_of(cell))
      if area.has(cell) {
        cells[index_of(area, cell)]
          == if is_done { shown_at(tally, cell, settings) } else { :unseen }
      }
    }

    paint_present_tile(edit cells, area, key, tally, settings)
  }

  PresentPicture { area, states: cells }
}

fn paint_present_tile(
  edit cells: [PresentState],
  area: Area,
  key: TileKey,
  tally: Tally,
  settings: Settings,
) {
  proved require cells.size == area.width() * area.height()
  proved require every cell: Cell { tally.adds_up(cell) }
  claim every cell: Cell {
    if area.has(cell) {
      cells[index_of(area, cell)]
        == if grid.tile_of(cell) == key {
          shown_at(tally, cell, settings)
        } else {
          (old cells)[index_of(area, cell)]
        }
    }
  }

  part = areas.clip(area, key) else return
  tile_left = Int(key.x) * tile_side
  (hit, passed) = tally.total.seen_in(key)
  (_, passed_now) = tally.tiles(tally.last_period()).seen_in(key)
  for y in Int(part.low.y)..Int(part.high.y) + 1 {
    invariant every cell: Cell {
      if area.has(cell) {
        cells[index_of(area, cell)]
          == if grid.tile_of(cell) == key and cell.y < y {
            shown_at(tally, cell, settings)
          } else {
            (old cells)[index_of(area, cell)]
          }
      }
    }

    row = offset_in_tile(y)
    var line = [PresentState.unseen; tile_side]
    for column in 0..tile_side {
      invariant every cell: Cell {
        if cell.y == y and 0 <= cell.x - tile_left < column {
          line[cell.x - tile_left] == shown_at(tally, cell, settings)
        }
      }

      here = Cell { x: i32(tile_left + column), y: i32(y) }
      prove grid.tile_of(here) == key and offset_in_tile(here.x) == column
      line[column] = present.state_if_plain(
        is_marked(hit, column, row),
        is_marked(passed, column, row),
        is_marked(passed_now, column, row),
      ) else present.state(tally, here, settings)
      prove line[column] == shown_at(tally, here, settings) by {
        present.follows_totals(tally.history(here), settings)
      }
    }

    put_row(edit cells, area, part, y, line)
  }
}
