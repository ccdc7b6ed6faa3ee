// Shows the state of each cell in a rectangle of the map.
import ./areas { Area }
import ./grid { Cell, Offset, TileKey, is_marked, offset_in_tile, tile_side }
import ./periods { Periods }
import ./png
import ./present { PresentState, Settings }
import ./states { State, Thresholds, judge }
import ./tiles { Evidence, Tile, Tiles }

part present_picture, proofs/picture

// `states` is in the order of an image: the top row first, and each row from left to right.
pub type Picture { pub readonly area: Area, pub readonly states: List<State> }
  claim @states.size == @area.width() * @area.height()

pub data TooLarge { area: Area, max_cells: Size }

TooLarge is Shown {
  fn text(self) -> Text {
    "a picture of {@area.width()} by {@area.height()} cells is over max_cells, which is {@max_cells}"
  }
}

// Returns none for a cell that's outside the picture.
pub fn Picture.at(self, cell: Cell) -> State? {
  claim never panics
  claim (result is not none) == @area.has(cell)
  claim if @area.has(cell) {
    result == @states[(@area.high.y - cell.y) * @area.width() + (cell.x - @area.low.x)]
  }

  if @area.has(cell) { @states[position(@area, cell)] } else { none }
}

// Returns a line for each row, with each state's symbol.
pub fn Picture.to_text(self) -> Text {
  claim terminates
  claim never panics

  text_of(@states, @area, state => state.symbol)
}

fn text_of<S>(states: [S], area: Area, symbol_of: fn(S) -> Char) -> Text {
  var text = ""
  for row in states.chunks(area.width()) {
    for state in row { text.push_char(symbol_of(state)) }
    text.push('\n')
  }

  text
}

// Returns the contents of a PNG file, with a pixel for each cell in its state's color.
pub fn Picture.to_png(self) -> List<u8> {
  require @area.width() < 1 << 31, @area.height() < 1 << 31  // PNG allows no more.
  claim terminates
  claim never panics

  palette = State.all.map(state => state.color)
  png.encode(@area.width(), @area.height(), palette, @states, state => Int(state))
}

fn position(area: Area, cell: Cell) -> Int {
  proved require area.has(cell) and area.width() * area.height() <= 1 << 56
  claim result == index_of(area, cell)

  (Int(area.high.y) - cell.y) * area.width() + (Int(cell.x) - area.low.x)
}

pub fn paint(tiles: Tiles, area: Area, thresholds: Thresholds, max_cells: Size) -> Picture
    fails TooLarge {
  claim fails == (area.width() * area.height() > max_cells)
  claim if succeeds { result.area == area }
  claim if succeeds {
    every cell: Cell {
      if area.has(cell) { result.at(cell) == judge(tiles.evidence(cell), thresholds) }
    }
  }

  var cells = List.filled(cell_count(area, max_cells), State.unseen)
  for key, tile in tiles.by_key {
    invariant every cell: Cell {
      is_done = tiles.by_key.has(grid.tile_of(cell)) and not _rest.has(grid.tile_of(cell))
      if area.has(cell) {
        cells[index_of(area, cell)]
          == if is_done {
            state_in(tiles.by_key[grid.tile_of(cell)], cell, thresholds)
          } else {
            :unseen
          }
      }
    }

    paint_tile(edit cells, area, key, tile, thresholds)
  }

  Picture { area, states: cells }
}

fn cell_count(area: Area, max_cells: Size) -> Size fails TooLarge {
  claim fails == (area.width() * area.height() > max_cells)
  claim if succeeds { result == area.width() * area.height() }

  if area.width() > max_cells / area.height() { fail TooLarge { area, max_cells } }
  area.width() * area.height()
}

simd fn paint_tile(
  edit cells: [State],
  area: Area,
  key: TileKey,
  tile: Tile,
  thresholds: Thresholds,
) {
  proved require cells.size == area.width() * area.height()
  claim every cell: Cell {
    if area.has(cell) {
      cells[index_of(area, cell)]
        == if grid.tile_of(cell) == key {
          state_in(tile, cell, thresholds)
        } else {
          (old cells)[index_of(area, cell)]
        }
    }
  }

  (tile_left, tile_bottom) = (Int(key.x) * tile_side, Int(key.y) * tile_side)
  (left, right) = (max(tile_left, area.low.x), min(tile_left + tile_side - 1, area.high.x))
  (bottom, top) = (max(tile_bottom, area.low.y), min(tile_bottom + tile_side - 1, area.high.y))
  if left > right or bottom > top { return }

  hit = tile.hits.above_zero()
  passed = tile.passes.above_zero()
  for y in bottom..top + 1 {
    invariant every cell: Cell {
      if area.has(cell) {
        cells[index_of(area, cell)]
          == if grid.tile_of(cell) == key and cell.y < y {
            state_in(tile, cell, thresholds)
          } else {
            (old cells)[index_of(area, cell)]
          }
      }
    }

    row = offset_in_tile(y)
    line = paint_row(tile, row, hit[row], passed[row], thresholds)
    put_run(
      edit cells,
      area,
      Cell { x: i32(left), y: i32(y) },
      line[left - tile_left..right - tile_left + 1],
    )
  }
}

// Copies states to a cell and those to its right.
inline fn put_run<S: Plain + Equal>(edit cells: [S], area: Area, first: Cell, run: [S]) {
  proved require cells.size == area.width() * area.height()
  proved require area.has(first) and 0 < run.size <= area.high.x - first.x + 1
  claim every cell: Cell {
    is_in_run = cell.y == first.y and 0 <= cell.x - first.x < run.size
    if area.has(cell) {
      cells[index_of(area, cell)]
        == if is_in_run { run[cell.x - first.x] } else { (old cells)[index_of(area, cell)] }
    }
  }

  start = position(area, first)
  cells[start..start + run.size].copy_from(run)
}

// Only a cell with both kinds of evidence needs its counts read, and most are far from any wall.
inline fn paint_row(
  tile: Tile,
  row: Offset,
  hit: u64,
  passed: u64,
  thresholds: Thresholds,
) -> [State; tile_side] {
  proved require every column: Offset {
    has_bit(hit, column) == (tile.hits.count(column, row) > 0)
      and has_bit(passed, column) == (tile.passes.count(column, row) > 0)
  }

  claim every column: Offset { result[column] == state_at(tile, column, row, thresholds) }

  var line = [State.unseen; tile_side]
  for column in 0..tile_side {
    line[column] = if ((passed >> column) & 1) == 1 { :open } else { :unseen }
  }

  var remaining = hit
  while remaining != 0 {
    invariant every column: Offset {
      if has_bit(remaining, column) {
        has_bit(hit, column)
          and line[column] == if has_bit(passed, column) { :open } else { :unseen }
      } else {
        line[column] == state_at(tile, column, row, thresholds)
      }
    }

    column = remaining.trailing_zeros()
    prove has_bit(remaining, column)

    remaining &= remaining - 1
    line[column] = if line[column] is :open {
      judge(tile.evidence(column, row), thresholds)
    } else {
      :blocked
    }
  }

  line
}
