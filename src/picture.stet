// Shows the state of each cell in a rectangle of the map.
import ./areas { Area }
import ./grid { Cell, Offset, TileKey, offset_in_tile, tile_side }
import ./png
import ./present { PresentState, Settings }
import ./states { State, Thresholds, judge }
import ./tally { Tally }
import ./tiles { Evidence, Tile, Tiles }

part present_picture, proofs/picture

// `states` is in the order of an image: the top row first, and each row from left to right.
pub type Picture { pub readonly area: Area, pub readonly states: List<State> }
  claim @states.size == @area.width() * @area.height()

pub data TooLarge { area: Area, max_cells: Size }

TooLarge is Shown {
  fn text(self) -> Text {
    "a picture of {@area.width()} by {@area.height()} cells is over max_cells, which is {@max_cells}"
  }
}

// Returns none for a cell that's outside the picture.
pub fn Picture.at(self, cell: Cell) -> State? {
  claim never panics
  claim (result is not none) == @area.has(cell)
  claim if @area.has(cell) {
    result == @states[(@area.high.y - cell.y) * @area.width() + (cell.x - @area.low.x)]
  }

  if @area.has(cell) { @states[position(@area, cell)] } else { none }
}

// Returns a line for each row, with each state's symbol.
pub fn Picture.to_text(self) -> Text {
  claim terminates
  claim never panics

  text_of(@states, @area, state => state.symbol)
}

fn text_of<S>(states: [S], area: Area, symbol_of: fn(S) -> Char) -> Text {
  var text = ""
  for row in states.chunks(area.width()) {
    for state in row { text.push_char(symbol_of(state)) }
    text.push('\n')
  }

  text
}

// Returns the contents of a PNG file, with a pixel for each cell in its state's color.
pub fn Picture.to_png(self) -> List<u8> {
  require @area.width() < 1 << 31, @area.height() < 1 << 31  // PNG allows no more.
  claim terminates
  claim never panics

  png_of(@states, @area, State.all, state => state.color, state => Int(state))
}

// The palette has a color for each of `all`, and `index_in_all` finds a state's place there.
inline fn png_of<S>(
  states: [S],
  area: Area,
  all: [S],
  color_of: fn(S) -> u32,
  index_in_all: pure fn(S) -> png.PaletteIndex,
) -> List<u8> {
  png.encode(area.width(), area.height(), all.map(color_of), states, index_in_all)
}

fn position(area: Area, cell: Cell) -> Int {
  proved require area.has(cell) and area.width() * area.height() <= 1 << 56
  claim result == index_of(area, cell)

  (Int(area.high.y) - cell.y) * area.width() + (Int(cell.x) - area.low.x)
}

pub fn paint(tiles: Tiles, area: Area, thresholds: Thresholds, max_cells: Size) -> Picture
    fails TooLarge {
  claim fails == (area.width() * area.height() > max_cells)
  claim if succeeds { result.area == area }
  claim if succeeds {
    every cell: Cell {
      if area.has(cell) { result.at(cell) == judge(tiles.evidence(cell), thresholds) }
    }
  }

  var cells = List.filled(cell_count(area, max_cells), State.unseen)
  for key, tile in tiles.by_key {
    invariant every cell: Cell {
      is_done = tiles.by_key.has(grid.tile_of(cell)) and not _rest.has(grid.tile_of(cell))
      if area.has(cell) {
        cells[index_of(area, cell)]
          == if is_done {
            state_in(tiles.by_key[grid.tile_of(cell)], cell, thresholds)
          } else {
            :unseen
          }
      }
    }

    paint_tile(edit cells, area, key, tile, thresholds)
  }

  Picture { area, states: cells }
}

fn cell_count(area: Area, max_cells: Size) -> Size fails TooLarge {
  claim fails == (area.width() * area.height() > max_cells)
  claim if succeeds { result == area.width() * area.height() }

  if area.width() > max_cells / area.height() { fail TooLarge { area, max_cells } }
  area.width() * area.height()
}

simd fn paint_tile(
  edit cells: [State],
  area: Area,
  key: TileKey,
  tile: Tile,
  thresholds: Thresholds,
) {
  proved require cells.size == area.width() * area.height()
  claim every cell: Cell {
    if area.has(cell) {
      cells[index_of(area, cell)]
        == if grid.tile_of(cell) == key {
          state_in(tile, cell, thresholds)
        } else {
          (old cells)[index_of(area, cell)]
        }
    }
  }

  part = areas.clip(area, key) else return
  (hit, passed) = tile.seen()
  for y in Int(part.low.y)..Int(part.high.y) + 1 {
    invariant every cell: Cell {
      if area.has(cell) {
        cells[index_of(area, cell)]
          == if grid.tile_of(cell) == key and cell.y < y {
            state_in(tile, cell, thresholds)
          } else {
            (old cells)[index_of(area, cell)]
          }
      }
    }

    row = offset_in_tile(y)
    line = paint_row(tile, row, hit[row], passed[row], thresholds)
    put_row(edit cells, area, part, y, line)
  }
}

// Copies one row of a tile into a picture. `part` is as much of that tile as is in the area.
inline fn put_row<S: Plain + Equal>(
  edit cells: [S],
  area: Area,
  part: Area,
  y: Int,
  line: [S; tile_side],
) {
  proved require cells.size == area.width() * area.height()
  proved require area.has(part.low) and area.has(part.high) and part.low.y <= y <= part.high.y
  proved require grid.tile_of(part.low) == grid.tile_of(part.high)
  claim every cell: Cell {
    if area.has(cell) {
      cells[index_of(area, cell)]
        == if cell.y == y and part.has(cell) {
          line[offset_in_tile(cell.x)]
        } else {
          (old cells)[index_of(area, cell)]
        }
    }
  }

  run = line[offset_in_tile(part.low.x)..offset_in_tile(part.high.x) + 1]
  start = position(area, Cell { x: part.low.x, y: i32(y) })
  prove every cell: Cell {
    if area.has(cell) {
      (0 <= index_of(area, cell) - start < run.size) == (cell.y == y and part.has(cell))
    }
  }

  cells[start..start + run.size].copy_from(run)
}

// Only a cell with both kinds of evidence needs its counts read, and most are far from any wall.
inline fn paint_row(
  tile: Tile,
  row: Offset,
  hit: u64,
  passed: u64,
  thresholds: Thresholds,
) -> [State; tile_side] {
  proved require every column: Offset {
    has_bit(hit, column) == (tile.hits.count(column, row) > 0)
      and has_bit(passed, column) == (tile.passes.count(column, row) > 0)
  }

  claim every column: Offset { result[column] == state_at(tile, column, row, thresholds) }

  var line = [State.unseen; tile_side]
  for column in 0..tile_side {
    line[column] = if ((passed >> column) & 1) == 1 { :open } else { :unseen }
  }

  var remaining = hit
  while remaining != 0 {
    invariant every column: Offset {
      if has_bit(remaining, column) {
        has_bit(hit, column)
          and line[column] == if has_bit(passed, column) { :open } else { :unseen }
      } else {
        line[column] == state_at(tile, column, row, thresholds)
      }
    }

    column = remaining.trailing_zeros()
    prove has_bit(remaining, column)

    remaining &= remaining - 1
    line[column] = if line[column] is :open {
      judge(tile.evidence(column, row), thresholds)
    } else {
      :blocked
    }
  }

  line
}
