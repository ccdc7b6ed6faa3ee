// Why the pen's runs are just the cells that its line runs through.
part of pen

// A line as the pen sees it, going to the right and never falling.
spec type Line { from: Point, to: Point } where from.x < to.x and from.y <= to.y

spec fn mirrored(row: Int, mirror: Int) -> Int {
  if mirror == 0 { row } else { -1 - row }
}

spec fn Line.first_column(self) -> Int { @from.x >> unit_bits }
spec fn Line.last_column(self) -> Int { (@to.x - 1) >> unit_bits }
spec fn Line.first_row(self) -> Int { @from.y >> unit_bits }
spec fn Line.last_row(self) -> Int { max(@first_row(), (@to.y - 1) >> unit_bits) }
spec fn Line.width(self) -> Int { @to.x - @from.x }

// A level line never leaves its row, so any height will do for it.
spec fn Line.height(self) -> Int { max(@to.y - @from.y, 1) }

// The line crosses the top of a row at `scaled_exit(row) / scale()` columns.
spec fn Line.scaled_exit(self, row: Int) -> Int {
  opaque
  @from.x * @height() + ((row + 1) * units_per_cell - @from.y) * @width()
}

spec fn Line.scale(self) -> Int { @height() * units_per_cell }

spec fn Line.exit_column(self, row: Int) -> Int {
  opaque
  @scaled_exit(row).floor_div(@scale())
}

spec fn Line.exit_remainder(self, row: Int) -> Int {
  opaque
  @scaled_exit(row).floor_mod(@scale())
}

// In each of its rows, the line has the columns from `start` up to `stop`, and no others.
spec fn Line.start(self, row: Int) -> Int {
  if row == @first_row() { @first_column() } else { @exit_column(row - 1) }
}

spec fn Line.stop(self, row: Int) -> Int {
  if row == @last_row() {
    @last_column() + 1
  } else {
    @exit_column(row) + Int(@exit_remainder(row) > 0)
  }
}

spec fn Line.has(self, column: Int, row: Int) -> Bool {
  @first_row() <= row <= @last_row() and @start(row) <= column < @stop(row)
}

// Whether a cell is the line's, and isn't before the pen's place.
spec fn Line.has_from(self, pen_column: Int, pen_row: Int, column: Int, row: Int) -> Bool {
  @has(column, row) and (row > pen_row or (row == pen_row and column >= pen_column))
}

// Where the pen may be.
spec fn Line.has_place(self, column: Int, row: Int) -> Bool {
  @first_row() <= row <= @last_row()
    and @first_column() <= column <= @last_column()
    and @start(row) <= column
    and (row == @last_row() or column <= @exit_column(row))
}

spec fn Exit.is_for(self, line: Line, row: Int) -> Bool {
  @column == line.exit_column(row)
    and @remainder == line.exit_remainder(row)
    and @has_steps_of(line)
}

spec fn Exit.has_steps_of(self, line: Line) -> Bool {
  opaque
  @denominator == line.scale()
    and @column_step == line.width() / line.height()
    and @remainder_step == (line.width() % line.height()) * units_per_cell
}

// Compares the exit from a row with the left edge of a column.
proof fn exit_against(line: Line, column: Int, row: Int) {
  claim (column * line.scale() < line.scaled_exit(row))
    == (column < line.exit_column(row) + Int(line.exit_remainder(row) > 0))
  claim (column * line.scale() > line.scaled_exit(row)) == (column > line.exit_column(row))
}

// Compares the exit from a row with the ends of the line.
proof fn exit_against_ends(line: Line, row: Int) {
  require line.from.y < line.to.y

  spec top = (row + 1) * units_per_cell
  claim (line.scaled_exit(row) > line.from.x * line.height()) == (top > line.from.y)
  claim (line.scaled_exit(row) < line.to.x * line.height()) == (top < line.to.y)
}

proof fn line_has_its_cells(line: Line, column: Int, row: Int) {
  claim line.has(column, row) == runs_through(line.from, line.to, column, row)

  if line.from.y < line.to.y {
    // Only two of a cell's corners matter.
    geometry.rising(line.from, line.to, column, row)

    // The upper left one is above the line if it's left of the exit from this row.
    prove (geometry.side(line.from, line.to, column, row + 1) > 0)
      == (column * line.scale() < line.scaled_exit(row))

    // The lower right one is below the line if it's right of the exit from the row before.
    prove (geometry.side(line.from, line.to, column + 1, row) < 0)
      == ((column + 1) * line.scale() > line.scaled_exit(row - 1))

    exit_against(line, column, row)
    exit_against(line, column + 1, row - 1)
    exit_against_ends(line, row)
    exit_against_ends(line, row - 1)
    scaling_keeps_order(column * units_per_cell, line.to.x, line.height())
  }
}

// Every exit but the last is within the line's columns, and none is left of the one before.
proof fn exits_are_in_order(line: Line, row: Int) {
  require line.first_row() <= row < line.last_row()
  claim line.first_column() <= line.exit_column(row) <= line.last_column()
  claim line.exit_column(row) <= line.exit_column(row + 1)

  exit_against_ends(line, row)
  exit_against(line, line.first_column(), row)
  exit_against(line, line.last_column() + 1, row)
  exit_against(line, line.exit_column(row), row + 1)
}

proof fn exit_is_unique(line: Line, row: Int, column: Int, remainder: Int) {
  require column * line.scale() + remainder == line.scaled_exit(row), 0 <= remainder < line.scale()
  claim column == line.exit_column(row) and remainder == line.exit_remainder(row)
}

proof fn exit_moves_by_steps(line: Line, exit: Exit, row: Int) {
  require exit.is_for(line, row)

  spec sum = exit.remainder + exit.remainder_step
  spec carry = Int(sum >= exit.denominator)
  claim line.exit_column(row + 1) == exit.column + exit.column_step + carry
  claim line.exit_remainder(row + 1)
    == if sum >= exit.denominator { sum - exit.denominator } else { sum }
  claim 0 <= exit.remainder < exit.denominator <= 1 << 48
    and 0 <= exit.remainder_step < exit.denominator
  claim 0 <= exit.column_step <= 1 << 40

  prove line.scaled_exit(row + 1) == line.scaled_exit(row) + units_per_cell * line.width()
  prove exit.column_step * line.scale() + exit.remainder_step == units_per_cell * line.width()
  prove 0 <= exit.remainder_step < exit.denominator
}

// Whether a bitmap has gained just the line's cells from one place up to another, and those are all
// in the first place's tile.
spec fn is_drawn(
  before: Bitmap,
  after: Bitmap,
  line: Line,
  mirror: Int,
  from: (Int, Int),
  to: (Int, Int),
) -> Bool {
  opaque
  every column: i32, row: i32 {
    is_new =
      line.has_from(from.0, from.1, column, row) and not line.has_from(to.0, to.1, column, row)
    if column >> tile_bits == from.0 >> tile_bits and row >> tile_bits == from.1 >> tile_bits {
      (across, up) = (offset_in_tile(column), offset_in_tile(mirrored(row, mirror)))
      has_bit(after[up], across) == (has_bit(before[up], across) or is_new)
    } else {
      not is_new
    }
  }
}

spec fn has_gained_run(before: Bitmap, after: Bitmap, row: Int, from: Int, stop: Int) -> Bool {
  opaque
  every across: Offset, up: Offset {
    column = (from >> tile_bits) * tile_side + across
    has_bit(after[up], across)
      == (has_bit(before[up], across) or (up == row.floor_mod(tile_side) and from <= column < stop))
  }
}

// The pen draws a run from `place` up to the column `stop`, and goes on to `next`.
proof fn one_more_run(
  first: Bitmap,
  before: Bitmap,
  after: Bitmap,
  line: Line,
  mirror: Int,
  start: (Int, Int),
  place: (Int, Int),
  next: (Int, Int),
  row: Int,
  from: Int,
  stop: Int,
) {
  about is_drawn(first, before, line, mirror, start, place),
    has_gained_run(before, after, row, from, stop),
    is_drawn(first, after, line, mirror, start, next)

  require is_drawn(first, before, line, mirror, start, place)
  require has_gained_run(before, after, row, from, stop),
    from == place.0,
    row == mirrored(place.1, mirror)
  require line.has_place(place.0, place.1), start.0 <= place.0, start.1 <= place.1
  require place.0 >> tile_bits == start.0 >> tile_bits, place.1 >> tile_bits == start.1 >> tile_bits
  require from <= stop <= line.stop(place.1), stop <= ((start.0 >> tile_bits) + 1) * tile_side
  require next == (stop, place.1)
    or (stop == line.stop(place.1) and next == (line.start(place.1 + 1), place.1 + 1))

  claim is_drawn(first, after, line, mirror, start, next)
}
