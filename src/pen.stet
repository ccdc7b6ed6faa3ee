// Draws one line into bitmaps, a tile at a time, as a run of bits for each row that it crosses.
import ./geometry { runs_through }
import ./grid {
  Bitmap, Offset, Point, TileKey, max_units, offset_in_tile, tile_bits, tile_side, unit_bits,
  units_per_cell,
}

part proofs/pen

// The line is drawn from left to right, and mirrored if need be so that it never falls. The mirror
// image of row n is row ~n, so an exclusive or with `mirror` turns a row back.
pub type Pen {
  pub readonly column: Int,
  pub readonly row: Int,
  last_column: Int,
  last_row: Int,
  mirror: Int,
  exit: Exit,
  line: ProofOnly<Line>,
}
  claim @mirror == 0 or @mirror == -1
  claim @last_column == @line.last_column() and @last_row == @line.last_row()
  claim @line.has_place(@column, @row) and @exit.is_for(@line, @row)

// Whether a cell is one of the line's, and is yet to be drawn.
pub spec fn Pen.has_ahead(self, column: Int, row: Int) -> Bool {
  @line.has_from(@column, @row, column, mirrored(row, @mirror))
}

pub inline fn Pen.new(a: Point, b: Point) -> Pen {
  proved require a.x != b.x
  claim every column: i32, row: i32 {
    result.has_ahead(column, row) == runs_through(a, b, column, row)
  }

  (left, right) = if a.x < b.x { (a, b) } else { (b, a) }
  mirror = if right.y < left.y { -1 } else { 0 }
  (bottom, top) = if right.y < left.y { (-left.y, -right.y) } else { (left.y, right.y) }
  spec line = Line { from: Point { x: left.x, y: bottom }, to: Point { x: right.x, y: top } }
  prove every column: i32, row: i32 {
    line.has(column, mirrored(row, mirror)) == runs_through(a, b, column, row)
  } by {
    // A beam runs through the same cells from either end, and its mirror image runs through their
    // mirror images.
    geometry.is_symmetric(a, b, column, row)
    line_has_its_cells(line, column, mirrored(row, mirror))
  }

  row = bottom >> unit_bits
  exit = first_exit(left.x, bottom, right.x - left.x, max(top - bottom, 1))
  proof exit_is_unique(line, row, exit.column, exit.remainder)
  Pen {
    column: left.x >> unit_bits,
    row,
    last_column: (right.x - 1) >> unit_bits,
    last_row: max(row, (top - 1) >> unit_bits),
    mirror,
    exit,
    line: proof_only(line),
  }
}

// The tile that's to be drawn next.
pub inline fn Pen.tile(self) -> TileKey {
  claim result.x.abs() <= 1 << 24 and result.y.abs() <= (1 << 24) + 1
  claim result.x == @column >> tile_bits and result.y == mirrored(@row, @mirror) >> tile_bits

  TileKey { x: i32(@column >> tile_bits), y: i32((@row ^ @mirror) >> tile_bits) }
}

// Draws the part of the line that's in the pen's tile. Returns false if that was the last.
pub inline fn Pen.draw_tile(edit self, edit bitmap: Bitmap) -> Bool {
  spec tile = (old self).tile()

  claim if result {
    @row > old @row or (@row == old @row and @column > old @column)
  }

  claim every column: i32, row: i32 {
    is_ahead = result and @has_ahead(column, row)
    was_ahead = (old self).has_ahead(column, row)
    if column >> tile_bits == tile.x and row >> tile_bits == tile.y {
      (has_bit(bitmap[offset_in_tile(row)], offset_in_tile(column)) or is_ahead)
        == (has_bit((old bitmap)[offset_in_tile(row)], offset_in_tile(column)) or was_ahead)
    } else {
      is_ahead == was_ahead
    }
  }

  spec (line, start) = (@line, (@column, @row))
  next_tile_column = ((@column >> tile_bits) + 1) << tile_bits
  next_tile_row = ((@row >> tile_bits) + 1) << tile_bits
  stop_row = min(next_tile_row, @last_row)
  while @row < stop_row and @exit.column < next_tile_column {
    invariant line.has_place(@column, @row) and @exit.is_for(line, @row)
    invariant start.0 <= @column < next_tile_column and start.1 <= @row <= stop_row
    invariant is_drawn(old bitmap, bitmap, line, @mirror, start, (@column, @row))

    proof exits_are_in_order(line, @row)
    proof exit_moves_by_steps(line, @exit, @row)

    // If the line leaves this row exactly at a corner, it doesn't touch the cell to the right.
    draw_run(edit bitmap, @row ^ @mirror, @column, @exit.column, @exit.remainder > 0)
    @column = @exit.column
    @row += 1
    @exit.advance()
  }

  if @row == next_tile_row { return true }

  if @row == @last_row and @last_column < next_tile_column {
    draw_run(edit bitmap, @row ^ @mirror, @column, @last_column, true)
    prove is_drawn(old bitmap, bitmap, line, @mirror, start, (@last_column + 1, @row))
    return false
  }

  proof if @row < @last_row { exits_are_in_order(line, @row) }
  draw_run(edit bitmap, @row ^ @mirror, @column, next_tile_column - 1, true)
  @column = next_tile_column
  prove is_drawn(old bitmap, bitmap, line, @mirror, start, (@column, @row))
  true
}

// Marks a row's cells from one column to another in the same tile.
inline fn draw_run(edit bitmap: Bitmap, row: Int, from: Int, to: Int, includes_end: Bool) {
  proved require from <= to and from >> tile_bits == to >> tile_bits
  claim has_gained_run(old bitmap, bitmap, row, from, to + Int(includes_end))

  bitmap[offset_in_tile(row)] |= run(offset_in_tile(from), offset_in_tile(to), includes_end)
}

inline fn run(from: Offset, to: Offset, includes_end: Bool) -> u64 {
  proved require from <= to
  claim every column in 0..64 {
    has_bit(result, column) == (from <= column < to + Int(includes_end))
  }

  ((u64(1) + u64(Int(includes_end))) <<% to) -% (u64(1) << from)
}

// Where a rising line leaves its current row: at `column + remainder / denominator`, exactly. The
// steps say how far that moves from one row to the next.
type Exit { column: Int, remainder: Int, denominator: Int, column_step: Int, remainder_step: Int }

// Starts with the row of (x, y), for a line that goes `width` to the right as it rises by `height`.
inline fn first_exit(x: Int, y: Int, width: Int, height: Int) -> Exit {
  proved require x.abs() <= max_units, 0 < width <= 2 * max_units, 0 < height <= 2 * max_units
  claim result.denominator == height * units_per_cell and 0 <= result.remainder < result.denominator
  claim result.column * result.denominator + result.remainder
    == x * height + (((y >> unit_bits) + 1) * units_per_cell - y) * width
  claim result.column_step == width / height
    and result.remainder_step == (width % height) * units_per_cell

  rise_to_edge = units_per_cell - (y & (units_per_cell - 1))
  numerator = (x & (units_per_cell - 1)) * height + rise_to_edge * width
  denominator = height * units_per_cell
  Exit {
    column: (x >> unit_bits) + numerator / denominator,
    remainder: numerator % denominator,
    denominator,
    column_step: width / height,
    remainder_step: (width % height) * units_per_cell,
  }
}

inline fn Exit.advance(edit self) {
  remainder = @remainder + @remainder_step
  has_carry = remainder >= @denominator
  @remainder = if has_carry { remainder - @denominator } else { remainder }
  @column += @column_step + Int(has_carry)
}
