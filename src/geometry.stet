// Says which cells a beam hits and runs through, for claims to use. None of this is compiled.
//
// It's plain geometry on exact numbers, and shares nothing with the code that draws beams.
import ./grid { Point, units_per_cell }

// Whether a beam ends in a cell. If it ends exactly on an edge, that's the cell beyond the edge.
pub spec fn ends_in(origin: Point, end: Point, column: Int, row: Int) -> Bool {
  stops_in(origin.x, end.x, column) and stops_in(origin.y, end.y, row)
}

// Whether some length of the segment from a to b lies in a cell. Touching a corner isn't enough.
//
// A segment misses a square only if a gap parts them along x, along y, or across the segment.
pub spec fn runs_through(a: Point, b: Point, column: Int, row: Int) -> Bool {
  opaque
  a != b
    and overlaps(a.x, b.x, column)
    and overlaps(a.y, b.y, row)
    and (a.x == b.x or a.y == b.y or has_corners_on_both_sides(a, b, column, row))
}

// Whether a move along one axis stops in a column or a row.
spec fn stops_in(from: Int, to: Int, index: Int) -> Bool {
  (low, high) = (index * units_per_cell, (index + 1) * units_per_cell)
  if to < from { low < to <= high } else { low <= to < high }
}

// Whether a move along one axis is ever inside a column or a row. One that stays on the line
// between two of them is in the higher.
spec fn overlaps(from: Int, to: Int, index: Int) -> Bool {
  (low, high) = (index * units_per_cell, (index + 1) * units_per_cell)
  if from == to { low <= from < high } else { min(from, to) < high and max(from, to) > low }
}

spec fn has_corners_on_both_sides(a: Point, b: Point, column: Int, row: Int) -> Bool {
  (lower_left, lower_right) = (side(a, b, column, row), side(a, b, column + 1, row))
  (upper_left, upper_right) = (side(a, b, column, row + 1), side(a, b, column + 1, row + 1))
  (lower_left > 0 or lower_right > 0 or upper_left > 0 or upper_right > 0)
    and (lower_left < 0 or lower_right < 0 or upper_left < 0 or upper_right < 0)
}

// Positive if a cell's lower left corner is to the left of the line from a to b, and 0 if it's on
// it.
pub spec fn side(a: Point, b: Point, column: Int, row: Int) -> Int {
  (b.x - a.x) * (row * units_per_cell - a.y) - (b.y - a.y) * (column * units_per_cell - a.x)
}

// A beam clears nothing beyond the cell that it ends in, or behind the one that it starts in.
pub proof fn stays_short_of_its_wall(
  origin: Point,
  end: Point,
  wall: (Int, Int),
  cell: (Int, Int),
) {
  require ends_in(origin, end, wall.0, wall.1), runs_through(origin, end, cell.0, cell.1)

  spec start = (origin.x.floor_div(units_per_cell), origin.y.floor_div(units_per_cell))
  claim min(start.0, wall.0) <= cell.0 <= max(start.0, wall.0)
  claim min(start.1, wall.1) <= cell.1 <= max(start.1, wall.1)
}

// The drawing code turns every beam into one that goes to the right and never falls.
pub proof fn is_symmetric(a: Point, b: Point, column: Int, row: Int) {
  spec answer = runs_through(a, b, column, row)
  claim answer == runs_through(b, a, column, row)
  claim answer == runs_through(Point { x: a.y, y: a.x }, Point { x: b.y, y: b.x }, row, column)
  claim if a.y != b.y {
    answer == runs_through(Point { x: a.x, y: -a.y }, Point { x: b.x, y: -b.y }, column, -1 - row)
  }
}

// If a line rises to the right, then only a cell's upper left and lower right corners matter.
pub proof fn rising(a: Point, b: Point, column: Int, row: Int) {
  require a.x < b.x, a.y < b.y
  claim runs_through(a, b, column, row)
    == (overlaps(a.x, b.x, column)
      and overlaps(a.y, b.y, row)
      and side(a, b, column, row + 1) > 0
      and side(a, b, column + 1, row) < 0)
}
