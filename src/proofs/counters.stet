// How a change to one plane changes the counts.
part of counters

spec fn is_trimmed(planes: [Bitmap]) -> Bool {
  planes.size == 0 or not is_blank(planes[planes.size - 1])
}

// What a cell's bit adds to its count, if the bitmap is the plane at this level.
spec fn worth(plane: Bitmap, level: Int, column: Offset, row: Offset) -> Int {
  if has_bit(plane[row], column) { place_value(level) } else { 0 }
}

spec fn place_value(level: Int) -> Int {
  claim result >= 1

  if level <= 0 { 1 } else { 2 * place_value(level - 1) }
}

proof fn top_plane_counts(planes: [Bitmap], column: Offset, row: Offset) {
  require planes.size > 0

  spec top = planes.size - 1
  claim count_in(planes, column, row)
    == count_in(planes[..top], column, row) + worth(planes[top], top, column, row)

  if planes.size > 1 { top_plane_counts(planes[1..], column, row) }
}

proof fn count_fits(planes: [Bitmap], column: Offset, row: Offset) {
  claim count_in(planes, column, row) < place_value(planes.size)
}

proof fn high_digits_are_less(planes: [Bitmap], level: Int, column: Offset, row: Offset) {
  require 0 <= level <= planes.size
  claim count_in(planes[level..], column, row) <= count_in(planes, column, row)

  if level > 0 { high_digits_are_less(planes[1..], level - 1, column, row) }
}

proof fn replacing_a_plane(
  planes: [Bitmap],
  level: Int,
  plane: Bitmap,
  column: Offset,
  row: Offset,
) {
  require 0 <= level < planes.size
  claim count_in(planes.with_item_at(level, plane), column, row) - worth(plane, level, column, row)
    == count_in(planes, column, row) - worth(planes[level], level, column, row)

  if level > 0 {
    replacing_a_plane(planes[1..], level - 1, plane, column, row)
  }
}

proof fn pushing_adds_worth(planes: [Bitmap], top: Bitmap) {
  claim every column: Offset, row: Offset {
    count_in(planes + [top], column, row)
      == count_in(planes, column, row) + worth(top, planes.size, column, row)
  }
}

proof fn carrying_keeps_sum(
  before: [Bitmap],
  carried_in: Bitmap,
  after: [Bitmap],
  carried_out: Bitmap,
  level: Int,
) {
  require 0 <= level < before.size, after.size == before.size
  require after == before.with_item_at(level, after[level])
  require every row: Offset {
    (after[level][row], carried_out[row]) == add_digits(before[level][row], carried_in[row])
  }

  claim every column: Offset, row: Offset {
    count_in(after, column, row) + worth(carried_out, level + 1, column, row)
      == count_in(before, column, row) + worth(carried_in, level, column, row)
  } by {
    replacing_a_plane(before, level, after[level], column, row)
  }

  claim if is_blank(after[level]) and is_blank(carried_out) { is_blank(before[level]) }
}

proof fn borrowing_keeps_difference(
  before: [Bitmap],
  borrowed_in: Bitmap,
  after: [Bitmap],
  borrowed_out: Bitmap,
  level: Int,
) {
  require 0 <= level < before.size, after.size == before.size
  require after == before.with_item_at(level, after[level])
  require every row: Offset {
    (after[level][row], borrowed_out[row]) == subtract_digits(before[level][row], borrowed_in[row])
  }

  claim every column: Offset, row: Offset {
    count_in(after, column, row) - worth(borrowed_out, level + 1, column, row)
      == count_in(before, column, row) - worth(borrowed_in, level, column, row)
  } by {
    replacing_a_plane(before, level, after[level], column, row)
  }
}

// A count that falls by one loses at most one digit, so at most one plane has to go.
proof fn one_pop_trims(before: [Bitmap], after: [Bitmap]) {
  require is_trimmed(before), after.size == before.size
  require every column: Offset, row: Offset {
    count_in(after, column, row) >= count_in(before, column, row) - 1
  }

  spec rest = after[..max(after.size - 1, 0)]
  claim is_trimmed(after) or is_trimmed(rest)
  claim if not is_trimmed(after) {
    every column: Offset, row: Offset {
      count_in(rest, column, row) == count_in(after, column, row)
    }
  }

  if not is_trimmed(after) {
    prove every column: Offset, row: Offset {
      count_in(rest, column, row) == count_in(after, column, row)
    }

    if after.size > 1 {
      top = before[before.size - 1]
      (column, row) = (first_column(top), first_row(top))
      top_plane_counts(before, column, row)
      top_plane_counts(rest, column, row)
      count_fits(rest[..rest.size - 1], column, row)
    }
  }
}
