// A counter for each cell of a tile, stored a binary digit at a time.
//
// Plane n holds digit n of all 4,096 counters, so one word of a plane serves a whole row of cells,
// and adding to every marked cell takes a few hundred vector instructions. A plane is added when a
// count first needs it. So a tile that was seen once is small, and no counter sticks at a maximum
// or wraps around, either of which would make it impossible to take a scan back exactly.
import ./grid { Bitmap, Offset, first_column, first_row, is_blank, is_marked, tile_side }

part proofs/counters

// The largest Size. No count gets near it, since a map holds fewer than 2^32 scans.
pub const max_count = 1 << 56

pub type Counters { planes: List<Bitmap> }
  // The last plane is never blank, so equal counts are always stored in the same way.
  claim is_trimmed(@planes)
  claim every column: Offset, row: Offset { count_in(@planes, column, row) <= max_count }

pub spec fn Counters.count(self, column: Offset, row: Offset) -> Int {
  opaque

  claim 0 <= result <= max_count

  count_in(@planes, column, row)
}

// The number whose binary digits are a cell's bits in each plane, lowest first.
spec fn count_in(planes: [Bitmap], column: Offset, row: Offset) -> Int {
  claim result >= 0

  if planes.size == 0 { return 0 }
  Int(has_bit(planes[0][row], column)) + 2 * count_in(planes[1..], column, row)
}

pub fn Counters.new() -> Counters {
  claim every column: Offset, row: Offset { result.count(column, row) == 0 }

  Counters { planes: [] }
}

pub fn Counters.are_all_zero(self) -> Bool {
  claim result == every column: Offset, row: Offset { @count(column, row) == 0 }

  proof if @planes.size > 0 {
    top = @planes[@planes.size - 1]
    top_plane_counts(@planes, first_column(top), first_row(top))
    prove @count(first_column(top), first_row(top)) > 0
  }

  @planes.is_empty()
}

pub fn Counters.get(self, column: Offset, row: Offset) -> Size {
  claim result == @count(column, row)

  var count: Size = 0
  for level, plane in reverse @planes {
    invariant count == count_in(@planes[level..], column, row)

    proof high_digits_are_less(@planes, level, column, row)
    count = 2 * count + Int(is_marked(plane, column, row))
  }

  count
}

// Marks the cells whose counters aren't zero.
pub simd fn Counters.above_zero(self) -> Bitmap {
  claim every column: Offset, row: Offset {
    has_bit(result[row], column) == (@count(column, row) > 0)
  }

  var marked = grid.blank
  for level, plane in @planes {
    invariant every column: Offset, row: Offset {
      has_bit(marked[row], column) == (count_in(@planes[..level], column, row) > 0)
    }

    spec before = marked
    for row in 0..tile_side {
      invariant every other: Offset {
        marked[other] == if other < row { before[other] | plane[other] } else { before[other] }
      }

      marked[row] |= plane[row]
    }

    prove every column: Offset, row: Offset {
      has_bit(marked[row], column) == (count_in(@planes[..level + 1], column, row) > 0)
    } by {
      top_plane_counts(@planes[..level + 1], column, row)
    }
  }

  marked
}

// Adds one to the counter of each marked cell.
pub simd fn Counters.increment(edit self, marked: Bitmap) {
  proved require every column: Offset, row: Offset {
    @count(column, row) + Int(has_bit(marked[row], column)) <= max_count
  }

  claim every column: Offset, row: Offset {
    @count(column, row) == (old self).count(column, row) + Int(has_bit(marked[row], column))
  }

  add_marks(edit @planes, marked)
}

// Subtracts one from the counter of each marked cell. None of those may be zero.
pub simd fn Counters.decrement(edit self, marked: Bitmap) {
  proved require every column: Offset, row: Offset {
    @count(column, row) >= Int(has_bit(marked[row], column))
  }

  claim every column: Offset, row: Offset {
    @count(column, row) == (old self).count(column, row) - Int(has_bit(marked[row], column))
  }

  subtract_marks(edit @planes, marked)
}

inline fn add_marks(edit planes: List<Bitmap>, marked: Bitmap) {
  proved require is_trimmed(planes)
  claim is_trimmed(planes)
  claim every column: Offset, row: Offset {
    count_in(planes, column, row)
      == count_in(old planes, column, row) + Int(has_bit(marked[row], column))
  }

  var carries = marked
  for level in 0..planes.size {
    invariant every column: Offset, row: Offset {
      count_in(planes, column, row) + worth(carries, level, column, row)
        == count_in(old planes, column, row) + Int(has_bit(marked[row], column))
    }

    spec (planes_before, carries_before) = (planes, carries)
    has_carries = add_plane(edit planes[level], edit carries)
    proof carrying_keeps_sum(planes_before, carries_before, planes, carries, level)
    if not has_carries { return }
  }

  proof pushing_adds_worth(planes, carries)
  if not is_blank(carries) { planes.push(carries) }
}

inline fn subtract_marks(edit planes: List<Bitmap>, marked: Bitmap) {
  proved require is_trimmed(planes)
  proved require every column: Offset, row: Offset {
    count_in(planes, column, row) >= Int(has_bit(marked[row], column))
  }

  claim is_trimmed(planes)
  claim every column: Offset, row: Offset {
    count_in(planes, column, row)
      == count_in(old planes, column, row) - Int(has_bit(marked[row], column))
  }

  var borrows = marked
  for level in 0..planes.size {
    invariant every column: Offset, row: Offset {
      count_in(planes, column, row) - worth(borrows, level, column, row)
        == count_in(old planes, column, row) - Int(has_bit(marked[row], column))
    }

    spec (planes_before, borrows_before) = (planes, borrows)
    has_borrows = subtract_plane(edit planes[level], edit borrows)
    proof borrowing_keeps_difference(planes_before, borrows_before, planes, borrows, level)
    if not has_borrows { break }
  }

  prove every column: Offset, row: Offset {
    count_in(planes, column, row)
      == count_in(old planes, column, row) - Int(has_bit(marked[row], column))
  } by {
    count_fits(planes, column, row)
  }

  proof one_pop_trims(old planes, planes)
  if planes.last() is some(top) and is_blank(top) { _ = planes.pop() }
}

// Adds the carries to a plane, and replaces them with those for the next. Returns false if there
// are none.
inline fn add_plane(edit plane: Bitmap, edit carries: Bitmap) -> Bool {
  claim every row: Offset {
    (plane[row], carries[row]) == add_digits((old plane)[row], (old carries)[row])
  }

  claim result == not is_blank(carries)

  var any_carry: u64 = 0
  for row in 0..tile_side {
    invariant every left in row..tile_side {
      plane[left] == (old plane)[left] and carries[left] == (old carries)[left]
    }

    invariant (any_carry == 0) == every done in 0..row { carries[done] == 0 }

    (digits, carry) = add_digits(plane[row], carries[row])
    plane[row] = digits
    carries[row] = carry
    any_carry |= carry
  }

  any_carry != 0
}

// Subtracts the borrows from a plane, and replaces them with those for the next. Returns false if
// there are none.
inline fn subtract_plane(edit plane: Bitmap, edit borrows: Bitmap) -> Bool {
  claim every row: Offset {
    (plane[row], borrows[row]) == subtract_digits((old plane)[row], (old borrows)[row])
  }

  claim result == not is_blank(borrows)

  var any_borrow: u64 = 0
  for row in 0..tile_side {
    invariant (any_borrow == 0) == every done in 0..row { borrows[done] == 0 }

    (digits, borrow) = subtract_digits(plane[row], borrows[row])
    plane[row] = digits
    borrows[row] = borrow
    any_borrow |= borrow
  }

  any_borrow != 0
}

// Adds 64 pairs of binary digits, and returns the sums' digits and their carries.
inline fn add_digits(a: u64, b: u64) -> (u64, u64) {
  claim every i in 0..64 {
    digit(a, i) + digit(b, i) == digit(result.0, i) + 2 * digit(result.1, i)
  }

  (a ^ b, a & b)
}

// Subtracts 64 pairs of binary digits, and returns the differences' digits and their borrows.
inline fn subtract_digits(a: u64, b: u64) -> (u64, u64) {
  claim every i in 0..64 {
    digit(a, i) + 2 * digit(result.1, i) == digit(result.0, i) + digit(b, i)
  }

  (a ^ b, ~a & b)
}

spec fn digit(word: u64, at: Offset) -> Int { Int((word >> at) & 1) }
