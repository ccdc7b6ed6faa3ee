// A counter for each cell of a tile, stored a binary digit at a time.
//
// Plane n holds digit n of all 4,096 counters, so one word of a plane serves a whole row of cells,
// and adding to every marked cell takes a few hundred vector instructions. A plane is added when a
// count first needs it. So a tile that was seen once is small, and no counter sticks at a maximum
// or wraps around, either of which would make it impossible to take a scan back exactly.
import ./grid { Bitmap, Offset, is_marked, is_blank, tile_side }

// The last plane is never blank, so equal counts are always stored in the same way.
pub type Counters { planes: List<Bitmap> }

pub fn Counters.new() -> Counters { Counters { planes: [] } }

pub fn Counters.are_all_zero(self) -> Bool { @planes.is_empty() }

pub fn Counters.get(self, column: Offset, row: Offset) -> Size {
  var count: Size = 0
  for plane in reverse @planes { count = 2 * count + Int(is_marked(plane, column, row)) }
  count
}

// Marks the cells whose counters aren't zero.
pub simd fn Counters.above_zero(self) -> Bitmap {
  var marked = grid.blank
  for plane in @planes {
    for row in 0..tile_side { marked[row] |= plane[row] }
  }

  marked
}

// Adds one to the counter of each marked cell.
pub simd fn Counters.increment(edit self, marked: Bitmap) {
  var carries = marked
  for edit plane in @planes {
    var any_carry: u64 = 0
    for row in 0..tile_side {
      (digits, carry) = add_digits(plane[row], carries[row])
      plane[row] = digits
      carries[row] = carry
      any_carry |= carry
    }

    if any_carry == 0 { return }
  }

  if not is_blank(carries) { @planes.push(carries) }
}

// Subtracts one from the counter of each marked cell. None of those may be zero.
pub simd fn Counters.decrement(edit self, marked: Bitmap) {
  var borrows = marked
  for edit plane in @planes {
    var any_borrow: u64 = 0
    for row in 0..tile_side {
      (digits, borrow) = subtract_digits(plane[row], borrows[row])
      plane[row] = digits
      borrows[row] = borrow
      any_borrow |= borrow
    }

    if any_borrow == 0 { break }
  }

  if not is_blank(borrows) { panic("only evidence that was added is taken away") }
  if @planes.last() is some(top) and is_blank(top) { _ = @planes.pop() }
}

// Adds 64 pairs of binary digits, and returns the sums' digits and their carries.
inline fn add_digits(a: u64, b: u64) -> (u64, u64) {
  claim every i in 0..64 {
    digit(a, i) + digit(b, i) == digit(result.0, i) + 2 * digit(result.1, i)
  }

  (a ^ b, a & b)
}

// Subtracts 64 pairs of binary digits, and returns the differences' digits and their borrows.
inline fn subtract_digits(a: u64, b: u64) -> (u64, u64) {
  claim every i in 0..64 {
    digit(a, i) + 2 * digit(result.1, i) == digit(result.0, i) + digit(b, i)
  }

  (a ^ b, ~a & b)
}

spec fn digit(word: u64, at: Offset) -> Int { Int((word >> at) & 1) }
