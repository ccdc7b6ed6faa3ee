// Why `transpose` works. Each stage has every cell trade one binary digit of its column's number
// with the same digit of its row's. Once all six are traded, so are the column and the row.
part of grid

spec fn is_stage(side: Int, left_halves: u64) -> Bool {
  (side == 32 and left_halves == 0x0000_0000_ffff_ffff)
    or (side == 16 and left_halves == 0x0000_ffff_0000_ffff)
    or (side == 8 and left_halves == 0x00ff_00ff_00ff_00ff)
    or (side == 4 and left_halves == 0x0f0f_0f0f_0f0f_0f0f)
    or (side == 2 and left_halves == 0x3333_3333_3333_3333)
    or (side == 1 and left_halves == 0x5555_5555_5555_5555)
}

// A number with some of its binary digits taken from another.
spec fn mixed(own: Offset, other: Offset, digits: Offset) -> Offset {
  opaque
  (own & (63 - digits)) | (other & digits)
}

spec fn is_traded(before: Bitmap, after: Bitmap, digits: Offset) -> Bool {
  opaque
  every column: Offset, row: Offset {
    has_bit(after[row], column)
      == has_bit(before[mixed(row, column, digits)], mixed(column, row, digits))
  }
}

proof fn trades_add_up(first: Bitmap, second: Bitmap, third: Bitmap, early: Offset, late: Offset) {
  about is_traded(first, second, early), is_traded(second, third, late)
  claim if is_traded(first, second, early)
      and is_traded(second, third, late)
      and (early & late) == 0 {
    is_traded(first, third, early | late)
  }

  if is_traded(first, second, early) and is_traded(second, third, late) and (early & late) == 0 {
    prove every column: Offset, row: Offset {
      has_bit(third[row], column)
        == has_bit(first[mixed(row, column, early | late)], mixed(column, row, early | late))
    } by {
      mixes_add_up(row, column, early, late)
    }
  }
}

proof fn mixes_add_up(a: Offset, b: Offset, early: Offset, late: Offset) {
  require (early & late) == 0
  claim mixed(mixed(a, b, late), mixed(b, a, late), early) == mixed(a, b, early | late) by bits
}

proof fn trading_all_transposes(before: Bitmap, after: Bitmap) {
  require is_traded(before, after, 63)
  claim every column: Offset, row: Offset {
    has_bit(after[row], column) == has_bit(before[column], row)
  }
}

// What a stage makes of a row, and of its partner, which is `side` rows above or below it.
spec fn swapped_row(own: u64, partner: u64, row: Offset, side: Offset, left_halves: u64) -> u64 {
  if (row & side) == 0 {
    own ^ ((((own >> side) ^ partner) & left_halves) <<% side)
  } else {
    own ^ (((partner >> side) ^ own) & left_halves)
  }
}

// Whether just those pairs of rows have been swapped whose lower row is below `end`.
spec fn is_swapped_below(
  before: Bitmap,
  now: Bitmap,
  side: Offset,
  left_halves: u64,
  end: Int,
) -> Bool {
  opaque
  every row: Offset {
    now[row]
      == if row - (row & side) < end {
        swapped_row(before[row], before[row ^ side], row, side, left_halves)
      } else {
        before[row]
      }
  }
}

proof fn one_more_pair(
  start: Bitmap,
  before: Bitmap,
  after: Bitmap,
  side: Offset,
  left_halves: u64,
  row: Offset,
) {
  require is_stage(side, left_halves), row + side < tile_side, (row & side) == 0
  require is_swapped_below(start, before, side, left_halves, row)
  require after[row]
    == before[row] ^ ((((before[row] >> side) ^ before[row + side]) & left_halves) <<% side)
  require after[row + side]
    == before[row + side] ^ (((before[row] >> side) ^ before[row + side]) & left_halves)
  require every other: Offset {
    other == row or other == row + side or after[other] == before[other]
  }

  claim is_swapped_below(start, after, side, left_halves, row + 1)

  prove (row ^ side) == row + side
    and ((row + side) ^ side) == row
    and ((row + side) & side) == side
  prove every other: Offset { (other & side) == 0 or (other & side) == side }
}

proof fn upper_half_is_done(
  before: Bitmap,
  now: Bitmap,
  side: Offset,
  left_halves: u64,
  block: Offset,
) {
  require is_stage(side, left_halves)
  require is_swapped_below(before, now, side, left_halves, block * 2 * side + side)
  claim is_swapped_below(before, now, side, left_halves, (block + 1) * 2 * side)
}

proof fn swapping_all_trades(before: Bitmap, after: Bitmap, side: Offset, left_halves: u64) {
  require is_stage(side, left_halves), is_swapped_below(before, after, side, left_halves, tile_side)
  claim is_traded(before, after, side)

  prove every column: Offset, row: Offset {
    has_bit(after[row], column)
      == has_bit(before[mixed(row, column, side)], mixed(column, row, side))
  } by {
    swapping_trades_a_bit(before[row], before[row ^ side], side, left_halves, column, row)
  }
}

proof fn swapping_trades_a_bit(
  own: u64,
  partner: u64,
  side: Offset,
  left_halves: u64,
  column: Offset,
  row: Offset,
) {
  require is_stage(side, left_halves)

  spec stays = (row & side) == (column & side)
  claim mixed(row, column, side) == if stays { row } else { row ^ side } by bits
  claim has_bit(swapped_row(own, partner, row, side, left_halves), column)
    == has_bit(if stays { own } else { partner }, mixed(column, row, side)) by bits
}
