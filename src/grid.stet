// The floor is cut into square cells, and the cells are grouped into tiles of 64 by 64. Within a
// cell, positions are whole numbers of units, so following a beam involves no rounding.

part proofs/grid

pub const tile_bits = 6
pub const tile_side = 1 << tile_bits
pub const unit_bits = 8
pub const units_per_cell = 1 << unit_bits

// The grid reaches this far from its origin each way, which is 2^30 cells.
pub const max_units = units_per_cell << 30

pub type Units = Int where -max_units <= it <= max_units

// A row or a column within a tile.
pub type Offset = Int where 0 <= it < tile_side

pub data Point { x: Units, y: Units }

// The beams of one scan that came back. Those in `ends` draw walls, and those in `cut` don't.
pub data Beams { origin: Point, ends: List<Point>, cut: List<CutBeam> = [] }

// A beam that came back from `end`, but only clears space as far as `stop`.
pub data CutBeam { stop: Point, end: Point }

// Cell (0, 0) has its lower left corner at the origin. x grows to the right, and y upward.
pub data Cell { x: i32, y: i32 }

// There are just enough tiles to hold every Cell.
pub type TileIndex = i32 where -(1 << 25) <= it < 1 << 25

// Tile (0, 0) holds the cells from (0, 0) to (63, 63).
pub data TileKey { x: TileIndex, y: TileIndex }

// One bit for each cell of a tile. Each word is a row, with its leftmost cell in the lowest bit.
pub type Bitmap = [u64; tile_side]

pub const blank: Bitmap = [0; tile_side]

pub fn tile_of(cell: Cell) -> TileKey { TileKey { x: cell.x >> tile_bits, y: cell.y >> tile_bits } }

pub fn offset_in_tile(coordinate: Int) -> Offset {
  claim result == coordinate.floor_mod(tile_side)

  coordinate & (tile_side - 1)
}

pub spec fn cell_in(tile: TileKey, column: Offset, row: Offset) -> Cell {
  claim tile_of(result) == tile
  claim offset_in_tile(result.x) == column and offset_in_tile(result.y) == row

  Cell { x: i32(Int(tile.x) * tile_side + column), y: i32(Int(tile.y) * tile_side + row) }
}

// Whether a cell is marked in a bitmap of its tile.
pub spec fn has_cell(bitmap: Bitmap, cell: Cell) -> Bool {
  has_bit(bitmap[offset_in_tile(cell.y)], offset_in_tile(cell.x))
}

pub fn is_marked(bitmap: Bitmap, column: Offset, row: Offset) -> Bool {
  claim result == has_bit(bitmap[row], column)

  ((bitmap[row] >> column) & 1) == 1
}

pub simd fn is_blank(bitmap: Bitmap) -> Bool {
  claim result == every row in 0..tile_side { bitmap[row] == 0 }

  var bits: u64 = 0
  for row in 0..tile_side { bits |= bitmap[row] }

  bits == 0
}

// Where to find a marked cell in a bitmap that isn't blank.
pub spec fn first_row(bitmap: Bitmap) -> Offset {
  opaque

  claim is_blank(bitmap) or bitmap[result] != 0

  bitmap.find_where(word => word != 0) else 0
}

pub spec fn first_column(bitmap: Bitmap) -> Offset {
  opaque

  claim is_blank(bitmap) or has_bit(bitmap[first_row(bitmap)], result)

  bitmap[first_row(bitmap)].trailing_zeros() % tile_side
}

// Turns rows into columns, by swapping ever smaller blocks across the diagonal.
pub simd fn transpose(edit bitmap: Bitmap) {
  claim every column: Offset, row: Offset {
    has_bit(bitmap[row], column) == has_bit((old bitmap)[column], row)
  }

  swap_blocks(edit bitmap, 32, 0x0000_0000_ffff_ffff)
  swap_blocks(edit bitmap, 16, 0x0000_ffff_0000_ffff)
  swap_blocks(edit bitmap, 8, 0x00ff_00ff_00ff_00ff)
  swap_blocks(edit bitmap, 4, 0x0f0f_0f0f_0f0f_0f0f)
  swap_blocks(edit bitmap, 2, 0x3333_3333_3333_3333)
  swap_blocks(edit bitmap, 1, 0x5555_5555_5555_5555)
  proof trading_all_transposes(old bitmap, bitmap)
}

inline fn swap_blocks(edit bitmap: Bitmap, side: Int, left_halves: u64) {
  require 1 <= side <= 32
  proved require is_stage(side, left_halves)
  claim is_traded(old bitmap, bitmap, side)

  for block in 0..tile_side / (2 * side) {
    invariant is_swapped_below(old bitmap, bitmap, side, left_halves, block * 2 * side)

    for step in 0..side {
      row = block * 2 * side + step
      prove row + side < tile_side and (row & side) == 0
      spec before = bitmap
      changes = ((bitmap[row] >> side) ^ bitmap[row + side]) & left_halves
      bitmap[row] ^= changes <<% side
      bitmap[row + side] ^= changes
      proof one_more_pair(old bitmap, before, bitmap, side, left_halves, row)
    }

    proof upper_half_is_done(old bitmap, bitmap, side, left_halves, block)
  }

  proof swapping_all_trades(old bitmap, bitmap, side, left_halves)
}
