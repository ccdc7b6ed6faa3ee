// The floor is cut into square cells, and the cells are grouped into tiles of 64 by 64. Within a
// cell, positions are whole numbers of units, so following a beam involves no rounding.

pub const tile_bits = 6
pub const tile_side = 1 << tile_bits
pub const unit_bits = 8
pub const units_per_cell = 1 << unit_bits

// The grid reaches this far from its origin each way, which is 2^30 cells.
pub const max_units = units_per_cell << 30

pub type Units = Int where -max_units <= it <= max_units

// A row or a column within a tile.
pub type Offset = Int where 0 <= it < tile_side

pub data Point { x: Units, y: Units }

// The beams of one scan that came back.
pub data Beams { origin: Point, ends: List<Point> }

// Cell (0, 0) has its lower left corner at the origin. x grows to the right, and y upward.
pub data Cell { x: i32, y: i32 }

// Tile (0, 0) holds the cells from (0, 0) to (63, 63).
pub data TileKey { x: i32, y: i32 }

// One bit for each cell of a tile. Each word is a row, with its leftmost cell in the lowest bit.
pub type Bitmap = [u64; tile_side]

pub const blank: Bitmap = [0; tile_side]

pub fn tile_of(cell: Cell) -> TileKey { TileKey { x: cell.x >> tile_bits, y: cell.y >> tile_bits } }

pub fn offset_in_tile(coordinate: Int) -> Offset {
  claim result == coordinate.floor_mod(tile_side)

  coordinate & (tile_side - 1)
}

pub fn has_bit(bitmap: Bitmap, column: Offset, row: Offset) -> Bool {
  ((bitmap[row] >> column) & 1) == 1
}

pub simd fn is_blank(bitmap: Bitmap) -> Bool {
  var bits: u64 = 0
  for row in 0..tile_side { bits |= bitmap[row] }
  bits == 0
}

// Turns rows into columns, by swapping ever smaller blocks across the diagonal.
pub simd fn transpose(edit bitmap: Bitmap) {
  swap_blocks(edit bitmap, 32, 0x0000_0000_ffff_ffff)
  swap_blocks(edit bitmap, 16, 0x0000_ffff_0000_ffff)
  swap_blocks(edit bitmap, 8, 0x00ff_00ff_00ff_00ff)
  swap_blocks(edit bitmap, 4, 0x0f0f_0f0f_0f0f_0f0f)
  swap_blocks(edit bitmap, 2, 0x3333_3333_3333_3333)
  swap_blocks(edit bitmap, 1, 0x5555_5555_5555_5555)
}

inline fn swap_blocks(edit bitmap: Bitmap, side: Int, left_halves: u64) {
  require 1 <= side <= 32

  for block in 0..tile_side / (2 * side) {
    for step in 0..side {
      row = block * 2 * side + step
      changes = ((bitmap[row] >> side) ^ bitmap[row + side]) & left_halves
      bitmap[row] ^= changes <<% side
      bitmap[row + side] ^= changes
    }
  }
}
