import random

test "cells to the left of the origin and below it have tiles of their own" {
  expect tile_of(Cell { x: 0, y: 63 }) == TileKey { x: 0, y: 0 }
  expect tile_of(Cell { x: -1, y: 64 }) == TileKey { x: -1, y: 1 }
  expect tile_of(Cell { x: -64, y: -65 }) == TileKey { x: -1, y: -2 }
  expect offset_in_tile(-1) == 63 and offset_in_tile(-64) == 0
}

test "a bitmap with any one bit isn't blank" (column: Offset, row: Offset) {
  var bitmap = blank
  expect is_blank(bitmap)
  bitmap[row] = u64(1) << column
  expect not is_blank(bitmap) and is_marked(bitmap, column, row)
}

test "transposing swaps each bit's row and column" (seed: u32) {
  var rng = random.new(seed), bitmap = blank
  for edit word in bitmap { word = rng.next() }
  before = bitmap
  transpose(edit bitmap)
  for row in 0..tile_side {
    for column in 0..tile_side {
      expect is_marked(bitmap, column, row) == is_marked(before, row, column)
    }
  }
}
