// Rectangles of cells.
import ./grid { Cell, TileKey, tile_side }

// A rectangle of cells, which includes both its lower left corner and its upper right.
pub data Area { low: Cell, high: Cell } where low.x <= high.x and low.y <= high.y

// Returns the smallest area that holds both cells. Use this for cells that come from input, since
// `Area { … }` panics if its corners are swapped.
pub fn Area.between(a: Cell, b: Cell) -> Area {
  claim never panics
  claim result.has(a) and result.has(b)
  claim result.width() == (Int(a.x) - b.x).abs() + 1
  claim result.height() == (Int(a.y) - b.y).abs() + 1

  around(Area { low: a, high: a }, Area { low: b, high: b })
}

pub fn Area.width(self) -> Size { Int(@high.x) - @low.x + 1 }

pub fn Area.height(self) -> Size { Int(@high.y) - @low.y + 1 }

pub fn Area.has(self, cell: Cell) -> Bool {
  claim result == (0 <= cell.x - @low.x < @width() and 0 <= cell.y - @low.y < @height())

  @low.x <= cell.x <= @high.x and @low.y <= cell.y <= @high.y
}

// Returns the smallest area that holds two others.
pub fn around(a: Area, b: Area) -> Area {
  Area {
    low: Cell { x: min(a.low.x, b.low.x), y: min(a.low.y, b.low.y) },
    high: Cell { x: max(a.high.x, b.high.x), y: max(a.high.y, b.high.y) },
  }
}

// Returns the part of an area that's in a tile, or none if they don't meet.
pub inline fn clip(area: Area, key: TileKey) -> Area? {
  claim every cell: Cell {
    (result is some(part) and part.has(cell)) == (area.has(cell) and grid.tile_of(cell) == key)
  }

  (tile_left, tile_bottom) = (Int(key.x) * tile_side, Int(key.y) * tile_side)
  (left, right) = (max(tile_left, area.low.x), min(tile_left + tile_side - 1, area.high.x))
  (bottom, top) = (max(tile_bottom, area.low.y), min(tile_bottom + tile_side - 1, area.high.y))
  if left > right or bottom > top { return none }

  Area { low: Cell { x: i32(left), y: i32(bottom) }, high: Cell { x: i32(right), y: i32(top) } }
}
