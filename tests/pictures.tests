import codec
import rubblemap { Area, Cell, FloorMap, Pose, Thresholds, TooLarge, no_return }
import ./helpers { add_scans, ahead, all_around, in_brackets, in_cell, one_reading }

fn map_with_every_state() -> FloorMap {
  var map = FloorMap.new(1.0)
  _ = map.add(in_cell(0, 0), all_around([2.0, 2.0, 1.0, no_return]))
  add_scans(edit map, 2, ahead([4.0]), in_cell(0, 0))
  map
}

test "a picture has y upward, and shows all four states" {
  map = map_with_every_state()
  picture = map.picture()
  expect picture.to_text() == " #    \n .    \n#..?.#\n"
  expect picture.at(Cell { x: 0, y: 2 }) == :blocked and picture.at(Cell { x: 0, y: 3 }) is none
  expect picture.at(Cell { x: 2, y: 0 }) == :disputed
    and map.state(Cell { x: 2, y: 0 }) == :disputed
  expect map.state(Cell { x: 2, y: 0 }, Thresholds { open_up_to: 34 }) == :open
}

// These bytes were put together with Python's zlib, from the rows in the test above.
test "a picture becomes a PNG file" {
  expected = [
    "89504e470d0a1a0a0000000d4948445200000006000000030203000000cd6f9668000000",
    "0c504c54459aa3adffffff14181ff26b1de9e8e25200000014494441547801010900f6ff",
    "00200000100000976002e70128fa25bb7e0000000049454e44ae426082",
  ]
  expect codec.hex(map_with_every_state().picture().to_png()) == expected.join("")
}

fn map_with_every_present_state() -> FloorMap {
  var map = FloorMap.new(0.5)
  map.mark_break(10)
  (upper, lower) =
    (Pose { x: -0.75, y: 0.25, heading: 0.0 }, Pose { x: -0.75, y: -0.25, heading: 0.0 })
  add_scans(edit map, 1, one_reading(2.0, 0), upper)
  add_scans(edit map, 1, one_reading(1.0, 20), upper)
  add_scans(edit map, 1, one_reading(0.5, 0), lower)
  add_scans(edit map, 1, one_reading(1.0, 20), lower)
  add_scans(edit map, 2, one_reading(1.5, 20), lower)
  map
}

test "both pictures join up across four tiles" {
  map = map_with_every_present_state()
  area = Area { low: Cell { x: -2, y: -1 }, high: Cell { x: 2, y: 0 } }
  expect map.tile_count() == 4
  expect map.picture().area == area and map.present_picture().area == area
  expect in_brackets(map.present_picture().to_text()) == "[..X,#][.o?# ]"
  expect in_brackets(map.picture().to_text()) == "[..#.#][.??# ]"
}

// These bytes were put together with Python's zlib, as 5 by 2 pixels of four bits each:
//   ffffff ffffff e0009d 3d8bff 14181f
//   ffffff 00b33c f26b1d 14181f 9aa3ad
test "a present picture becomes a PNG file" {
  expected = [
    "89504e470d0a1a0a0000000d494844520000000500000002040300000062440b6e000000",
    "15504c54459aa3adffffff14181ff26b1d3d8bffe0009d00b33c80acaa46000000134944",
    "41547801010800f7ff001154200016320003bd00ce6235b3090000000049454e44ae4260",
    "82",
  ]
  expect codec.hex(map_with_every_present_state().present_picture().to_png()) == expected.join("")
}

test "an empty map has no bounds, and its picture is one unseen cell" {
  map = FloorMap.new(1.0)
  expect map.bounds() is none and map.picture().to_text() == " \n"
}

test "a wild pose makes the whole picture too large, until it's withdrawn" {
  var map = FloorMap.new(1.0)
  _ = map.add(in_cell(0, 0), ahead([2.0]))
  wild = map.add(in_cell(1_000_000_000, -1_000_000_000), ahead([2.0]))
  expect map.picture() fails TooLarge { .. }
  near = Area { low: Cell { x: 1, y: 0 }, high: Cell { x: 3, y: 0 } }
  expect map.picture(near).to_text() == ".# \n"
  _ = map.withdraw(wild)
  expect map.picture(max_cells: 3).to_text() == "..#\n"
  expect map.picture(max_cells: 2) fails TooLarge { .. }
}

test "the largest area is refused without overflow" {
  low = Cell { x: i32.min_value(), y: i32.min_value() }
  high = Cell { x: i32.max_value(), y: i32.max_value() }
  expect FloorMap.new(1.0).picture(Area { low, high }, max_cells: 1 << 56) fails TooLarge { .. }
}

test "a picture has each cell of its area, and none of those around it" {
  map = map_with_every_state()
  picture = map.picture(Area { low: Cell { x: -1, y: 0 }, high: Cell { x: 2, y: 1 } })
  for y in -2..=3 {
    for x in -3..=4 {
      cell = Cell { x: i32(x), y: i32(y) }
      is_inside = -1 <= x <= 2 and 0 <= y <= 1
      expect picture.area.has(cell) == is_inside
      expect picture.at(cell) == if is_inside { some(map.state(cell)) } else { none }
    }
  }
}
