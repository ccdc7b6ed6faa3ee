import math { pi, tau }
import rubblemap { BadCellSize, Cell, Evidence, FloorMap, Pose, no_return }
import ./helpers { ahead, all_around, first_cells, in_cell, quarter_turns, shown }

test "a beam clears its way, draws a wall, and says nothing about what's behind it" {
  var map = FloorMap.new(1.0)
  _ = map.add(in_cell(0, 0), ahead([3.0]))
  expect first_cells(map, 5) == [(0, 1), (0, 1), (0, 1), (1, 0), (0, 0)]
}

test "a scan counts once in a cell, however many of its beams reach it" {
  var map = FloorMap.new(1.0)
  _ = map.add(in_cell(0, 0), all_around(List.filled(720, F32(2.0))))
  expect first_cells(map, 4) == [(0, 1), (0, 1), (1, 0), (0, 0)]
}

test "a hit wins within a scan, but separate scans each count" {
  var map = FloorMap.new(1.0)
  _ = map.add(in_cell(0, 0), ahead([3.0, 1.0, 3.0]))
  expect first_cells(map, 4) == [(0, 1), (1, 0), (0, 1), (1, 0)]
  _ = map.add(in_cell(0, 0), ahead([3.0]))
  expect first_cells(map, 4) == [(0, 2), (1, 1), (0, 2), (2, 0)]
}

test "a scan with no returns is kept, and draws nothing, even under the robot" {
  var map = FloorMap.new(1.0)
  _ = map.add(in_cell(0, 0), all_around([no_return, F32.nan(), 0.0, -1.0, 200.0, 500.0]))
  _ = map.add(in_cell(0, 0), ahead([]))
  expect map.scan_count() == 2 and map.tile_count() == 0
}

test "a refused scan draws none of its good beams" {
  var map = FloorMap.new(1.0)
  expect map.add(in_cell((1 << 30) - 10, 0), ahead([2.0, 50.0])) fails :beam_off_grid(1)
  expect map.scan_count() == 0 and map.tile_count() == 0
}

test "scans that are far apart take no room for the floor between them" {
  var map = FloorMap.new(0.05)
  _ = map.add(Pose { x: 0.01, y: 0.01, heading: 0.0 }, ahead([1.0]))
  _ = map.add(Pose { x: -500_000.01, y: 5_400_000.01, heading: 0.0 }, ahead([1.0]))
  expect map.tile_count() == 3
  expect map.cell_at(-499_999.01, 5_400_000.01) == Cell { x: -9_999_981, y: 108_000_000 }
  expect map.evidence(Cell { x: -9_999_981, y: 108_000_000 }) == Evidence { hits: 1, passes: 0 }
  expect map.cell_at(1e12, 0.0) is none and map.cell_at(0.0, F64.nan()) is none
}

test "a cell has to have a size" {
  expect FloorMap.new(each(0.0, -0.05, F64.nan(), F64.infinity())) fails BadCellSize {}
}

fn cell_holding(x: F64, y: F64) -> (Int, Int)? {
  cell = try FloorMap.new(0.5).cell_at(x, y)
  (cell.x, cell.y)
}

// A cell holds its lower and left edges. A position within a 512th of a cell is rounded onto those.
test cell_holding {
  0.1, 0.6         => (0, 1)
  -0.1, 0.6        => (-1, 1)
  0.6, -0.1        => (1, -1)
  -0.6, -1.1       => (-2, -3)
  -0.5, -1.0       => (-1, -2)
  -0.002, -0.002   => (-1, -1)
  -0.0005, -0.0005 => (0, 0)
}

test "cell_at finds the cell where a wall was drawn, on every side of the origin" (x: i16, y: i16) {
  // These are odd 256ths of a cell, so the wall is never on an edge.
  (wall_x, wall_y) = (F64(2 * Int(x) + 1) / 256.0, F64(2 * Int(y) + 1) / 256.0)
  var map = FloorMap.new(1.0)
  _ = map.add(Pose { x: wall_x - 2.0, y: wall_y, heading: 0.0 }, ahead([2.0]))
  expect map.cell_at(wall_x, wall_y).map(cell => map.state(cell)) == :blocked
}

test "for a wall on an edge that's seen from the right, cell_at finds the cell in front" {
  var map = FloorMap.new(0.5)
  _ = map.add(Pose { x: 3.25, y: 0.25, heading: pi }, quarter_turns([2.25]))
  expect shown(map) == "[ #.....]"
  expect map.cell_at(1.0, 0.25) == Cell { x: 2, y: 0 }
}

test "a heading that has counted up many turns draws the same wall" {
  turns = each(16.0, -17.0, 1e6, -1e12)
  var map = FloorMap.new(1.0)
  id = map.add(Pose { ..in_cell(0, 0), heading: turns * tau }, ahead([2.0]))
  expect first_cells(map, 4) == [(0, 1), (0, 1), (1, 0), (0, 0)]
  map.correct(id, Pose { ..in_cell(3, 0), heading: (turns + 0.5) * tau })
  expect first_cells(map, 4) == [(0, 0), (1, 0), (0, 1), (0, 1)]
}

test "a long beam takes just the tiles that it crosses" {
  var map = FloorMap.new(0.125)
  _ = map.add(Pose { x: 0.01, y: 0.01, heading: 0.0 }, ahead([100.0]))
  expect map.tile_count() == 13
}

fn cells_drawn(heading: F64) -> Text {
  var map = FloorMap.new(1.0)
  _ = map.add(Pose { ..in_cell(0, 0), heading }, all_around(List.filled(360, F32(20.2))))
  map.picture().to_text()
}

// Worked out with 60 digits of pi, 9e14 radians is a whole number of turns and this much more.
test "a heading of 9e14 draws the same fan as the small angle that it comes to" {
  expect cells_drawn(9e14) == cells_drawn(5.040320958952894)
}
