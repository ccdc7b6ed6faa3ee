import rubblemap { FloorMap, Pose, Scan, UnknownScan, no_return }
import ./helpers { ahead, first_cells, in_cell }

test "withdrawing a scan leaves the evidence of the others" {
  var map = FloorMap.new(1.0)
  misplaced = map.add(in_cell(0, 0), ahead([1.0, 3.0]))
  _ = map.add(in_cell(0, 0), ahead([2.0]))
  expect map.withdraw(misplaced) == Scan { pose: in_cell(0, 0), fan: ahead([1.0, 3.0]) }
  expect first_cells(map, 4) == [(0, 1), (0, 1), (1, 0), (0, 0)]
}

test "a scan can't be withdrawn twice, even after an identical one is added" {
  var map = FloorMap.new(1.0)
  id = map.add(in_cell(0, 0), ahead([1.0]))
  _ = map.withdraw(id)
  expect map.add(in_cell(0, 0), ahead([1.0])) != id
  expect map.withdraw(id) fails UnknownScan { .. }
  expect map.correct(id, in_cell(1, 0)) fails UnknownScan { .. }
  expect first_cells(map, 3) == [(0, 1), (1, 0), (0, 0)]
}

test "a scan with no returns can be corrected and withdrawn" {
  var map = FloorMap.new(1.0)
  id = map.add(in_cell(0, 0), ahead([no_return]))
  map.correct(id, in_cell(5, 5))
  _ = map.withdraw(id)
  expect map.scan_count() == 0 and map.tile_count() == 0
}

test "a correction moves the wall, and frees the tiles of the wrong pose" {
  var map = FloorMap.new(1.0)
  id = map.add(in_cell(-1000, 700), ahead([2.0]))
  map.correct(id, in_cell(1, 0))
  expect first_cells(map, 5) == [(0, 0), (0, 1), (0, 1), (1, 0), (0, 0)]
  expect map.tile_count() == 1 and map.scan(id)?.pose == in_cell(1, 0)
}

test "a refused correction leaves the scan where it was" {
  var map = FloorMap.new(1.0)
  id = map.add(in_cell(0, 0), ahead([2.0]))
  expect map.correct(id, Pose { x: F64.nan(), y: 0.0, heading: 0.0 }) fails :pose_off_grid
  expect map.correct(id, in_cell((1 << 30) - 1, 0)) fails :beam_off_grid(0)
  expect first_cells(map, 3) == [(0, 1), (0, 1), (1, 0)]
  _ = map.withdraw(id)
  expect map.tile_count() == 0
}
