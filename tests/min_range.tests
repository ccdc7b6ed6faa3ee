import rubblemap { Fan, FloorMap, Pose, Scan }
import ./helpers { ahead, in_cell, quarter_turns, seen, start }

test "an error reading draws nothing, when its scan is added, corrected or withdrawn" {
  var map = FloorMap.new(0.5)
  fan = Fan { ..quarter_turns([0.001, 1.0]), min_range: 0.02 }
  id = map.add(start, fan)
  expect seen(map) == [(0, 0, 0, 1), (0, 1, 0, 1), (0, 2, 1, 0)]

  pose = Pose { ..start, x: 1.25 }
  map.correct(id, pose)
  expect seen(map) == [(2, 0, 0, 1), (2, 1, 0, 1), (2, 2, 1, 0)]

  expect map.withdraw(id) == Scan { pose, fan }
  expect map.tile_count() == 0
}

test "with no min_range, the tiniest reading is a wall" {
  var map = FloorMap.new(0.5)
  _ = map.add(start, quarter_turns([each(F32(0.001), F32.from_bits(1)), 1.0]))
  expect seen(map) == [(0, 0, 1, 0), (0, 1, 0, 1), (0, 2, 1, 0)]
}

test "a reading of exactly min_range is a return" {
  var map = FloorMap.new(0.5)
  _ = map.add(start, Fan { ..quarter_turns([0.5]), min_range: 0.5 })
  expect seen(map) == [(0, 0, 0, 1), (1, 0, 1, 0)]
}

test "a reading just below min_range isn't" {
  var map = FloorMap.new(0.5)
  id = map.add(start, Fan { ..quarter_turns([0.49]), min_range: 0.5 })
  expect map.scan(id) is not none and map.bounds() is none
}

test "a min_range has to be at least 0, and less than max_range" {
  var map = FloorMap.new(0.5)
  min_range: F32 = each(-1.0, F32.nan(), 12.0, 13.0, F32.infinity())
  expect map.add(start, Fan { ..quarter_turns([1.0]), min_range }) fails :bad_min_range
  expect map.add(start, Fan { ..quarter_turns([]), min_range }) fails :bad_min_range
  expect map.scan_count() == 0 and map.tile_count() == 0
  expect map.add(start, Fan { ..quarter_turns([1.0]), min_range: -0.0 }) succeeds
}

test "a bad min_range hides no other fault" {
  var map = FloorMap.new(1.0)
  min_range: F32 = each(-1.0, F32.nan(), 200.0)
  (pose, fan) = (in_cell(0, 0), Fan { ..ahead([0.0, 300.0, 2.0, 50.0]), min_range })
  expect map.add(Pose { ..pose, x: 2e9 }, fan) fails :pose_off_grid
  expect map.add(Pose { ..pose, heading: F64.nan() }, fan) fails :bad_angle
  expect map.add(pose, Fan { ..fan, max_range: 0.0 }) fails :bad_max_range
  expect map.add(pose, Fan { ..fan, min_range: 0.0, max_range: 0.0 }) fails :bad_max_range
  expect map.add(in_cell((1 << 30) - 10, 0), fan) fails :beam_off_grid(3)
}

test "a reading below min_range may point off the grid" {
  var map = FloorMap.new(1.0)
  _ = map.add(in_cell((1 << 30) - 1, 0), Fan { ..ahead([2.0]), min_range: 3.0 })
  expect map.scan_count() == 1 and map.bounds() is none
}
