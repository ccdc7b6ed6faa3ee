import rubblemap { Cell, Fan, FloorMap, Pose, no_return }
import ./helpers { quarter_turns, start }

fn unlimited(take ranges: List<F32>) -> Fan {
  Fan { ..quarter_turns(ranges), max_range: F32.infinity() }
}

fn hits(map: FloorMap, x: i32, y: i32) -> Int { map.evidence(Cell { x, y }).hits }

test "by default a beam may be 8,192 cells long, and no longer" {
  var map = FloorMap.new(0.5)
  expect map.add(start, unlimited([1.0, 4096.5, 5000.0])) fails :beam_too_long(1)
  expect map.add(start, unlimited([4096.0005])) fails :beam_too_long(0)
  expect map.scan_count() == 0 and map.tile_count() == 0
  _ = map.add(start, unlimited([4096.0]))
  expect hits(map, 8192, 0) == 1
}

test "a map can have a higher limit" {
  fan = unlimited([1.0, 4096.5, 5000.0])
  var tight = FloorMap.new(0.5, max_beam_cells: 8193)
  expect tight.add(start, fan) fails :beam_too_long(2)

  var map = FloorMap.new(0.5, max_beam_cells: each(10_000, 1 << 56))
  _ = map.add(start, fan)
  expect [hits(map, 2, 0), hits(map, 0, 8193), hits(map, -10_000, 0)] == [1, 1, 1]
}

test "a whole fan of wild readings is refused, unless max_range makes them no returns" {
  var map = FloorMap.new(0.05)
  fan = Fan { ..unlimited(List.filled(1081, F32(65_535.0))), angle_step: 0.004 }
  expect map.add(start, fan) fails :beam_too_long(0)
  id = map.add(start, Fan { ..fan, max_range: 30.0 })
  expect map.scan(id) is not none and map.scan_count() == 1 and map.tile_count() == 0
}

test "a reading that's no return is never too long, even if the limit is 0" {
  var map = FloorMap.new(0.5, max_beam_cells: 0)
  fan = Fan { ..quarter_turns([no_return, F32.nan(), -5000.0, 0.0, 1.0, 12.0]), min_range: 2.0 }
  _ = map.add(start, fan)
  expect map.tile_count() == 0
  expect map.add(start, Fan { ..fan, min_range: 1.0 }) fails :beam_too_long(4)
}

test "a beam at the limit can be corrected to any pose" (x: i16, y: i16, heading: i8) {
  var map = FloorMap.new(0.5, max_beam_cells: 6)
  id = map.add(start, unlimited([3.0, 3.0]))
  pose = Pose { x: F64(x) / 7.0, y: F64(y) / 7.0, heading: F64(heading) }
  expect map.correct(id, pose) succeeds
}

test "any other fault is reported before a beam that's too long" {
  var map = FloorMap.new(0.5)
  fan = unlimited([5000.0])
  expect map.add(Pose { ..start, x: 1e12 }, fan) fails :pose_off_grid
  expect map.add(start, Fan { ..fan, first_angle: F64.nan() }) fails :bad_angle
  expect map.add(start, unlimited([5000.0, 1e30])) fails :beam_off_grid(1)
  expect map.add(start, Fan { ..fan, min_range: -1.0 }) fails :bad_min_range
}

test "the limit allows nothing for a reading's rounding" {
  var map = FloorMap.new(0.05)
  expect map.add(start, unlimited([409.59, 409.6])) fails :beam_too_long(1)
}
