import rubblemap { Area, Cell, Fan, FloorMap, Pose, Scan, no_return }
import ./helpers {
  add_scans, ahead, in_cell, one_reading, quarter_turns, seen, shown, shown_now, start,
}

fn trusting(trusted_range: F32, range: F32, time: Int = 0) -> Fan {
  Fan { ..one_reading(range, time), trusted_range }
}

fn map_of(fan: Fan) -> FloorMap {
  var map = FloorMap.new(0.5)
  _ = map.add(start, fan)
  map
}

test "a reading up to and including the trusted range draws its wall" {
  expect quarter_turns([3.0]).trusted_range == F32.infinity()
  expect shown(map_of(quarter_turns([3.0]))) == "[......#]"
  expect shown(map_of(trusting(each(3.0, 20.0, F32.infinity()), 3.0))) == "[......#]"
}

test "one beyond it only clears space, and only that far" {
  expect map_of(trusting(1.5, 3.0)).bounds()
    == Area { low: Cell { x: 0, y: 0 }, high: Cell { x: 3, y: 0 } }
  expect shown(map_of(trusting(1.5, 3.0))) == "[....   ]"
  expect shown(map_of(trusting(1.3, 3.0))) == "[....   ]"
  expect shown(map_of(trusting(1.25, 3.0))) == "[...    ]"
  expect shown(map_of(trusting(0.1, 3.0))) == "[.      ]"
}

test "the point where the clearing stops is rounded to a 256th of a cell" {
  expect shown(map_of(trusting(1.2509, 3.0))) == "[...    ]"
  expect shown(map_of(trusting(1.2511, 3.0))) == "[....   ]"
  expect map_of(trusting(each(0.0009, F32.from_bits(1)), 3.0)).tile_count() == 0
}

test "each of a scan's readings is trusted or not by itself" {
  map = map_of(Fan { ..quarter_turns([1.0, 3.0]), trusted_range: 1.5 })
  expect seen(map)
    == [(0, 0, 0, 1), (1, 0, 0, 1), (2, 0, 1, 0), (0, 1, 0, 1), (0, 2, 0, 1), (0, 3, 0, 1)]
}

test "a lost beam clears nothing, whatever the trusted range" {
  fan = Fan { ..quarter_turns([no_return, F32.nan(), 12.0, 1.9]), min_range: 2.0 }
  expect map_of(Fan { ..fan, trusted_range: each(1.5, 20.0) }).tile_count() == 0
}

test "a trusted range may be below min_range" {
  expect shown(map_of(Fan { ..trusting(1.5, 3.0), min_range: 2.0 })) == "[....   ]"
}

test "a scan keeps its trusted range and its readings, when it's corrected or withdrawn" {
  var map = FloorMap.new(0.5)
  (pose, fan) = (Pose { ..start, x: 0.75 }, trusting(1.5, 3.0))
  id = map.add(start, fan)
  expect map.scan(id) == Scan { pose: start, fan }
  map.correct(id, pose)
  expect shown(map) == "[ ....  ]"
  scan = map.withdraw(id)
  expect scan.pose == pose and scan.fan.ranges == [3.0] and scan.fan.trusted_range == 1.5
  expect map.bounds() is none
}

test "what's beyond the trusted range stays unchecked" {
  var map = FloorMap.new(0.5)
  map.mark_break(10)
  _ = map.add(start, one_reading(3.0, 0))
  _ = map.add(start, trusting(1.5, 3.0, time: 20))
  expect shown(map) == "[......#]" and shown_now(map) == "[....,,#]"
}

test "a slab beyond the trusted range leaves the floor open, or after a break unchecked" {
  var map = map_of(one_reading(3.0, 0))
  add_scans(edit map, 100, trusting(1.5, 2.0, time: 20))
  expect shown(map) == "[......#]" and shown_now(map) == "[......#]"
  map.mark_break(10)
  expect shown(map) == "[......#]" and shown_now(map) == "[....,,#]"
}

test "the passes of untrusted readings can show that a wall was cleared" {
  var map = FloorMap.new(0.5)
  map.mark_break(10)
  _ = map.add(start, one_reading(1.0, 0))
  add_scans(edit map, 3, trusting(1.5, 3.0, time: 20))
  expect shown(map) == "[..?.   ]" and shown_now(map) == "[..o.   ]"
}

test "a scan doesn't clear a wall that it measured just beyond its trusted range" {
  expect shown(map_of(trusting(1.5, 1.6))) == "[...    ]"
  expect shown(map_of(trusting(2.9999, 3.0))) == "[...... ]"

  var map = map_of(one_reading(1.6, 0))
  map.mark_break(10)
  add_scans(edit map, 3, trusting(1.5, 1.6, time: 20))
  expect shown(map) == "[...#   ]" and shown_now(map) == "[...#   ]"
}

test "another scan can show that wall as open, however many measured it" {
  var map = FloorMap.new(0.5)
  add_scans(edit map, 100, trusting(1.5, 1.6))
  expect shown(map) == "[...    ]"
  _ = map.add(start, trusting(1.5, 3.0))
  expect shown(map) == "[....   ]"
}

// The wall's cell ends 1.75 from the robot.
test "noise alone can show that wall as open or cleared" {
  var map = map_of(one_reading(1.74, 0))
  map.mark_break(10)
  add_scans(edit map, 100, trusting(1.5, 1.74, time: 20))
  add_scans(edit map, 3, trusting(1.5, 1.76, time: 20))
  expect shown_now(map) == "[...o   ]"
  expect shown(map_of(trusting(1.5, 1.76))) == "[....   ]"
}

test "a trusted range has to be more than 0" {
  var map = FloorMap.new(0.5)
  trusted_range: F32 = each(0.0, -0.0, -1.0, F32.nan(), -F32.infinity())
  expect map.add(start, trusting(trusted_range, 3.0)) fails :bad_trusted_range
  expect map.add(start, Fan { ..quarter_turns([]), trusted_range }) fails :bad_trusted_range
  expect map.scan_count() == 0 and map.bounds() is none
}

test "every other fault is reported as it would be with no trusted range" {
  var map = FloorMap.new(0.5, max_beam_cells: 5)
  fan = trusting(each(1.0, 0.0, -1.0, F32.nan()), 3.0)
  expect map.add(start, fan) fails :beam_too_long(0)
  expect map.add(Pose { ..start, x: 1e12 }, fan) fails :pose_off_grid
  expect map.add(Pose { ..start, heading: F64.nan() }, fan) fails :bad_angle
  expect map.add(start, Fan { ..fan, max_range: 0.0 }) fails :bad_max_range
  expect map.add(start, Fan { ..fan, min_range: -1.0 }) fails :bad_min_range
  expect map.add(Pose { ..start, x: F64((1 << 29) - 2) }, fan) fails :beam_off_grid(0)
  expect map.scan_count() == 0 and map.bounds() is none
}

test "a scan can't be moved to where an untrusted reading would end off the grid" {
  var map = FloorMap.new(1.0)
  id = map.add(in_cell(0, 0), Fan { ..ahead([50.0]), trusted_range: 1.0 })
  expect map.correct(id, in_cell((1 << 30) - 10, 0)) fails :beam_off_grid(0)
  expect seen(map) == [(0, 0, 0, 1), (1, 0, 0, 1)]
}
