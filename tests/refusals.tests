// What a caller is told when a call is refused.
import rubblemap { Area, Cell, Fan, FloorMap, Pose, no_return }
import ./helpers { ahead, in_cell, message_of, quarter_turns, shown, start }

fn refusal_of(pose: Pose, fan: Fan) -> Text? {
  var map = FloorMap.new(1.0)
  message_of(() => map.add(pose, fan))
}

test "a refused scan says what's wrong with it" {
  (pose, fan) = (in_cell(0, 0), ahead([1.0]))
  expect refusal_of(Pose { ..pose, y: 2e9 }, fan)
    == "the pose isn't within 2^30 cells of the origin"
  expect refusal_of(Pose { ..pose, heading: F64.nan() }, fan)
    == "the heading or an angle of the fan isn't a usable number of radians"
  expect refusal_of(pose, Fan { ..fan, max_range: 0.0 }) == "the fan's max_range isn't more than 0"
  expect refusal_of(pose, Fan { ..fan, min_range: -1.0 })
    == "the fan's min_range isn't at least 0 and less than its max_range"
  expect refusal_of(pose, Fan { ..fan, trusted_range: 0.0 })
    == "the fan's trusted_range isn't more than 0"
}

test "a scan with all seven faults is refused for each in turn, as they're mended" {
  var map = FloorMap.new(0.5, max_beam_cells: 5)
  var pose = Pose { ..start, x: 1e12, heading: F64.nan() }
  var fan = Fan { ..quarter_turns([3.0]), max_range: 0.0, min_range: -1.0, trusted_range: 0.0 }
  expect map.add(pose, fan) fails :pose_off_grid
  pose.x = F64((1 << 29) - 2)
  expect map.add(pose, fan) fails :bad_angle
  pose.heading = 0.0
  expect map.add(pose, fan) fails :bad_max_range
  fan.max_range = 12.0
  expect map.add(pose, fan) fails :beam_off_grid(0)
  pose.x = 0.25
  expect map.add(pose, fan) fails :bad_min_range
  fan.min_range = 0.0
  expect map.add(pose, fan) fails :beam_too_long(0)
  fan.ranges = [2.5]
  expect map.add(pose, fan) fails :bad_trusted_range
  expect map.scan_count() == 0 and map.bounds() is none
  fan.trusted_range = 2.5
  _ = map.add(pose, fan)
  expect shown(map) == "[.....# ]"
}

test "a beam is named by its place in the fan, counting those with no return" {
  expect refusal_of(in_cell((1 << 30) - 10, 0), ahead([no_return, 2.0, 0.0, 50.0, 60.0]))
    == "beam 3 doesn't end within 2^30 cells of the origin"
}

test "a beam that's too long is named, and so is the limit" {
  fan = Fan { ..ahead([no_return, 2.0, 9000.0, 9500.0]), max_range: 10_000.0 }
  expect refusal_of(in_cell(0, 0), fan) == "beam 2 is too long for the map's max_beam_cells"
}

test "a scan that isn't in the map is named" {
  var map = FloorMap.new(1.0)
  _ = map.add(in_cell(0, 0), ahead([1.0]))
  gone = map.add(in_cell(0, 0), ahead([1.0]))
  _ = map.withdraw(gone)
  expect message_of(() => map.withdraw(gone)) == "scan 1 isn't in the map"
  expect message_of(() => map.correct(gone, in_cell(1, 1))) == "scan 1 isn't in the map"
}

test "by default, a picture of one cell more than 2^30 is refused" {
  area = Area { low: Cell { x: 0, y: 0 }, high: Cell { x: 1 << 30, y: 0 } }
  map = FloorMap.new(1.0)
  expect message_of(() => map.picture(area))
    == "a picture of 1073741825 by 1 cells is over max_cells, which is 1073741824"
}

test "a refused cell size states the rule" {
  cell_size = each(0.0, -0.05, F64.nan(), F64.infinity())
  expect message_of(() => FloorMap.new(cell_size))
    == "the cell size has to be finite, and more than 0"
}
