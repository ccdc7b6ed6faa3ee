import rubblemap { FloorMap, Pose, UnknownScan }
import ./helpers { add_scans, one_reading, quarter_turns, shown, shown_now, start }

test "a scan's time reads back, and is 0 unless it's given" {
  var map = FloorMap.new(0.5)
  untimed = map.add(start, quarter_turns([3.0]))
  timed = map.add(start, one_reading(1.0, 5))
  expect map.scan(untimed)?.fan.time == 0 and map.scan(timed)?.fan.time == 5
  expect map.picture().to_text() == "..#...#\n"
}

test "correcting a scan keeps its time, and withdrawing it gives that back" {
  time = each(Int.min_value(), -5, 20, Int.max_value())
  var map = FloorMap.new(0.5)
  id = map.add(start, one_reading(1.0, time))
  map.correct(id, Pose { ..start, x: 0.75 })
  expect map.scan(id)?.fan.time == time
  expect map.withdraw(id).fan.time == time
}

test "a withdrawn scan that's added again is in its old period, with a new id" {
  var map = FloorMap.new(0.5)
  _ = map.add(start, one_reading(3.0, 0))
  map.mark_break(10)
  id = map.add(start, one_reading(1.0, 20))
  scan = map.withdraw(id)
  expect shown_now(map) == "[,,,,,,#]"
  expect map.add(scan.pose, scan.fan) != id
  expect shown_now(map) == "[..X,,,#]"
  expect map.withdraw(id) fails UnknownScan { .. }
}

test "a forgotten time can make a new slab show as cleared" {
  var map = FloorMap.new(0.5)
  map.mark_break(10)
  add_scans(edit map, 3, one_reading(3.0, 20))
  add_scans(edit map, 100, quarter_turns([1.0]))
  expect shown_now(map) == "[..o...#]" and shown(map) == "[..#...#]"
}

test "a time from another clock can hide what changed" {
  var map = FloorMap.new(0.5)
  add_scans(edit map, 30, one_reading(3.0, 1_000_000))
  add_scans(edit map, 1, one_reading(1.0, 20))
  map.mark_break(10)
  expect shown_now(map) == "[..?...#]"
  map.mark_break(1_000_000)
  expect shown_now(map) == "[..o...#]"
}
