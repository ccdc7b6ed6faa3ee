import rubblemap { FloorMap, Pose }
import ./helpers { one_reading, quarter_turns, start }

test "a scan's time reads back, and is 0 unless it's given" {
  var map = FloorMap.new(0.5)
  untimed = map.add(start, quarter_turns([3.0]))
  timed = map.add(start, one_reading(1.0, 5))
  expect map.scan(untimed)?.fan.time == 0 and map.scan(timed)?.fan.time == 5
  expect map.picture().to_text() == "..#...#\n"
}

test "correcting a scan keeps its time, and withdrawing it gives that back" {
  time = each(Int.min_value(), -5, 20, Int.max_value())
  var map = FloorMap.new(0.5)
  id = map.add(start, one_reading(1.0, time))
  map.correct(id, Pose { ..start, x: 0.75 })
  expect map.scan(id)?.fan.time == time
  expect map.withdraw(id).fan.time == time
}
