// Settings that come from input, and so may be anything.
import rubblemap { Area, BadThresholds, Cell, FloorMap, Thresholds, TooLarge }
import ./helpers { add_scans, message_of, one_reading, start }

fn cell(x: i32, y: i32) -> Cell { Cell { x, y } }

fn is_accepted(open_up_to: Int, blocked_from: Int) -> Bool {
  _ = Thresholds.new(open_up_to, blocked_from) catch BadThresholds(_) { return false }
  true
}

test is_accepted {
  50, 50                           => false
  60, 50                           => false
  -1, 50                           => false
  0, 101                           => false
  Int.min_value(), Int.max_value() => false
  Int.max_value(), Int.min_value() => false
  0, 1                             => true
  99, 100                          => true
}

test "thresholds that are refused state the rule" {
  expect message_of(() => Thresholds.new(50, 50))
    == "both thresholds have to be from 0 to 100, and the first has to be less than the second"
}

test "thresholds that are accepted work as any others do" {
  var map = FloorMap.new(0.5)
  add_scans(edit map, 30, one_reading(3.0, 0))
  _ = map.add(start, one_reading(1.0, 0))
  expect map.picture(thresholds: Thresholds.new(5, 60)).to_text() == "......#\n"
}

test "an area's corners may come in either order" {
  var map = FloorMap.new(0.5)
  _ = map.add(start, one_reading(3.0, 0))
  expect map.picture(Area.between(cell(6, 0), cell(0, 0))).to_text() == "......#\n"

  (a, b) = each((cell(0, 2), cell(6, -1)), (cell(6, -1), cell(0, 2)))
  expect Area.between(a, b) == Area { low: cell(0, -1), high: cell(6, 2) }
  expect Area.between(cell(3, 3), cell(3, 3)) == Area { low: cell(3, 3), high: cell(3, 3) }
}

test "the farthest corners make an area, whose pictures are refused" {
  (least, most) = (i32.min_value(), i32.max_value())
  (a, b) = each((cell(most, most), cell(least, least)), (cell(least, most), cell(most, least)))
  (map, area) = (FloorMap.new(0.5), Area.between(a, b))
  expect area == Area { low: cell(least, least), high: cell(most, most) }
  expect map.present_picture(area) fails TooLarge { .. }
  expect message_of(() => map.picture(area))
    == "a picture of 4294967296 by 4294967296 cells is over max_cells, which is 1073741824"
}
