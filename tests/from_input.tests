// Settings that come from input, and so may be anything.
import rubblemap { Area, Cell, FloorMap, Thresholds }
import ./helpers { one_reading, start }

fn cell(x: i32, y: i32) -> Cell { Cell { x, y } }

fn is_accepted(open_up_to: Int, blocked_from: Int) -> Bool {
  _ = Thresholds { open_up_to, blocked_from }
  true
}

test is_accepted {
  50, 50                           => false
  60, 50                           => false
  -1, 50                           => false
  0, 101                           => false
  Int.min_value(), Int.max_value() => false
  Int.max_value(), Int.min_value() => false
  0, 1                             => true
  99, 100                          => true
}

fn area_from(a: Cell, b: Cell) -> Area { Area { low: a, high: b } }

test "an area's corners may come in either order" {
  var map = FloorMap.new(0.5)
  _ = map.add(start, one_reading(3.0, 0))
  expect map.picture(area_from(cell(6, 0), cell(0, 0))).to_text() == "......#\n"
}
