// Runs the largest scan and picture through breaks and the present view.
import rubblemap { Cell, Fan, FloorMap, Pose }
import ./large { check, circle, start, worst_fan }

fn the_worst_default_scan_with_breaks() {
  var map = FloorMap.new(0.5)
  id = map.add(start, worst_fan())
  _ = map.add(start, Fan { ..circle(1, 1.0), time: 5 })
  for time in [Int.min_value(), 5, Int.max_value()] { map.mark_break(time) }
  map.remove_break(Int.max_value())
  picture = map.present_picture()
  check(picture.at(Cell { x: 8192, y: 0 }) == :blocked, "its walls stay after a break")
  check(picture.at(Cell { x: 8191, y: 0 }) == :unchecked, "what it cleared is unchecked")
  check(picture.at(Cell { x: 2, y: 0 }) == :fallen, "a later scan isn't outvoted")
  _ = map.withdraw(id)
  check(map.present_picture().to_text() == "..#\n", "withdrawing it leaves only the later scan")
}

fn the_largest_default_present_picture() {
  var map = FloorMap.new(0.05)
  _ = map.add(start, circle(1, 0.1))
  map.mark_break(1)
  _ = map.add(Pose { x: 1638.375, y: 1638.375, heading: 0.0 }, Fan { ..circle(1, 0.001), time: 1 })
  picture = map.present_picture()
  check(picture.states.size == 1 << 30, "it has 2^30 cells")
  check(picture.at(Cell { x: 0, y: 0 }) == :unchecked, "its near corner is drawn")
  check(picture.at(Cell { x: 32_767, y: 32_767 }) == :blocked, "its far corner is drawn")
  check(picture.to_png().size > 1 << 29, "it can be saved")
}

fn main() {
  the_worst_default_scan_with_breaks()
  the_largest_default_present_picture()
}
