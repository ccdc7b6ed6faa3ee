// Clears the largest circle that the default limit allows, with readings beyond the trusted range.
import rubblemap { Cell, Fan, FloorMap, Pose }
import ./large { check, circle, start }

fn main() {
  var map = FloorMap.new(0.5)
  id = map.add(start, Fan { ..circle(65_536, 4096.0), trusted_range: 4095.0 })
  check(map.state(Cell { x: 8190, y: 0 }) is :open, "it clears up to the trusted range")
  check(map.state(Cell { x: 8191, y: 0 }) is :unseen, "it clears no further")
  check(not map.picture().states.has(:blocked), "it draws no wall")

  // From this pose, the clearing stops exactly on a cell's edge.
  map.correct(id, Pose { ..start, x: 100_000.0 })
  check(map.state(Cell { x: 208_189, y: 0 }) is :open, "it can be moved")
  check(map.state(Cell { x: 208_190, y: 0 }) is :unseen, "it stops at the edge")
  _ = map.withdraw(id)
  check(map.tile_count() == 0, "withdrawing it frees every tile")
}
