// Runs very large scans and pictures through the package.
import math { tau }
import rubblemap { Cell, Evidence, Fan, FloorMap, Pose }

pub const start = Pose { x: 0.025, y: 0.025, heading: 0.0 }

pub fn check(is_right: Bool, what: Str) {
  if not is_right { panic("expected that {what}") }
}

pub fn circle(beams: Size, range: F32) -> Fan {
  Fan {
    first_angle: 0.0,
    angle_step: tau / F64(beams),
    max_range: F32.infinity(),
    ranges: List.filled(beams, range),
  }
}

fn a_million_beams() {
  var map = FloorMap.new(0.05)
  id = map.add(start, circle(1_000_000, 30.0))
  check(map.evidence(Cell { x: 0, y: 0 }) == Evidence { hits: 0, passes: 1 }, "they count once")
  picture = map.picture()
  check(picture.area.width() == 1201 and picture.area.height() == 1201, "they draw a circle")
  check(not picture.states.has(:disputed), "one scan doesn't dispute itself")
  _ = map.withdraw(id)
  check(map.tile_count() == 0, "withdrawing them leaves nothing")
}

fn beams_of_100_kilometers() {
  var map = FloorMap.new(0.05, max_beam_cells: 2_000_000)
  id = map.add(Pose { ..start, heading: 0.7 }, circle(4, 100_000.0))
  map.correct(id, start)
  check(map.state(Cell { x: 0, y: -2_000_000 }) is :blocked, "a long beam ends in a wall")
  check(map.state(Cell { x: 0, y: -1_999_999 }) is :open, "it clears all the way there")
  _ = map.withdraw(id)
  check(map.tile_count() == 0, "withdrawing it leaves nothing")
}

// Each lap of beams is 32 cells shorter than the last, so the tiles in reach get hits as well as
// passes. That takes the most memory that the default max_beam_cells allows.
pub fn worst_fan() -> Fan {
  ranges = List.filled_by(2048 * 256, beam => F32(4096 - 16 * (beam / 2048)))
  Fan { ..circle(2048, 1.0), ranges }
}

fn the_worst_default_scan() {
  var map = FloorMap.new(0.5)
  id = map.add(start, worst_fan())
  check(map.state(Cell { x: 8192, y: 0 }) is :blocked, "it reaches the limit")
  check(51_000 < map.tile_count() < 52_000, "it fills a circle with a radius of 128 tiles")
  map.correct(id, Pose { ..start, x: 100_000.0 })
  check(map.state(Cell { x: 208_192, y: 0 }) is :blocked, "it can be moved")
  _ = map.withdraw(id)
  check(map.tile_count() == 0, "withdrawing it frees every tile")
}

fn the_largest_default_picture() {
  var map = FloorMap.new(0.05)
  _ = map.add(start, circle(1, 0.001))
  _ = map.add(Pose { x: 1638.375, y: 1638.375, heading: 0.0 }, circle(1, 0.001))
  picture = map.picture()
  check(picture.states.size == 1 << 30, "it has 2^30 cells")
  check(picture.at(Cell { x: 32_767, y: 32_767 }) == :blocked, "its far corner is drawn")
  check(picture.to_png().size > 1 << 28, "it can be saved")
}

fn main() {
  a_million_beams()
  beams_of_100_kilometers()
  the_worst_default_scan()
  the_largest_default_picture()
}
