import math { pi }
import random
import ./faults
import /tests/helpers { quarter_turns }

const at_origin = Pose { x: 0.0, y: 0.0, heading: 0.0 }

fn beams_of(pose: Pose, fan: Fan, cell_size: F64) -> Beams {
  aim(pose, fan, cell_size, faults.check(pose, fan, cell_size, max_beam_cells: none))
}

test "beams turn counterclockwise from the heading" {
  pose = Pose { x: 1.0, y: -2.0, heading: pi / 2.0 }
  beams = beams_of(pose, quarter_turns([1.0, 2.0, 0.5]), 0.5)
  expect beams.origin == Point { x: 512, y: -1024 }
  expect beams.ends.map(end => (end.x, end.y)) == [(512, -512), (-512, -1024), (512, -1280)]
}

test "a beam with no return is left out, and the next keeps its own direction" {
  lost: F32 = each(no_return, -no_return, F32.nan(), 0.0, -0.0, -1.0, 12.0, 13.0)
  expect beams_of(at_origin, quarter_turns([lost, 1.0]), 1.0).ends == [Point { x: 0, y: 256 }]
}

test "no_return isn't a distance even if the range is unlimited" {
  fan = Fan { ..quarter_turns([no_return]), max_range: F32.infinity() }
  expect beams_of(at_origin, fan, 1.0).ends.is_empty()
}

test "a float's error doesn't move a position off a cell's edge" {
  expect nearest_point(0.15, -0.35, 0.05) == Point { x: 3 * 256, y: -7 * 256 }
}

test "numbers that can't be drawn are refused" {
  bad = each(F64.nan(), F64.infinity(), -1e300)
  fan = quarter_turns([1.0])
  expect beams_of(Pose { ..at_origin, x: bad }, fan, 1.0) fails :pose_off_grid
  expect beams_of(Pose { ..at_origin, y: bad }, fan, 1.0) fails :pose_off_grid
  expect beams_of(Pose { ..at_origin, heading: bad }, fan, 1.0) fails :bad_angle
  expect beams_of(at_origin, Fan { ..fan, first_angle: bad }, 1.0) fails :bad_angle
  expect beams_of(at_origin, Fan { ..fan, angle_step: bad }, 1.0) fails :bad_angle
}

test "a fan that could never have a return is refused" {
  max_range: F32 = each(0.0, -1.0, F32.nan())
  expect beams_of(at_origin, Fan { ..quarter_turns([1.0]), max_range }, 1.0) fails :bad_max_range
}

test "a beam may reach the edge of the grid, but not cross it" {
  pose = Pose { ..at_origin, y: F64((1 << 30) - 2) }
  expect beams_of(pose, quarter_turns([3.0, 2.0]), 1.0).ends[1].y == max_units
  expect beams_of(pose, quarter_turns([3.0, 3.0]), 1.0) fails :beam_off_grid(1)
}

test "the first angle and the sweep may each be as large as 1e15, and no larger" {
  sign = each(1.0, -1.0)
  pose = Pose { ..at_origin, heading: sign * 1e15 }
  fan = Fan { ..quarter_turns([1.0, 1.0]), angle_step: sign * 5e14 }
  expect beams_of(pose, fan, 1.0).ends.size == 2
  expect beams_of(pose, Fan { ..fan, first_angle: sign }, 1.0) fails :bad_angle
  expect beams_of(pose, Fan { ..fan, angle_step: fan.angle_step + sign }, 1.0) fails :bad_angle
}

// Turns a direction by an angle. No angles are added, so a large one can't swallow a small one.
fn turned(direction: (F64, F64), angle: F64) -> (F64, F64) {
  (x, y) = direction
  (cos, sin) = (angle.cos_full_range(), angle.sin_full_range())
  (x * cos - y * sin, x * sin + y * cos)
}

// Returns a number of either sign, which is as likely to have few digits as many.
fn up_to_digits(digits: F64, edit rng: random.Rng) -> F64 {
  size = F64(10.0).pow(digits - rng.float() * (digits + 3.0))
  if rng.chance(0.5) { size } else { -size }
}

// Only rounding to a unit may move a point. The 0.01 is for the floats' own errors.
fn expect_along(point: Point, pose: Pose, direction: (F64, F64), range: F32, cell_size: F64) {
  (x, y) = (pose.x + F64(range) * direction.0, pose.y + F64(range) * direction.1)
  expect (F64(point.x) - 256.0 * x / cell_size).abs() <= 0.51
  expect (F64(point.y) - 256.0 * y / cell_size).abs() <= 0.51
}

fn expect_true_ends(pose: Pose, fan: Fan, cell_size: F64) {
  Beams { ends, cut, .. } = beams_of(pose, fan, cell_size)
  expect ends.size + cut.size == fan.ranges.size
  var trusted = 0
  var direction = turned(turned((1.0, 0.0), pose.heading), fan.first_angle)
  for beam, range in fan.ranges {
    if range <= fan.trusted_range {
      expect_along(ends[trusted], pose, direction, range, cell_size)
      trusted += 1
    } else {
      expect_along(cut[beam - trusted].end, pose, direction, range, cell_size)
      expect_along(cut[beam - trusted].stop, pose, direction, fan.trusted_range, cell_size)
    }

    direction = turned(direction, fan.angle_step)
  }
}

test "a beam ends where it pointed, for angles, positions and cells of every size" (seed: u32) {
  var rng = random.new(seed)
  cell_size = up_to_digits(3.0, edit rng).abs()
  pose = Pose {
    x: cell_size * up_to_digits(8.5, edit rng),
    y: cell_size * up_to_digits(8.5, edit rng),
    heading: up_to_digits(14.6, edit rng),
  }

  fan = Fan {
    first_angle: up_to_digits(14.6, edit rng),
    angle_step: up_to_digits(13.0, edit rng),
    max_range: F32.infinity(),
    ranges: List.filled_by(rng.below(100), _ => F32(cell_size * up_to_digits(8.5, edit rng).abs())),
  }

  expect_true_ends(pose, fan, cell_size)
  trusted_range = F32(cell_size * up_to_digits(8.5, edit rng).abs())
  expect_true_ends(pose, Fan { ..fan, trusted_range }, cell_size)
}

test "a heading and a first angle may be of any size if they cancel out" {
  heading = each(1e16, -1e300, F64.max_value())
  fan = Fan { ..quarter_turns([1.0, 2.0]), first_angle: -heading }
  expect_true_ends(Pose { ..at_origin, heading }, fan, 0.05)
}
