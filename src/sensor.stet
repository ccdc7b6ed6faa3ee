// Turns a pose and a fan of distance readings into beams on the grid.
import math { tau }
import ./grid { Beams, CutBeam, Point, max_units, units_per_cell }

part proofs/sensor

// Where the range finder was. The heading is in radians, counterclockwise from the x axis.
pub data Pose { x: F64, y: F64, heading: F64 }

// One sweep of the range finder. Beam i points `first_angle + i * angle_step` radians
// counterclockwise from the pose's heading, and measured the distance `ranges[i]`.
pub data Fan {
  first_angle: F64,
  angle_step: F64,
  // Some range finders report an error as a tiny distance. A reading below this is no return.
  min_range: F32 = 0.0,
  max_range: F32,
  // A return from beyond this draws no wall, and only clears space this far.
  trusted_range: F32 = F32.infinity(),
  ranges: List<F32>,
  // When the sweep was made, in any unit. It's only ever compared with a map's breaks.
  time: Int = 0,
}

// The usual reading for a beam that never came back. See `Fan.is_return` for the others.
pub const no_return = F32.infinity()

pub type BadScan =
  | pose_off_grid
  | bad_angle
  | bad_max_range
  | beam_off_grid(Int)
  | bad_min_range
  | beam_too_long(Int)
  | bad_trusted_range

BadScan is Shown {
  fn text(self) -> Text {
    match self {
      :pose_off_grid => "the pose isn't within 2^30 cells of the origin"
      :bad_angle => "the heading or an angle of the fan isn't a usable number of radians"
      :bad_max_range => "the fan's max_range isn't more than 0"
      :beam_off_grid(beam) => "beam {beam} doesn't end within 2^30 cells of the origin"
      :bad_min_range => "the fan's min_range isn't at least 0 and less than its max_range"
      :beam_too_long(beam) => "beam {beam} is too long for the map's max_beam_cells"
      :bad_trusted_range => "the fan's trusted_range isn't more than 0"
    }
  }
}

// Much beyond this, neighboring floats are whole radians apart, and can't say which way is meant.
const max_angle = 1e15

// Whether a reading is the distance to something. Drivers report a lost beam in many ways.
pub fn Fan.is_return(self, range: F32) -> Bool {
  spec has_nan = range.is_nan() or @min_range.is_nan() or @max_range.is_nan()

  claim result == not (has_nan or range <= 0 or range < @min_range or range >= @max_range)
  claim if result { range.is_finite() }

  range > 0 and @min_range <= range < @max_range
}

// Finds the first beam that came back from more than `max_cells` cells away.
pub fn Fan.first_too_long(self, cell_size: F64, max_cells: Size) -> Int? {
  claim result
    == @ranges.find_where(range => @is_return(range) and F64(range) / cell_size > F64(max_cells))

  @ranges.find_where(range => F64(range) / cell_size > F64(max_cells) and @is_return(range))
}

// Returns the nearest point on the grid, or none if the position is beyond it or isn't a number.
pub fn nearest_point(x: F64, y: F64, cell_size: F64) -> Point? {
  spec across = (x / cell_size * 256.0).round_half_even().to_int()
  spec up = (y / cell_size * 256.0).round_half_even().to_int()

  claim if result is some(point) { across == point.x and up == point.y }
  claim (result is not none) == (is_on_grid(across) and is_on_grid(up))

  on_grid(to_units(x, cell_size), to_units(y, cell_size))
}

spec fn is_on_grid(units: Int?) -> Bool { units is some(number) and number.abs() <= 256 << 30 }

inline fn to_units(position: F64, cell_size: F64) -> F64 {
  (position / cell_size * F64(units_per_cell)).round_half_even()
}

inline fn on_grid(x: F64, y: F64) -> Point? {
  Point { x: try x.to_int(-max_units, max_units), y: try y.to_int(-max_units, max_units) }
}

// Returns an angle that points the same way, and is at most one turn from 0. Angles go through this
// before they're added, since a large one would round away a small one.
fn within_a_turn(angle: F64) -> F64 {
  if angle.abs() <= tau { angle } else { angle.sin_full_range().atan2(angle.cos_full_range()) }
}

spec fn angle_of(pose: Pose, fan: Fan, beam: Int) -> F64 {
  first_angle = within_a_turn(pose.heading) + within_a_turn(fan.first_angle)
  first_angle + F64(beam) * within_a_turn(fan.angle_step)
}

// The point at some distance along one of a fan's beams, or none if that's off the grid.
spec fn point_along(pose: Pose, fan: Fan, cell_size: F64, beam: Int, distance: F32) -> Point? {
  (angle, range) = (angle_of(pose, fan, beam), F64(distance))
  nearest_point(pose.x + range * angle.cos(), pose.y + range * angle.sin(), cell_size)
}

// Where one of a fan's beams ends, or none if that's off the grid.
pub spec fn end_of(pose: Pose, fan: Fan, cell_size: F64, beam: Int) -> Point? {
  require 0 <= beam < fan.ranges.size

  point_along(pose, fan, cell_size, beam, fan.ranges[beam])
}

// Whether a beam that came back ends at this point.
pub spec fn has_return_at(pose: Pose, fan: Fan, cell_size: F64, end: Point) -> Bool {
  any beam, range in fan.ranges {
    fan.is_return(range) and end_of(pose, fan, cell_size, beam) == end
  }
}

// Whether one that came back from within the trusted range does.
pub spec fn has_wall_at(pose: Pose, fan: Fan, cell_size: F64, end: Point) -> Bool {
  opaque
  any beam, range in fan.ranges {
    fan.is_return(range)
      and range <= fan.trusted_range
      and end_of(pose, fan, cell_size, beam) == end
  }
}

// Whether one that came back from beyond the trusted range is cut short like this.
pub spec fn has_cut_beam(pose: Pose, fan: Fan, cell_size: F64, cut: CutBeam) -> Bool {
  opaque
  any beam, range in fan.ranges {
    fan.is_return(range)
      and range > fan.trusted_range
      and point_along(pose, fan, cell_size, beam, fan.trusted_range) == cut.stop
      and end_of(pose, fan, cell_size, beam) == cut.end
  }
}

// The scans that have to be accepted, unless a return is too long.
pub spec fn is_drawable(pose: Pose, fan: Fan, cell_size: F64) -> Bool {
  is_within_limits(pose, fan, cell_size) and fan.trusted_range > 0
}

// The limits are those in NOTES.md. The trusted range plays no part in them.
pub spec fn is_within_limits(pose: Pose, fan: Fan, cell_size: F64) -> Bool {
  nearest_point(pose.x, pose.y, cell_size) is not none
    and (pose.heading + fan.first_angle).abs() <= 1e15
    and (fan.angle_step * F64(fan.ranges.size)).abs() <= 1e15
    and 0 <= fan.min_range < fan.max_range
    and every beam, range in fan.ranges {
      if fan.is_return(range) { end_of(pose, fan, cell_size, beam) is not none }
    }
}

pub fn aim(pose: Pose, fan: Fan, cell_size: F64) -> Beams fails BadScan {
  claim succeeds == is_drawable(pose, fan, cell_size)
  claim (fails :bad_trusted_range)
    == (is_within_limits(pose, fan, cell_size) and not (fan.trusted_range > 0))
  claim if succeeds { nearest_point(pose.x, pose.y, cell_size) == result.origin }
  claim if succeeds {
    every end: Point {
      result.ends.has(end) == has_wall_at(pose, fan, cell_size, end)
    }
  }

  claim if succeeds {
    every cut: CutBeam {
      result.cut.has(cut) == has_cut_beam(pose, fan, cell_size, cut)
    }
  }

  claim if succeeds {
    result.ends.size + result.cut.size == fan.ranges.count(range => fan.is_return(range))
  }

  origin = nearest_point(pose.x, pose.y, cell_size) else fail :pose_off_grid
  first_angle = pose.heading + fan.first_angle
  sweep = fan.angle_step * F64(fan.ranges.size)
  if not (first_angle.abs() <= max_angle and sweep.abs() <= max_angle) { fail :bad_angle }
  if not (fan.max_range > 0) { fail :bad_max_range }

  (xs, ys) = project(pose, fan, cell_size, fan.ranges)
  if not (0 <= fan.min_range < fan.max_range) {
    // A beam that's off the grid is reported first, and a bad min_range mustn't hide it.
    for beam, range in fan.ranges {
      if 0 < range < fan.max_range and on_grid(xs[beam], ys[beam]) is none {
        fail :beam_off_grid(beam)
      }
    }

    fail :bad_min_range
  }

  var ends = List<Point>()
  ends.reserve(fan.ranges.size)
  for beam, range in fan.ranges {
    invariant every done in 0..beam {
      if fan.is_return(fan.ranges[done]) { end_of(pose, fan, cell_size, done) is not none }
    }

    if fan.is_return(range) {
      end = on_grid(xs[beam], ys[beam]) else fail :beam_off_grid(beam)
      if range <= fan.trusted_range { ends.push(end) }
    }
  }

  if not (fan.trusted_range > 0) { fail :bad_trusted_range }
  Beams { origin, ends, cut: cut_short(pose, fan, cell_size, xs, ys) }
}

// Cuts short each return that's beyond the trusted range. xs and ys are where the beams end.
fn cut_short(pose: Pose, fan: Fan, cell_size: F64, xs: [F64], ys: [F64]) -> List<CutBeam> {
  proved require is_drawable(pose, fan, cell_size)
  proved require xs.size == fan.ranges.size and ys.size == fan.ranges.size
  proved require every beam in 0..fan.ranges.size {
    on_grid(xs[beam], ys[beam]) == end_of(pose, fan, cell_size, beam)
  }

  claim every cut: CutBeam { result.has(cut) == has_cut_beam(pose, fan, cell_size, cut) }
  claim result.size == fan.ranges.count(range => fan.is_return(range) and range > fan.trusted_range)

  if fan.trusted_range >= fan.max_range { return [] }

  (stop_xs, stop_ys) = project(pose, fan, cell_size, List.filled(xs.size, fan.trusted_range))
  var cut = List<CutBeam>()
  for beam, range in fan.ranges {
    invariant every done in 0..beam {
      if fan.is_return(fan.ranges[done])
          and fan.ranges[done] > fan.trusted_range
          and point_along(pose, fan, cell_size, done, fan.trusted_range) is some(stop)
          and end_of(pose, fan, cell_size, done) is some(end) {
        cut.has(CutBeam { stop, end })
      }
    }

    if fan.is_return(range) and range > fan.trusted_range {
      proof stops_on_grid(pose, fan, cell_size, beam)
      cut.push(CutBeam {
        stop: on_grid(stop_xs[beam], stop_ys[beam]) else never,
        end: on_grid(xs[beam], ys[beam]) else never,
      })
    }
  }

  cut
}

// Works out the point at a distance along every beam, in units. It includes those with no return,
// whose answers mean nothing, since a loop with no tests can be vectorized.
simd fn project(pose: Pose, fan: Fan, cell_size: F64, ranges: [F32]) -> (List<F64>, List<F64>) {
  claim result.0.size == ranges.size and result.1.size == ranges.size
  claim every beam, range in ranges {
    on_grid(result.0[beam], result.1[beam]) == point_along(pose, fan, cell_size, beam, range)
  }

  first_angle = within_a_turn(pose.heading) + within_a_turn(fan.first_angle)
  angle_step = within_a_turn(fan.angle_step)
  var xs = List.filled(ranges.size, 0.0), ys = List.filled(ranges.size, 0.0)
  for beam, range in ranges {
    invariant every done in 0..beam {
      on_grid(xs[done], ys[done]) == point_along(pose, fan, cell_size, done, ranges[done])
    }

    angle = first_angle + F64(beam) * angle_step
    xs[beam] = to_units(pose.x + F64(range) * angle.cos(), cell_size)
    ys[beam] = to_units(pose.y + F64(range) * angle.sin(), cell_size)
  }

  (xs, ys)
}
