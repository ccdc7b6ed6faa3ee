// Turns a pose and a fan of distance readings into beams on the grid.
import math { tau }
import ./grid { Beams, CutBeam, Point, max_units, units_per_cell }

part proofs/sensor

// Where the range finder was. The heading is in radians, counterclockwise from the x axis.
pub data Pose { x: F64, y: F64, heading: F64 }

// One sweep of the range finder. Beam i points `first_angle + i * angle_step` radians
// counterclockwise from the pose's heading, and measured the distance `ranges[i]`.
pub data Fan {
  first_angle: F64,
  angle_step: F64,
  // Some range finders report an error as a tiny distance. A reading below this is no return.
  min_range: F32 = 0.0,
  max_range: F32,
  // A return from beyond this draws no wall, and only clears space this far.
  trusted_range: F32 = F32.infinity(),
  ranges: List<F32>,
  // When the sweep was made, in any unit. It's only ever compared with a map's breaks.
  time: Int = 0,
}

// The usual reading for a beam that never came back. See `Fan.is_return` for the others.
pub const no_return = F32.infinity()

// Whether a reading is the distance to something. Drivers report a lost beam in many ways.
pub fn Fan.is_return(self, range: F32) -> Bool {
  spec has_nan = range.is_nan() or @min_range.is_nan() or @max_range.is_nan()

  claim result == not (has_nan or range <= 0 or range < @min_range or range >= @max_range)
  claim if result { range.is_finite() }

  is_return_between(range, @min_range, @max_range)
}

pub fn is_return_between(range: F32, min_range: F32, max_range: F32) -> Bool {
  range > 0 and min_range <= range < max_range
}

// Finds the first beam that came back from more than `max_cells` cells away.
pub fn Fan.first_too_long(self, cell_size: F64, max_cells: Size) -> Int? {
  claim result
    == @ranges.find_where(range => @is_return(range) and F64(range) / cell_size > F64(max_cells))

  @ranges.find_where(range => F64(range) / cell_size > F64(max_cells) and @is_return(range))
}

// Returns the nearest point on the grid, or none if the position is beyond it or isn't a number.
pub fn nearest_point(x: F64, y: F64, cell_size: F64) -> Point? {
  spec across = (x / cell_size * 256.0).round_half_even().to_int()
  spec up = (y / cell_size * 256.0).round_half_even().to_int()

  claim if result is some(point) { across == point.x and up == point.y }
  claim (result is not none) == (is_on_grid(across) and is_on_grid(up))

  on_grid(to_units(x, cell_size), to_units(y, cell_size))
}

spec fn is_on_grid(units: Int?) -> Bool { units is some(number) and number.abs() <= 256 << 30 }

inline fn to_units(position: F64, cell_size: F64) -> F64 {
  (position / cell_size * F64(units_per_cell)).round_half_even()
}

inline fn on_grid(x: F64, y: F64) -> Point? {
  Point { x: try x.to_int(-max_units, max_units), y: try y.to_int(-max_units, max_units) }
}

// Returns an angle that points the same way, and is at most one turn from 0. Angles go through this
// before they're added, since a large one would round away a small one.
fn within_a_turn(angle: F64) -> F64 {
  if angle.abs() <= tau { angle } else { angle.sin_full_range().atan2(angle.cos_full_range()) }
}

spec fn angle_of(pose: Pose, fan: Fan, beam: Int) -> F64 {
  first_angle = within_a_turn(pose.heading) + within_a_turn(fan.first_angle)
  first_angle + F64(beam) * within_a_turn(fan.angle_step)
}

// The point at some distance along one of a fan's beams, or none if that's off the grid.
spec fn point_along(pose: Pose, fan: Fan, cell_size: F64, beam: Int, distance: F32) -> Point? {
  (angle, range) = (angle_of(pose, fan, beam), F64(distance))
  nearest_point(pose.x + range * angle.cos(), pose.y + range * angle.sin(), cell_size)
}

// Where one of a fan's beams ends, or none if that's off the grid.
pub spec fn end_of(pose: Pose, fan: Fan, cell_size: F64, beam: Int) -> Point? {
  require 0 <= beam < fan.ranges.size

  point_along(pose, fan, cell_size, beam, fan.ranges[beam])
}

// Whether a beam that came back ends at this point.
pub spec fn has_return_at(pose: Pose, fan: Fan, cell_size: F64, end: Point) -> Bool {
  any beam, range in fan.ranges {
    fan.is_return(range) and end_of(pose, fan, cell_size, beam) == end
  }
}

// Whether one that came back from within the trusted range does.
pub spec fn has_trusted_return_at(pose: Pose, fan: Fan, cell_size: F64, end: Point) -> Bool {
  opaque
  any beam, range in fan.ranges {
    fan.is_return(range)
      and range <= fan.trusted_range
      and end_of(pose, fan, cell_size, beam) == end
  }
}

// Whether one that came back from beyond the trusted range is cut short like this.
pub spec fn has_cut_beam(pose: Pose, fan: Fan, cell_size: F64, cut: CutBeam) -> Bool {
  opaque
  any beam, range in fan.ranges {
    fan.is_return(range)
      and range > fan.trusted_range
      and point_along(pose, fan, cell_size, beam, fan.trusted_range) == cut.stop
      and end_of(pose, fan, cell_size, beam) == cut.end
  }
}

// Whether a scan has no fault, apart from perhaps a return that's too long. That one depends on the
// map's limit, and doesn't stop a scan from being drawn.
pub spec fn is_drawable(pose: Pose, fan: Fan, cell_size: F64) -> Bool {
  is_drawable_ignoring_trust(pose, fan, cell_size) and fan.trusted_range > 0
}

// The same, whatever its trusted range is. NOTES.md gives these limits in words.
pub spec fn is_drawable_ignoring_trust(pose: Pose, fan: Fan, cell_size: F64) -> Bool {
  nearest_point(pose.x, pose.y, cell_size) is not none
    and (pose.heading + fan.first_angle).abs() <= 1e15
    and (fan.angle_step * F64(fan.ranges.size)).abs() <= 1e15
    and 0 <= fan.min_range < fan.max_range
    and every beam, range in fan.ranges {
      if fan.is_return(range) { end_of(pose, fan, cell_size, beam) is not none }
    }
}

// A point along each of a fan's beams, in whole units. It may be off the grid.
pub type Projection { xs: List<F64>, ys: List<F64> } where xs.size == ys.size

pub fn Projection.size(self) -> Size { @xs.size }

// A beam's point, or none if it's off the grid.
pub spec fn Projection.at(self, beam: Int) -> Point? {
  require 0 <= beam < @size()

  on_grid(@xs[beam], @ys[beam])
}

pub inline fn Projection.is_on_grid(self, beam: Int) -> Bool {
  proved require 0 <= beam < @size()
  claim result == (@at(beam) is not none)

  @xs[beam].abs() < F64(max_units + 1) and @ys[beam].abs() < F64(max_units + 1)
}

// Nothing is ever clamped, as the claim says. It's just faster than testing the range again.
inline fn Projection.point(self, beam: Int) -> Point {
  proved require 0 <= beam < @size() and @at(beam) is not none
  claim @at(beam) == result

  Point {
    x: @xs[beam].to_int_clamped(-max_units, max_units),
    y: @ys[beam].to_int_clamped(-max_units, max_units),
  }
}

pub spec fn Projection.has_ends_of(self, pose: Pose, fan: Fan, cell_size: F64) -> Bool {
  @size() == fan.ranges.size
    and every beam in 0..fan.ranges.size { @at(beam) == end_of(pose, fan, cell_size, beam) }
}

// Sorts a scan's returns into the beams that draw walls, and those that are cut short. It takes
// `ends` so that their memory is freed before anything is drawn.
pub fn aim(pose: Pose, fan: Fan, cell_size: F64, take ends: Projection) -> Beams {
  require ends.size() == fan.ranges.size
  proved require is_drawable(pose, fan, cell_size) and ends.has_ends_of(pose, fan, cell_size)
  claim nearest_point(pose.x, pose.y, cell_size) == result.origin
  claim every end: Point {
    result.ends.has(end) == has_trusted_return_at(pose, fan, cell_size, end)
  }

  claim every cut: CutBeam {
    result.cut.has(cut) == has_cut_beam(pose, fan, cell_size, cut)
  }

  claim result.ends.size + result.cut.size == fan.ranges.count(range => fan.is_return(range))

  var trusted = List<Point>()
  trusted.reserve(fan.ranges.size)
  for beam, range in fan.ranges {
    if fan.is_return(range) and range <= fan.trusted_range { trusted.push(ends.point(beam)) }
  }

  Beams {
    origin: nearest_point(pose.x, pose.y, cell_size) else never,
    ends: trusted,
    cut: cut_short(pose, fan, cell_size, ends),
  }
}

// Cuts short each return that's beyond the trusted range.
fn cut_short(pose: Pose, fan: Fan, cell_size: F64, ends: Projection) -> List<CutBeam> {
  require ends.size() == fan.ranges.size
  proved require is_drawable(pose, fan, cell_size) and ends.has_ends_of(pose, fan, cell_size)
  claim every cut: CutBeam { result.has(cut) == has_cut_beam(pose, fan, cell_size, cut) }
  claim result.size == fan.ranges.count(range => fan.is_return(range) and range > fan.trusted_range)

  if fan.trusted_range >= fan.max_range { return [] }

  stops = project(pose, fan, cell_size, List.filled(fan.ranges.size, fan.trusted_range))
  var cut = List<CutBeam>()
  for beam, range in fan.ranges {
    invariant every done in 0..beam {
      if fan.is_return(fan.ranges[done])
          and fan.ranges[done] > fan.trusted_range
          and point_along(pose, fan, cell_size, done, fan.trusted_range) is some(stop)
          and end_of(pose, fan, cell_size, done) is some(end) {
        cut.has(CutBeam { stop, end })
      }
    }

    if fan.is_return(range) and range > fan.trusted_range {
      proof stops_on_grid(pose, fan, cell_size, beam)
      cut.push(CutBeam { stop: stops.point(beam), end: ends.point(beam) })
    }
  }

  cut
}

// Works out the point at a distance along every beam, in units. It includes those with no return,
// whose answers mean nothing, since a loop with no tests can be vectorized.
pub simd fn project(pose: Pose, fan: Fan, cell_size: F64, ranges: [F32]) -> Projection {
  claim result.size() == ranges.size
  claim every beam, range in ranges {
    result.at(beam) == point_along(pose, fan, cell_size, beam, range)
  }

  first_angle = within_a_turn(pose.heading) + within_a_turn(fan.first_angle)
  angle_step = within_a_turn(fan.angle_step)
  var xs = List.filled(ranges.size, 0.0), ys = List.filled(ranges.size, 0.0)
  for beam, range in ranges {
    invariant every done in 0..beam {
      on_grid(xs[done], ys[done]) == point_along(pose, fan, cell_size, done, ranges[done])
    }

    angle = first_angle + F64(beam) * angle_step
    xs[beam] = to_units(pose.x + F64(range) * angle.cos(), cell_size)
    ys[beam] = to_units(pose.y + F64(range) * angle.sin(), cell_size)
  }

  Projection { xs, ys }
}
