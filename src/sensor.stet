// Turns a pose and a fan of distance readings into beams on the grid.
import ./grid { Beams, Point, max_units, units_per_cell }

// Where the range finder was. The heading is in radians, counterclockwise from the x axis.
pub data Pose { x: F64, y: F64, heading: F64 }

// One sweep of the range finder. Beam i points `first_angle + i * angle_step` radians
// counterclockwise from the pose's heading, and measured the distance `ranges[i]`.
pub data Fan { first_angle: F64, angle_step: F64, max_range: F32, ranges: List<F32> }

// The usual reading for a beam that never came back. See `Fan.is_return` for the others.
pub const no_return = F32.infinity()

pub type BadScan = pose_off_grid | bad_angle | bad_max_range | beam_off_grid(Int)

BadScan is Shown {
  fn text(self) -> Text {
    match self {
      :pose_off_grid => "the pose isn't within 2^30 cells of the origin"
      :bad_angle => "the heading or an angle of the fan isn't a usable number of radians"
      :bad_max_range => "the fan's max_range isn't more than 0"
      :beam_off_grid(beam) => "beam {beam} doesn't end within 2^30 cells of the origin"
    }
  }
}

// Much beyond this, neighboring floats are whole radians apart, and have no sine.
const max_angle = 1e15

// Whether a reading is the distance to something. Drivers report a lost beam in many ways.
pub fn Fan.is_return(self, range: F32) -> Bool {
  claim result == not (range.is_nan() or @max_range.is_nan() or range <= 0 or range >= @max_range)
  claim if result { range.is_finite() }

  0 < range < @max_range
}

// Returns the nearest point on the grid, or none if the position is beyond it or isn't a number.
pub fn nearest_point(x: F64, y: F64, cell_size: F64) -> Point? {
  on_grid(to_units(x, cell_size), to_units(y, cell_size))
}

inline fn to_units(position: F64, cell_size: F64) -> F64 {
  (position / cell_size * F64(units_per_cell)).round_half_even()
}

inline fn on_grid(x: F64, y: F64) -> Point? {
  Point { x: try x.to_int(-max_units, max_units), y: try y.to_int(-max_units, max_units) }
}

pub fn aim(pose: Pose, fan: Fan, cell_size: F64) -> Beams fails BadScan {
  claim if succeeds {
    result.ends.size == fan.ranges.count(range => fan.is_return(range))
  }

  origin = nearest_point(pose.x, pose.y, cell_size) else fail :pose_off_grid
  first_angle = pose.heading + fan.first_angle
  sweep = fan.angle_step * F64(fan.ranges.size)
  if not (first_angle.abs() <= max_angle and sweep.abs() <= max_angle) { fail :bad_angle }
  if not (fan.max_range > 0) { fail :bad_max_range }

  (xs, ys) = project(pose, fan, first_angle, cell_size)
  var ends = List<Point>()
  ends.reserve(fan.ranges.size)
  for beam, range in fan.ranges {
    if fan.is_return(range) {
      ends.push(on_grid(xs[beam], ys[beam]) else fail :beam_off_grid(beam))
    }
  }

  Beams { origin, ends }
}

// Works out where every beam ends, in units. It includes those with no return, whose answers mean
// nothing, since a loop with no tests can be vectorized.
simd fn project(pose: Pose, fan: Fan, first_angle: F64, cell_size: F64) -> (List<F64>, List<F64>) {
  var xs = List.filled(fan.ranges.size, 0.0), ys = List.filled(fan.ranges.size, 0.0)
  for beam, range in fan.ranges {
    angle = first_angle + F64(beam) * fan.angle_step
    xs[beam] = to_units(pose.x + F64(range) * angle.cos(), cell_size)
    ys[beam] = to_units(pose.y + F64(range) * angle.sin(), cell_size)
  }

  (xs, ys)
}
