// Decides whether a scan is refused, and for which fault.
import ./sensor { Fan, Pose, Projection, is_drawable, is_drawable_ignoring_trust }

pub type BadScan =
  | pose_off_grid
  | bad_angle
  | bad_max_range
  | beam_off_grid(Int)
  | bad_min_range
  | beam_too_long(Int)
  | bad_trusted_range

BadScan is Shown {
  fn text(self) -> Text {
    match self {
      :pose_off_grid => "the pose isn't within 2^30 cells of the origin"
      :bad_angle => "the heading or an angle of the fan isn't a usable number of radians"
      :bad_max_range => "the fan's max_range isn't more than 0"
      :beam_off_grid(beam) => "beam {beam} doesn't end within 2^30 cells of the origin"
      :bad_min_range => "the fan's min_range isn't at least 0 and less than its max_range"
      :beam_too_long(beam) => "beam {beam} is too long for the map's max_beam_cells"
      :bad_trusted_range => "the fan's trusted_range isn't more than 0"
    }
  }
}

// Much beyond this, neighboring floats are whole radians apart, and can't say which way is meant.
const max_angle = 1e15

// Fails with the first of a scan's seven faults, in the order in which they're tested here. It has
// to work out where the beams end, so it returns that for `sensor.aim`.
//
// `max_beam_cells` is none for a scan that's only being moved, since its lengths don't change.
pub fn check(pose: Pose, fan: Fan, cell_size: F64, max_beam_cells: Size?) -> Projection
    fails BadScan {
  spec too_long = if max_beam_cells is some(limit) {
    fan.first_too_long(cell_size, limit)
  } else {
    none
  }

  claim succeeds == (is_drawable(pose, fan, cell_size) and too_long is none)
  claim if is_drawable_ignoring_trust(pose, fan, cell_size) and too_long is some(beam) {
    fails :beam_too_long(beam)
  }

  claim (fails :bad_trusted_range)
    == (is_drawable_ignoring_trust(pose, fan, cell_size)
      and too_long is none
      and not (fan.trusted_range > 0))

  claim if succeeds { result.has_ends_of(pose, fan, cell_size) }

  if sensor.nearest_point(pose.x, pose.y, cell_size) is none { fail :pose_off_grid }
  if not has_usable_angles(pose, fan) { fail :bad_angle }
  if not (fan.max_range > 0) { fail :bad_max_range }

  ends = sensor.project(pose, fan, cell_size, fan.ranges)
  if first_off_grid(fan, ends) is some(beam) { fail :beam_off_grid(beam) }
  if not has_valid_min_range(fan) { fail :bad_min_range }
  if max_beam_cells is some(limit) and fan.first_too_long(cell_size, limit) is some(beam) {
    fail :beam_too_long(beam)
  }

  if not (fan.trusted_range > 0) { fail :bad_trusted_range }
  ends
}

fn has_usable_angles(pose: Pose, fan: Fan) -> Bool {
  first_angle = pose.heading + fan.first_angle
  sweep = fan.angle_step * F64(fan.ranges.size)
  first_angle.abs() <= max_angle and sweep.abs() <= max_angle
}

fn has_valid_min_range(fan: Fan) -> Bool { 0 <= fan.min_range < fan.max_range }

// Finds the first return that ends off the grid. A bad min_range mustn't hide one, so it counts
// as 0.
simd fn first_off_grid(fan: Fan, ends: Projection) -> Int? {
  require ends.size() == fan.ranges.size
  claim if has_valid_min_range(fan) {
    (result is none) == every beam, range in fan.ranges {
      if fan.is_return(range) { ends.at(beam) is not none }
    }
  }

  min_range: F32 = if has_valid_min_range(fan) { fan.min_range } else { 0.0 }

  // With no early return, this loop is vectorized.
  var first = fan.ranges.size
  for beam, range in fan.ranges {
    is_off_grid =
      not ends.is_on_grid(beam) and sensor.is_return_between(range, min_range, fan.max_range)
    first = min(first, if is_off_grid { beam } else { fan.ranges.size })
  }

  if first < fan.ranges.size { first } else { none }
}
