// Why a beam that ends on the grid is still on it when it's cut short. Each step from a distance to
// a point rounds, but none of them changes the order of its inputs.
part of sensor

spec fn is_between(a: F64, b: F64, c: F64) -> Bool { a <= b <= c or c <= b <= a }

spec fn rounds_onto_grid(units: F64) -> Bool {
  units.round_half_even().to_int(-max_units, max_units) is not none
}

proof fn moving_keeps_order(start: F64, near: F32, far: F32, slope: F64) {
  require 0 < near <= far, start.is_finite(), (start + F64(far) * slope).is_finite()
  claim is_between(start, start + F64(near) * slope, start + F64(far) * slope)

  prove (F64(far) * slope).is_finite()
  prove slope.is_finite() and F64(far).is_finite()
  prove is_between(0.0, F64(near) * slope, F64(far) * slope)
}

proof fn rounding_stays_on_grid(a: F64, b: F64, c: F64) {
  require is_between(a, b, c), rounds_onto_grid(a), rounds_onto_grid(c)
  claim rounds_onto_grid(b)

  spec edge = 274_877_906_944.5  // This is half a unit beyond max_units.
  prove a.abs() <= edge and c.abs() <= edge
  if b.abs() < edge { prove rounds_onto_grid(b) } else { prove identical(b, a) or identical(b, c) }
}

proof fn stops_on_axis(start: F64, near: F32, far: F32, slope: F64, cell_size: F64) {
  spec (stop, end) = (start + F64(near) * slope, start + F64(far) * slope)

  require 0 < near <= far
  require rounds_onto_grid(start / cell_size * 256.0), rounds_onto_grid(end / cell_size * 256.0)

  claim rounds_onto_grid(stop / cell_size * 256.0)

  prove (start / cell_size).is_finite() and (end / cell_size).is_finite()
  moving_keeps_order(start, near, far, slope)
  prove is_between(start / cell_size, stop / cell_size, end / cell_size)
  rounding_stays_on_grid(
    start / cell_size * 256.0,
    stop / cell_size * 256.0,
    end / cell_size * 256.0,
  )
}

proof fn stops_on_grid(pose: Pose, fan: Fan, cell_size: F64, beam: Int) {
  require 0 <= beam < fan.ranges.size, 0 < fan.trusted_range <= fan.ranges[beam]
  require nearest_point(pose.x, pose.y, cell_size) is not none
  require end_of(pose, fan, cell_size, beam) is not none
  claim point_along(pose, fan, cell_size, beam, fan.trusted_range) is not none

  spec angle = angle_of(pose, fan, beam)
  stops_on_axis(pose.x, fan.trusted_range, fan.ranges[beam], angle.cos(), cell_size)
  stops_on_axis(pose.y, fan.trusted_range, fan.ranges[beam], angle.sin(), cell_size)
}

// So no return of a drawable scan is left out.
pub proof fn returns_are_trusted_or_cut(pose: Pose, fan: Fan, cell_size: F64) {
  claim if is_drawable(pose, fan, cell_size) {
    every end: Point {
      if has_return_at(pose, fan, cell_size, end) {
        has_trusted_return_at(pose, fan, cell_size, end)
          or any cut: CutBeam { has_cut_beam(pose, fan, cell_size, cut) and cut.end == end }
      }
    }
  }

  if is_drawable(pose, fan, cell_size) {
    prove every beam, range in fan.ranges {
      if fan.is_return(range) and range > fan.trusted_range {
        point_along(pose, fan, cell_size, beam, fan.trusted_range) is some(stop)
          and end_of(pose, fan, cell_size, beam) is some(end)
          and has_cut_beam(pose, fan, cell_size, CutBeam { stop, end })
      }
    } by {
      if fan.is_return(range) and range > fan.trusted_range {
        stops_on_grid(pose, fan, cell_size, beam)
      }
    }
  }
}
