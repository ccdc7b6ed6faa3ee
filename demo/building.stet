// A simulated robot in a damaged building of 16 by 10 meters.
import math { tau }
import random
import rubblemap { Fan, Pose, no_return }

type Spot = (F64, F64)

data Wall { from: Spot, to: Spot }

const max_range: F32 = 12.0

// An aftershock sends this heap through the floor, and drops this slab across the corridor.
const loose_heap: List<Spot> = [(3.8, 0.8), (4.8, 1.1), (4.6, 2.0), (3.9, 1.7), (3.8, 0.8)]
const loose_slab: List<Spot> = [(6.7, 4.0), (7.2, 6.0), (7.5, 6.0), (7.0, 4.0)]

// Each outline is a chain of walls. The gaps between them are doors and breaches.
const outlines: List<List<Spot>> = [
  // The outer wall, which is breached at the top right. Beams that leave there never come back.
  [(13.0, 10.0), (0.0, 10.0), (0.0, 0.0), (16.0, 0.0), (16.0, 10.0), (14.5, 10.0)],
  // The rooms on each side of the corridor.
  [(0.0, 4.0), (2.0, 4.0)],
  [(3.0, 4.0), (7.5, 4.0)],
  [(8.5, 4.0), (16.0, 4.0)],
  [(5.5, 0.0), (5.5, 4.0)],
  [(11.5, 0.0), (11.5, 4.0)],
  [(0.0, 6.0), (4.0, 6.0)],
  [(5.0, 6.0), (10.2, 6.0), (11.0, 6.9)],
  [(13.4, 6.0), (16.0, 6.0)],
  [(8.0, 6.0), (8.0, 10.0)],
  // A fallen slab, and heaps of rubble.
  [(0.6, 7.2), (2.9, 9.1), (2.6, 9.5), (0.3, 7.6), (0.6, 7.2)],
  [(6.0, 8.2), (6.7, 7.9), (7.1, 8.6), (6.5, 9.2), (6.0, 8.2)],
  loose_heap,
  [(9.4, 0.0), (9.9, 1.3), (10.8, 1.6), (11.5, 2.6)],
  [(9.2, 4.0), (9.6, 4.5), (10.3, 4.4), (10.6, 4.0)],
  [(9.3, 8.1), (10.1, 7.8), (10.4, 8.5), (9.7, 8.9), (9.3, 8.1)],
]

const waypoints: List<Spot> = [
  (0.7, 5.0),
  (2.5, 5.0),
  (2.5, 2.0),
  (2.5, 5.0),
  (4.5, 5.0),
  (4.5, 8.4),
  (4.5, 5.0),
  (8.0, 5.0),
  (8.0, 2.0),
  (8.0, 5.0),
  (12.2, 5.2),
  (12.2, 8.3),
  (14.8, 7.6),
]

// Where the robot really is at each of its scans, which it takes `spacing` meters apart.
pub fn route(spacing: F64) -> List<Pose> {
  var poses = List<Pose>()
  for leg in 1..waypoints.size {
    (x, y) = waypoints[leg - 1]
    (dx, dy) = (waypoints[leg].0 - x, waypoints[leg].1 - y)
    stops = (dx.hypot(dy) / spacing).ceil().to_int() else panic("the spacing is more than 0")
    for stop in 0..stops {
      part = F64(stop) / F64(stops)
      poses.push(Pose { x: x + part * dx, y: y + part * dy, heading: dy.atan2(dx) })
    }
  }

  poses
}

// Sweeps three quarters of a circle. Readings are off by a few millimeters, and some are lost.
pub fn sweep(pose: Pose, beams: Size, edit rng: random.Rng, has_shaken: Bool = false) -> Fan {
  standing =
    outlines.map(spots => if has_shaken and spots == loose_heap { loose_slab } else { spots })
  walls = standing.flat_map(spots => List.filled_by(spots.size - 1, i => Wall {
    from: spots[i],
    to: spots[i + 1],
  }))

  first_angle = -0.375 * tau
  angle_step = 0.75 * tau / F64(beams - 1)
  ranges = List.filled_by(beams, beam => {
    distance = distance_to_wall(walls, pose, pose.heading + first_angle + F64(beam) * angle_step)
    if rng.chance(0.02) { no_return } else { F32(distance + 0.004 * rng.normal()) }
  })

  Fan { first_angle, angle_step, max_range, ranges }
}

fn distance_to_wall(walls: [Wall], pose: Pose, angle: F64) -> F64 {
  (dx, dy) = (angle.cos(), angle.sin())
  var nearest = F64.infinity()
  for Wall { from, to } in walls {
    (wall_x, wall_y) = (to.0 - from.0, to.1 - from.1)
    (gap_x, gap_y) = (from.0 - pose.x, from.1 - pose.y)
    cross = dx * wall_y - dy * wall_x
    distance = (gap_x * wall_y - gap_y * wall_x) / cross
    along_wall = (gap_x * dy - gap_y * dx) / cross
    if 0.0 < distance < nearest and 0.0 <= along_wall <= 1.0 { nearest = distance }
  }

  nearest
}
