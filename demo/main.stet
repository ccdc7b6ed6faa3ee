// A robot crawls through a damaged building. For part of the way a track slips on rubble, and it's
// wrong about its heading. This saves the map before and after those poses are corrected.
//
// Then an aftershock drops a slab across the corridor, and the robot goes back in as far as that.
import io
import random
import rubblemap { Fan, FloorMap, Pose, PresentState, ScanId, State }
import ./building

const aftershock = 1000

fn main() {
  var map = FloorMap.new(0.04), rng = random.new(7)
  var misplaced = List<(ScanId, Pose)>()
  for index, true_pose in building.route(0.25) {
    fan = building.sweep(true_pose, 541, edit rng)
    is_slipping = 74 <= index < 92
    believed_pose = if is_slipping {
      Pose { ..true_pose, heading: true_pose.heading + 0.15 }
    } else {
      true_pose
    }

    id = map.add(believed_pose, fan)
    if is_slipping { misplaced.push((id, true_pose)) }
  }

  Console.print("Drew {map.scan_count()} scans, {misplaced.size} of them misplaced.")
  before = map.picture()
  save("before.png", before.to_png(), before.states, State.all)

  for (id, true_pose) in misplaced { map.correct(id, true_pose) }
  after = map.picture()
  save("after.png", after.to_png(), after.states, State.all)

  map.mark_break(aftershock)
  for index, pose in building.route(0.25) {
    if pose.x > 6.0 { break }
    fan = building.sweep(pose, 541, edit rng, has_shaken: true)
    _ = map.add(pose, Fan { ..fan, time: aftershock + index })
  }

  outvoted = map.picture()
  save("outvoted.png", outvoted.to_png(), outvoted.states, State.all)
  present = map.present_picture()
  save("present.png", present.to_png(), present.states, PresentState.all)
}

// Saves a picture, and prints how many of its cells are in each state.
fn save<S: Equal + Shown>(file: Path, png: [u8], cells: [S], all_states: [S]) {
  io.save(file, png)
  counts = all_states.map(state => "{cells.count(cell => cell == state)} {state}")
  Console.print("{file}: {counts.join(", ")}")
}
