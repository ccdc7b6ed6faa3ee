// A robot crawls through a damaged building. For part of the way a track slips on rubble, and it's
// wrong about its heading. This saves the map before and after those poses are corrected.
//
// Then an aftershock drops a slab across the corridor, and the robot goes back in as far as that.
import io
import random
import rubblemap { Fan, FloorMap, Picture, Pose, PresentPicture, PresentState, ScanId, State }
import ./building

const aftershock = 1000

fn main() {
  var map = FloorMap.new(0.04), rng = random.new(7)
  var misplaced = List<(ScanId, Pose)>()
  for index, true_pose in building.route(0.25) {
    fan = building.sweep(true_pose, 541, edit rng)
    is_slipping = 74 <= index < 92
    believed_pose = if is_slipping {
      Pose { ..true_pose, heading: true_pose.heading + 0.15 }
    } else {
      true_pose
    }

    id = map.add(believed_pose, fan)
    if is_slipping { misplaced.push((id, true_pose)) }
  }

  Console.print("Drew {map.scan_count()} scans, {misplaced.size} of them misplaced.")
  save(map.picture(), "before.png")

  for (id, true_pose) in misplaced { map.correct(id, true_pose) }
  save(map.picture(), "after.png")

  map.mark_break(aftershock)
  for index, pose in building.route(0.25) {
    if pose.x > 6.0 { break }
    fan = building.sweep(pose, 541, edit rng, has_shaken: true)
    _ = map.add(pose, Fan { ..fan, time: aftershock + index })
  }

  save(map.picture(), "outvoted.png")
  save_present(map.present_picture(), "present.png")
}

fn save(picture: Picture, file: Path) {
  io.save(file, picture.to_png())
  counts = State.all.map(state => "{picture.states.count(each => each == state)} {state.name}")
  Console.print("{file}: {counts.join(", ")}")
}

fn save_present(picture: PresentPicture, file: Path) {
  io.save(file, picture.to_png())
  counts =
    PresentState.all.map(state => "{picture.states.count(each => each == state)} {state.name}")
  Console.print("{file}: {counts.join(", ")}")
}
