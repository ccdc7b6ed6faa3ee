// A robot crawls through a damaged building. For part of the way a track slips on rubble, and it's
// wrong about its heading. This saves the map before and after those poses are corrected.
import io
import random
import rubblemap { FloorMap, Picture, Pose, ScanId, State }
import ./building

fn main() {
  var map = FloorMap.new(0.04), rng = random.new(7)
  var misplaced = List<(ScanId, Pose)>()
  for index, true_pose in building.route(0.25) {
    fan = building.sweep(true_pose, 541, edit rng)
    is_slipping = 74 <= index < 92
    believed_pose = if is_slipping {
      Pose { ..true_pose, heading: true_pose.heading + 0.15 }
    } else {
      true_pose
    }

    id = map.add(believed_pose, fan)
    if is_slipping { misplaced.push((id, true_pose)) }
  }

  Console.print("Drew {map.scan_count()} scans, {misplaced.size} of them misplaced.")
  save(map.picture(), "before.png")

  for (id, true_pose) in misplaced { map.correct(id, true_pose) }
  save(map.picture(), "after.png")
}

fn save(picture: Picture, file: Path) {
  io.save(file, picture.to_png())
  counts = State.all.map(state => "{picture.states.count(each => each == state)} {state.name}")
  Console.print("{file}: {counts.join(", ")}")
}
