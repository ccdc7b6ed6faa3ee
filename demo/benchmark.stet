// Times a search in which a range finder makes 40 sweeps a second, each of 1,081 beams. The search
// lasts an hour, or as many minutes as the argument says.
import random
import rubblemap { FloorMap, Pose, ScanId }
import ./building

const scans_per_minute = 40 * 60

fn main() -> u8 {
  minutes = match Env.args() {
    [] => 60
    [text] if text.to_int() is some(number) and 1 <= number <= 600 => number
    else => {
      Log.line("usage: benchmark [MINUTES, from 1 to 600]")
      return 2
    }
  }

  // Simulating a sweep takes longer than drawing it, so the robot repeats one lap.
  var rng = random.new(1)
  poses = building.route(0.05)
  fans = poses.map(pose => building.sweep(pose, 1081, edit rng))
  scans = minutes * scans_per_minute

  var map = FloorMap.new(0.05), ids = List<ScanId>()
  time("add", scans, scan => {
    pose = poses[scan % poses.size]
    ids.push(map.add(Pose { ..pose, heading: pose.heading + 0.02 }, fans[scan % poses.size]))
  })

  time("correct", scans, scan => map.correct(ids[scan], poses[scan % poses.size]))

  var cells = 0
  time("picture", 100, _ => { cells = map.picture().states.size })
  Console.print("{scans} scans made a picture of {cells} cells from {map.tile_count()} tiles")

  rng.shuffle(edit ids)
  time("withdraw", scans, scan => { _ = map.withdraw(ids[scan]) })
  Console.print("{map.tile_count()} tiles are left")
  0
}

fn time<E>(name: Str, calls: Int, call: fn(Int) fails E) fails E {
  start = Clock.monotonic()
  for index in 0..calls { call(index) }
  micros = F64((Clock.monotonic() - start).micros()) / F64(calls)
  Console.print("{name}: {micros.to_fixed(1)} us a call")
}
