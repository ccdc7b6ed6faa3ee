// Times a search in which a range finder makes 40 sweeps a second, each of 1,081 beams. The search
// lasts an hour and has no breaks, unless the arguments say otherwise.
import random
import rubblemap { Fan, FloorMap, Pose, ScanId }
import ./building

const scans_per_minute = 40 * 60

fn main() -> u8 {
  (minutes, breaks) = match Env.args().map(text => text.to_int()) {
    [] => (60, 0)
    [some(length)] if 1 <= length <= 600 => (length, 0)
    [some(length), some(count)] if 1 <= length <= 600 and 0 <= count <= 2000 => (length, count)
    else => {
      Log.line("usage: benchmark [MINUTES, from 1 to 600 [BREAKS, up to 2000]]")
      return 2
    }
  }

  // Simulating a sweep takes longer than drawing it, so the robot repeats one lap.
  var rng = random.new(1)
  poses = building.route(0.05)
  fans = poses.map(pose => building.sweep(pose, 1081, edit rng))
  scans = minutes * scans_per_minute

  var map = FloorMap.new(0.05), ids = List<ScanId>()
  for index in 1..=breaks { map.mark_break(index * scans / (breaks + 1)) }
  time("add", scans, scan => {
    (pose, fan) = (poses[scan % poses.size], fans[scan % poses.size])
    ids.push(map.add(Pose { ..pose, heading: pose.heading + 0.02 }, Fan { ..fan, time: scan }))
  })

  time("correct", scans, scan => map.correct(ids[scan], poses[scan % poses.size]))

  var cells = 0
  time("picture", 100, _ => { cells = map.picture().states.size })
  Console.print("{scans} scans made a picture of {cells} cells from {map.tile_count()} tiles")

  time("present picture", 10, _ => { _ = map.present_picture() })
  time_a_break(edit map, "40 scans back", scans - 40)
  time_a_break(edit map, "halfway through the first period", scans / (breaks + 1) / 2)

  rng.shuffle(edit ids)
  time("withdraw", scans, scan => { _ = map.withdraw(ids[scan]) })
  Console.print("{map.tile_count()} tiles are left")
  0
}

fn time_a_break(edit map: FloorMap, place: Str, at: Int) {
  if map.breaks().has(at) { return }
  time("mark a break {place}", 1, _ => map.mark_break(at))
  time("remove it", 1, _ => map.remove_break(at))
}

fn time<E>(name: Str, calls: Int, call: fn(Int) fails E) fails E {
  start = Clock.monotonic()
  for index in 0..calls { call(index) }
  micros = F64((Clock.monotonic() - start).micros()) / F64(calls)
  Console.print("{name}: {micros.to_fixed(1)} us a call")
}
