// Times breaks and the present picture, after an hour's search with ten breaks.
import random
import rubblemap { Fan, FloorMap }
import /demo/building

const scans = 40 * 60 * 60

fn time<E>(call: fn() fails E) -> Duration fails E {
  start = Clock.monotonic()
  call()
  Clock.monotonic() - start
}

fn main() {
  var map = FloorMap.new(0.05), rng = random.new(1)
  poses = building.route(0.05)
  fans = poses.map(pose => building.sweep(pose, 1081, edit rng))
  for index in 1..=10 { map.mark_break(index * scans / 11) }
  for scan in 0..scans {
    _ = map.add(poses[scan % poses.size], Fan { ..fans[scan % poses.size], time: scan })
  }

  // Each is tried several times, since other scripts are running too.
  before = map.present_picture().states
  var marking = List<Duration>(), removing = List<Duration>(), painting = List<Duration>()
  for _ in 0..5 {
    marking.push(time(() => map.mark_break(scans - 40)))
    painting.push(time(() => { _ = map.present_picture() }))
    removing.push(time(() => map.remove_break(scans - 40)))
  }

  for (name, times) in [("marking", marking), ("removing", removing), ("painting", painting)] {
    if times.all(taken => taken >= 100ms) { panic("{name} took {times}") }
  }

  if map.present_picture().states != before { panic("a break that was removed left a trace") }
}
