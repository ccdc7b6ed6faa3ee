// Random scans, and random series of calls, for the tests in against_model.tests.
import random
import rubblemap { Fan, FloorMap, Pose, Scan, no_return }
import ./model { History, cell_size }

// Poses are near the corner of four tiles, and no beam gets more than 40 cells from there.
pub fn random_pose(edit rng: random.Rng) -> Pose {
  Pose { x: rng.float() * 2.0 - 1.0, y: rng.float() * 2.0 - 1.0, heading: rng.float() * 14.0 - 7.0 }
}

pub fn random_fan(edit rng: random.Rng) -> Fan {
  lost: [F32; 3] = [no_return, 0.0, -1.0]
  ranges = List.filled_by(rng.below(50), _ => if rng.chance(0.1) {
    lost[rng.below(3)]
  } else {
    F32(rng.float() * 3.3)
  })

  Fan {
    first_angle: rng.float() - 0.5,
    angle_step: rng.float() * 0.4 - 0.2,
    min_range: if rng.chance(0.5) { 0.0 } else { F32(rng.float()) },
    max_range: 3.0,
    trusted_range: if rng.chance(0.5) { F32.infinity() } else { F32(3.3 - rng.float() * 3.3) },
    ranges,
  }
}

// Few enough that scans often share a time, and often fall exactly on a break.
pub const times: List<Int> = [Int.min_value(), -3, -1, 0, 1, 2, 7, Int.max_value()]

pub type Step = add | add_three | correct | withdraw | mark_break | mark_three | remove_break
pub type Steps = List<Step> where it.size <= 16

// Only the steps that change scans, so that the map never has a break.
type ScanStep = Step where it is :add | :add_three | :correct | :withdraw
pub type ScanSteps = List<ScanStep> where it.size <= 16

// Makes a call on the map, and the same change to the model.
fn take_step(edit map: FloorMap, edit history: History, step: Step, edit rng: random.Rng) {
  match step {
    :add => {
      fan = Fan { ..random_fan(edit rng), time: times[rng.below(times.size)] }
      scan = Scan { pose: random_pose(edit rng), fan }
      history.scans[map.add(scan.pose, scan.fan)] = scan
    }
    :add_three => for _ in 0..3 { take_step(edit map, edit history, :add, edit rng) }
    :correct => if rng.choice(history.scans.keys()) is some(id) {
      history.scans[id].pose = random_pose(edit rng)
      map.correct(id, history.scans[id].pose)
    }
    :withdraw => if rng.choice(history.scans.keys()) is some(id) {
      expect map.withdraw(id) == history.scans.swap_remove(id)
    }
    :mark_break => {
      time = times[rng.below(times.size)]
      if history.breaks.has(time) {
        expect map.mark_break(time) fails :already_marked(time)
      } else {
        map.mark_break(time)
        history.breaks.add(time)
      }
    }
    :mark_three => for _ in 0..3 { take_step(edit map, edit history, :mark_break, edit rng) }
    :remove_break => if rng.choice(history.breaks.keys()) is some(time) {
      map.remove_break(time)
      history.breaks.swap_remove(time)
      expect map.remove_break(time) fails :not_marked(time)
    }
  }
}

pub fn after_steps(steps: [Step], seed: u32) -> (FloorMap, History) {
  var rng = random.new(seed), map = FloorMap.new(cell_size), history = History {}
  for step in [Step.add_three] + steps { take_step(edit map, edit history, step, edit rng) }
  (map, history)
}
