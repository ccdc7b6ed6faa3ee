// Compares the map with a model that keeps only a list of scans, and counts them from scratch.
import random
import rubblemap {
  Area, Cell, Evidence, Fan, FloorMap, Pose, PresentState, Scan, ScanId, State, Thresholds,
  no_return,
}
import ./helpers { add_scans, ahead, in_cell, seen }
import ./plain_beams { Pair, touched_by }

const cell_size = 0.1

fn position(x: F64, y: F64) -> Pair {
  units =
    [x, y].map(meters => (meters / cell_size * 256.0).round().to_int() else panic("it's near"))
  (units[0], units[1])
}

fn along(pose: Pose, angle: F64, distance: F32) -> Pair {
  position(pose.x + F64(distance) * angle.cos(), pose.y + F64(distance) * angle.sin())
}

fn is_return(fan: Fan, range: F32) -> Bool {
  not (range.is_nan() or range <= 0.0 or range < fan.min_range or range >= fan.max_range)
}

fn count_from_scratch(scans: [Scan]) -> Map<Pair, Evidence> {
  var counts = Map<Pair, Evidence>()
  for Scan { pose, fan } in scans {
    var ends = List<Pair>(), cut = List<(Pair, Pair)>()
    for beam, range in fan.ranges {
      if not is_return(fan, range) { continue }
      angle = pose.heading + fan.first_angle + F64(beam) * fan.angle_step
      if range > fan.trusted_range {
        cut.push((along(pose, angle, fan.trusted_range), along(pose, angle, range)))
      } else {
        ends.push(along(pose, angle, range))
      }
    }

    touched = touched_by(position(pose.x, pose.y), ends, cut)
    for cell in touched.hits {
      counts.get_or_insert(cell, Evidence { hits: 0, passes: 0 }).hits += 1
    }

    for cell in touched.passes {
      counts.get_or_insert(cell, Evidence { hits: 0, passes: 0 }).passes += 1
    }
  }

  counts
}

// Poses are near the corner of four tiles, and no beam gets more than 40 cells from there.
fn random_pose(edit rng: random.Rng) -> Pose {
  Pose { x: rng.float() * 2.0 - 1.0, y: rng.float() * 2.0 - 1.0, heading: rng.float() * 14.0 - 7.0 }
}

fn random_fan(edit rng: random.Rng) -> Fan {
  lost: [F32; 3] = [no_return, 0.0, -1.0]
  ranges = List.filled_by(rng.below(50), _ => if rng.chance(0.1) {
    lost[rng.below(3)]
  } else {
    F32(rng.float() * 3.3)
  })

  Fan {
    first_angle: rng.float() - 0.5,
    angle_step: rng.float() * 0.4 - 0.2,
    min_range: if rng.chance(0.5) { 0.0 } else { F32(rng.float()) },
    max_range: 3.0,
    trusted_range: if rng.chance(0.5) { F32.infinity() } else { F32(3.3 - rng.float() * 3.3) },
    ranges,
  }
}

fn expect_same(map: FloorMap, scans: [Scan]) {
  counts = count_from_scratch(scans)
  for y in -42..42 {
    for x in -42..42 {
      expected = counts.get((x, y)) else Evidence { hits: 0, passes: 0 }
      expect map.evidence(Cell { x: i32(x), y: i32(y) }) == expected
    }
  }

  expect map.bounds() == area_around(counts.keys())
  if map.bounds() is some(area) { expect_picture(map, counts, area, Thresholds {}) }
  expect map.scan_count() == scans.size
  expect map.tile_count()
    == Set.of(counts.map(((x, y), _) => (x.floor_div(64), y.floor_div(64)))).size
}

fn state_of(evidence: Evidence?, thresholds: Thresholds) -> State {
  Evidence { hits, passes } = evidence else return :unseen
  percent = 100.0 * F64(hits) / F64(hits + passes)
  if percent <= F64(thresholds.open_up_to) { return :open }
  if percent >= F64(thresholds.blocked_from) { :blocked } else { :disputed }
}

fn expect_picture(map: FloorMap, counts: Map<Pair, Evidence>, area: Area, thresholds: Thresholds) {
  var expected = List<State>()
  for y in reverse Int(area.low.y)..area.high.y + 1 {
    for x in Int(area.low.x)..=area.high.x {
      expected.push(state_of(counts.get((x, y)), thresholds))
    }
  }

  expect map.picture(area, thresholds).states == expected
}

fn area_around(cells: [Pair]) -> Area? {
  (xs, ys) = (cells.map(cell => i32(cell.0)), cells.map(cell => i32(cell.1)))
  Area {
    low: Cell { x: try xs.min(), y: try ys.min() },
    high: Cell { x: try xs.max(), y: try ys.max() },
  }
}

test "a picture of any area shows what the counts say" (thresholds: Thresholds, seed: u32) {
  var rng = random.new(seed), map = FloorMap.new(cell_size)
  scans = List.filled_by(rng.below(12), _ => Scan {
    pose: random_pose(edit rng),
    fan: random_fan(edit rng),
  })

  for scan in scans { _ = map.add(scan.pose, scan.fan) }

  counts = count_from_scratch(scans)
  expect map.bounds() == area_around(counts.keys())
  corners = List.filled_by(2, _ => (rng.between(-70, 70), rng.between(-70, 70)))
  for area in [map.bounds(), area_around(corners)].filter_map(area => area) {
    expect_picture(map, counts, area, thresholds)
  }
}

test "a scan is refused for its first return that's over the limit" (seed: u32) {
  var rng = random.new(seed)
  limit = rng.below(35)
  var map = FloorMap.new(cell_size, max_beam_cells: limit), accepted = List<Scan>()
  for _ in 0..4 {
    (pose, fan) = (random_pose(edit rng), random_fan(edit rng))
    first =
      fan.ranges.find_where(range => is_return(fan, range) and F64(range) / cell_size > F64(limit))
    if first is some(beam) {
      expect map.add(pose, fan) fails :beam_too_long(beam)
    } else {
      _ = map.add(pose, fan)
      accepted.push(Scan { pose, fan })
    }
  }

  expect_same(map, accepted)
}

// This doesn't use the model, so it doesn't share its idea of where a beam is cut.
test "nothing is hit or cleared beyond the trusted range" (seed: u32) {
  var rng = random.new(seed), map = FloorMap.new(cell_size)
  pose = random_pose(edit rng)
  fan = Fan { ..random_fan(edit rng), trusted_range: F32(3.0 - rng.float() * 3.0) }
  _ = map.add(pose, fan)
  for (x, y, _, _) in seen(map) {
    across = max((F64(x) + 0.5 - pose.x / cell_size).abs() - 0.5, 0.0)
    up = max((F64(y) + 0.5 - pose.y / cell_size).abs() - 0.5, 0.0)
    expect across.hypot(up) <= F64(fan.trusted_range) / cell_size + 1.0 / 256.0
  }
}

type Step = add | add_three | correct | withdraw
type Steps = List<Step> where it.size <= 16

test "after any changes, the counts are those of the remaining scans" (steps: Steps, seed: u32) {
  var rng = random.new(seed), map = FloorMap.new(cell_size), model = Map<ScanId, Scan>()
  for step in [Step.add_three] + steps {
    match step {
      :add | :add_three => for _ in 0..if step is :add { 1 } else { 3 } {
        scan = Scan { pose: random_pose(edit rng), fan: random_fan(edit rng) }
        model[map.add(scan.pose, scan.fan)] = scan
      }
      :correct => if rng.choice(model.keys()) is some(id) {
        model[id].pose = random_pose(edit rng)
        map.correct(id, model[id].pose)
      }
      :withdraw => if rng.choice(model.keys()) is some(id) {
        expect map.withdraw(id) == model.swap_remove(id)
      }
    }
  }

  expect_same(map, model.values())
  for id, _ in model { _ = map.withdraw(id) }
  expect map.tile_count() == 0
}

// Few enough that scans often share a time, and often fall exactly on a break.
const times: List<Int> = [Int.min_value(), -3, -1, 0, 1, 2, 7, Int.max_value()]

data History { scans: Map<ScanId, Scan> = Map(), breaks: Set<Int> = Set() }

// The counts of each period, oldest first.
fn History.periods(self) -> List<Map<Pair, Evidence>> {
  List.filled_by(
    @breaks.size + 1,
    period => count_from_scratch(
      @scans.values().filter(scan => @period_of(scan.fan.time) == period)
    ),
  )
}

fn History.period_of(self, time: Int) -> Int { @breaks.keys().count(start => start <= time) }

type TimedStep = add | add_three | correct | withdraw | mark_break | mark_three | remove_break
type TimedSteps = List<TimedStep> where it.size <= 16

fn take_step(edit map: FloorMap, edit history: History, step: TimedStep, edit rng: random.Rng) {
  match step {
    :add => {
      fan = Fan { ..random_fan(edit rng), time: times[rng.below(times.size)] }
      scan = Scan { pose: random_pose(edit rng), fan }
      history.scans[map.add(scan.pose, scan.fan)] = scan
    }
    :add_three => for _ in 0..3 { take_step(edit map, edit history, :add, edit rng) }
    :correct => if rng.choice(history.scans.keys()) is some(id) {
      history.scans[id].pose = random_pose(edit rng)
      map.correct(id, history.scans[id].pose)
    }
    :withdraw => if rng.choice(history.scans.keys()) is some(id) {
      expect map.withdraw(id) == history.scans.swap_remove(id)
    }
    :mark_break => {
      time = times[rng.below(times.size)]
      if history.breaks.has(time) {
        expect map.mark_break(time) fails :already_marked(time)
      } else {
        map.mark_break(time)
        history.breaks.add(time)
      }
    }
    :mark_three => for _ in 0..3 { take_step(edit map, edit history, :mark_break, edit rng) }
    :remove_break => if rng.choice(history.breaks.keys()) is some(time) {
      map.remove_break(time)
      history.breaks.swap_remove(time)
      expect map.remove_break(time) fails :not_marked(time)
    }
  }
}

fn after_steps(steps: [TimedStep], seed: u32) -> (FloorMap, History) {
  var rng = random.new(seed), map = FloorMap.new(cell_size), history = History {}
  for step in [TimedStep.add_three] + steps { take_step(edit map, edit history, step, edit rng) }
  (map, history)
}

test "after any changes, each period counts its own scans" (steps: TimedSteps, seed: u32) {
  (map, history) = after_steps(steps, seed)
  expect map.breaks() == history.breaks.keys().sorted()
  expect_same(map, history.scans.values())

  periods = history.periods()
  for (x, y), _ in count_from_scratch(history.scans.values()) {
    for time in times {
      expected = periods[history.period_of(time)].get((x, y)) else Evidence { hits: 0, passes: 0 }
      expect map.evidence_in_period(Cell { x: i32(x), y: i32(y) }, time) == expected
    }
  }
}

// Follows the ticket's words, with a list of verdicts and the period that gave each.
fn present_state_of(
  periods: [Map<Pair, Evidence>],
  cell: Pair,
  thresholds: Thresholds,
  enough: Int,
) -> PresentState {
  var verdicts = List<State>(), latest_period = 0
  for period, counts in periods {
    evidence = counts.get(cell) else continue
    verdict = state_of(evidence, thresholds)
    was_wall = verdicts.last() is some(:blocked | :disputed)
    is_doubted = verdict is :open and was_wall and evidence.passes < enough
    verdicts.push(if is_doubted { :disputed } else { verdict })
    latest_period = period
  }

  latest = verdicts.last() else return :unseen
  is_recent = latest_period == periods.size - 1
  before = verdicts.get(verdicts.size - 2)
  if latest is :open and not is_recent { return :unchecked }
  if is_recent and latest is :blocked and before == :open { return :fallen }
  if is_recent and latest is :blocked and before == :disputed {
    Evidence { hits, passes } = periods.filter_map(counts => counts.get(cell))[verdicts.size - 2]
    if 100.0 * F64(hits) / F64(hits + passes) <= 5.0 and passes >= enough { return :fallen }
  }

  if is_recent and latest is :open and before == :blocked { return :cleared }
  PresentState.from_name(latest.name) else panic("each verdict can be shown")
}

type Enough = Int where 0 <= it <= 4

test "after any changes, the present view follows from the scans and breaks that are left" (
  steps: TimedSteps,
  thresholds: Thresholds,
  enough: Enough,
  seed: u32,
) {
  (map, history) = after_steps(steps, seed)
  periods = history.periods()
  var rng = random.new(seed)
  part = area_around(List.filled_by(2, _ => (rng.between(-70, 70), rng.between(-70, 70))))
  pictures = [none, part].map(area => map.present_picture(area, thresholds, enough_passes: enough))
  expect pictures[0].area == map.picture().area and pictures[1].area == part
  for y in -70..=70 {
    for x in -70..=70 {
      cell = Cell { x: i32(x), y: i32(y) }
      expected = present_state_of(periods, (x, y), thresholds, enough)
      expect map.present_state(cell, thresholds, enough) == expected
      for picture in pictures {
        expect picture.at(cell) == if picture.area.has(cell) { some(expected) } else { none }
      }
    }
  }
}

// Often there's nothing, or just one kind, or the hits are on either side of 5%.
fn random_evidence(edit rng: random.Rng) -> Evidence {
  hits = [0, 0, 1, 1, 2][rng.below(5)]
  passes = [0, 0, rng.below(4), rng.below(45), max(19 * hits - 1, 0), 19 * hits][rng.below(6)]
  Evidence { hits, passes }
}

// The tests above have too few scans for a hit to be as rare as dust.
test "the present view follows the rules however rare a cell's hits are" (
  drawn: Thresholds,
  seed: u32,
) {
  var rng = random.new(seed), map = FloorMap.new(1.0), periods = List<Map<Pair, Evidence>>()
  cell = Cell { x: 2, y: 0 }
  for time in 0..6 {
    if time > 0 { map.mark_break(time) }
    evidence = random_evidence(edit rng)
    add_scans(edit map, evidence.hits, Fan { ..ahead([2.0]), time }, in_cell(0, 0))
    add_scans(edit map, evidence.passes, Fan { ..ahead([4.0]), time }, in_cell(0, 0))

    periods.push(Map())
    if evidence.hits + evidence.passes > 0 { periods[time][(2, 0)] = evidence }

    near_dust = Thresholds { open_up_to: rng.below(5), blocked_from: 5 + rng.below(2) }
    for thresholds in [drawn, Thresholds {}, near_dust] {
      for enough in [0, 3, 19, 20, 39] {
        expected = present_state_of(periods, (2, 0), thresholds, enough)
        expect map.present_state(cell, thresholds, enough) == expected
        picture =
          map.present_picture(Area { low: cell, high: cell }, thresholds, enough_passes: enough)
        expect picture.states == [expected]
      }
    }
  }
}
