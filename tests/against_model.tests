// Compares the map with the slow model in model.tests.
import random
import rubblemap { Area, Cell, Evidence, Fan, FloorMap, Scan, State, Thresholds }
import ./helpers { add_scans, ahead, in_cell, seen }
import ./model { area_around, cell_size, count_from_scratch, is_return, present_state_of, state_of }
import ./plain_beams { Pair }
import ./random_calls { ScanSteps, Steps, after_steps, random_fan, random_pose, times }

fn expect_same(map: FloorMap, scans: [Scan]) {
  counts = count_from_scratch(scans)
  for y in -42..42 {
    for x in -42..42 {
      expected = counts.get((x, y)) else Evidence { hits: 0, passes: 0 }
      expect map.evidence(Cell { x: i32(x), y: i32(y) }) == expected
    }
  }

  expect map.bounds() == area_around(counts.keys())
  if map.bounds() is some(area) { expect_picture(map, counts, area, Thresholds {}) }
  expect map.scan_count() == scans.size
  expect map.tile_count()
    == Set.of(counts.map(((x, y), _) => (x.floor_div(64), y.floor_div(64)))).size
}

fn expect_picture(map: FloorMap, counts: Map<Pair, Evidence>, area: Area, thresholds: Thresholds) {
  var expected = List<State>()
  for y in reverse Int(area.low.y)..area.high.y + 1 {
    for x in Int(area.low.x)..=area.high.x {
      expected.push(state_of(counts.get((x, y)), thresholds))
    }
  }

  expect map.picture(area, thresholds).states == expected
}

test "a picture of any area shows what the counts say" (thresholds: Thresholds, seed: u32) {
  var rng = random.new(seed), map = FloorMap.new(cell_size)
  scans = List.filled_by(rng.below(12), _ => Scan {
    pose: random_pose(edit rng),
    fan: random_fan(edit rng),
  })

  for scan in scans { _ = map.add(scan.pose, scan.fan) }

  counts = count_from_scratch(scans)
  expect map.bounds() == area_around(counts.keys())
  corners = List.filled_by(2, _ => (rng.between(-70, 70), rng.between(-70, 70)))
  for area in [map.bounds(), area_around(corners)].filter_map(area => area) {
    expect_picture(map, counts, area, thresholds)
  }
}

test "a scan is refused for its first return that's over the limit" (seed: u32) {
  var rng = random.new(seed)
  limit = rng.below(35)
  var map = FloorMap.new(cell_size, max_beam_cells: limit), accepted = List<Scan>()
  for _ in 0..4 {
    (pose, fan) = (random_pose(edit rng), random_fan(edit rng))
    first =
      fan.ranges.find_where(range => is_return(fan, range) and F64(range) / cell_size > F64(limit))
    if first is some(beam) {
      expect map.add(pose, fan) fails :beam_too_long(beam)
    } else {
      _ = map.add(pose, fan)
      accepted.push(Scan { pose, fan })
    }
  }

  expect_same(map, accepted)
}

// This doesn't use the model, so it doesn't share its idea of where a beam is cut.
test "nothing is hit or cleared beyond the trusted range" (seed: u32) {
  var rng = random.new(seed), map = FloorMap.new(cell_size)
  pose = random_pose(edit rng)
  fan = Fan { ..random_fan(edit rng), trusted_range: F32(3.0 - rng.float() * 3.0) }
  _ = map.add(pose, fan)
  for (x, y, _, _) in seen(map) {
    across = max((F64(x) + 0.5 - pose.x / cell_size).abs() - 0.5, 0.0)
    up = max((F64(y) + 0.5 - pose.y / cell_size).abs() - 0.5, 0.0)
    expect across.hypot(up) <= F64(fan.trusted_range) / cell_size + 1.0 / 256.0
  }
}

test "after any changes, the counts are those of the remaining scans" (
  steps: ScanSteps,
  seed: u32,
) {
  (changed, history) = after_steps(steps, seed)
  var map = take changed
  expect_same(map, history.scans.values())
  for id, _ in history.scans { _ = map.withdraw(id) }
  expect map.tile_count() == 0
}

test "after any changes, each period counts its own scans" (steps: Steps, seed: u32) {
  (map, history) = after_steps(steps, seed)
  expect map.breaks() == history.breaks.keys().sorted()
  expect_same(map, history.scans.values())

  periods = history.periods()
  for (x, y), _ in count_from_scratch(history.scans.values()) {
    for time in times {
      expected = periods[history.period_of(time)].get((x, y)) else Evidence { hits: 0, passes: 0 }
      expect map.evidence_in_period(Cell { x: i32(x), y: i32(y) }, time) == expected
    }
  }
}

type Enough = Int where 0 <= it <= 4

test "after any changes, the present view follows from the scans and breaks that are left" (
  steps: Steps,
  thresholds: Thresholds,
  enough: Enough,
  seed: u32,
) {
  (map, history) = after_steps(steps, seed)
  periods = history.periods()
  var rng = random.new(seed)
  part = area_around(List.filled_by(2, _ => (rng.between(-70, 70), rng.between(-70, 70))))
  pictures = [none, part].map(area => map.present_picture(area, thresholds, enough_passes: enough))
  expect pictures[0].area == map.picture().area and pictures[1].area == part
  for y in -70..=70 {
    for x in -70..=70 {
      cell = Cell { x: i32(x), y: i32(y) }
      expected = present_state_of(periods, (x, y), thresholds, enough)
      expect map.present_state(cell, thresholds, enough) == expected
      for picture in pictures {
        expect picture.at(cell) == if picture.area.has(cell) { some(expected) } else { none }
      }
    }
  }
}

// Often there's nothing, or just one kind, or the hits are on either side of 5%.
fn random_evidence(edit rng: random.Rng) -> Evidence {
  hits = [0, 0, 1, 1, 2][rng.below(5)]
  passes = [0, 0, rng.below(4), rng.below(45), max(19 * hits - 1, 0), 19 * hits][rng.below(6)]
  Evidence { hits, passes }
}

// The tests above have too few scans for a hit to be as rare as dust.
test "the present view follows the rules however rare a cell's hits are" (
  drawn: Thresholds,
  seed: u32,
) {
  var rng = random.new(seed), map = FloorMap.new(1.0), periods = List<Map<Pair, Evidence>>()
  cell = Cell { x: 2, y: 0 }
  for time in 0..6 {
    if time > 0 { map.mark_break(time) }
    evidence = random_evidence(edit rng)
    add_scans(edit map, evidence.hits, Fan { ..ahead([2.0]), time }, in_cell(0, 0))
    add_scans(edit map, evidence.passes, Fan { ..ahead([4.0]), time }, in_cell(0, 0))

    periods.push(Map())
    if evidence.hits + evidence.passes > 0 { periods[time][(2, 0)] = evidence }

    near_dust = Thresholds { open_up_to: rng.below(5), blocked_from: 5 + rng.below(2) }
    for thresholds in [drawn, Thresholds {}, near_dust] {
      for enough in [0, 3, 19, 20, 39] {
        expected = present_state_of(periods, (2, 0), thresholds, enough)
        expect map.present_state(cell, thresholds, enough) == expected
        picture =
          map.present_picture(Area { low: cell, high: cell }, thresholds, enough_passes: enough)
        expect picture.states == [expected]
      }
    }
  }
}
