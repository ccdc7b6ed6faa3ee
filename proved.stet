// Laws about several calls, each as a function that makes them. They're stated in terms of the
// counts that a user sees, and not of the package's own account of what a scan marks. A law that
// has to see inside a map goes in src/lemmas.stet, and a claim about one call goes on that call.
//
// This file is only here for its proofs, and the package's users can't import it.
import ./rubblemap {
  Area, Cell, Fan, FloorMap, Pose, PresentState, Scan, ScanId, State, Thresholds, no_return,
}
import ./src/geometry { ends_in, runs_through }
import ./src/grid { CutBeam, Point }
import ./src/sensor { has_cut_beam, has_return_at, has_trusted_return_at, nearest_point }

spec fn have_same_counts(a: FloorMap, b: FloorMap) -> Bool {
  every cell: Cell { a.evidence(cell) == b.evidence(cell) }
}

// A scan gives a cell one hit, or one pass, or nothing, and takes nothing away.
pub fn add_one_scan(edit map: FloorMap, pose: Pose, fan: Fan) {
  claim every cell: Cell {
    (before, after) = ((old map).evidence(cell), map.evidence(cell))
    after.hits >= before.hits
      and after.passes >= before.passes
      and after.hits + after.passes <= before.hits + before.passes + 1
  }

  _ = map.add(pose, fan)
}

// Beams that never came back, or whose readings are below min_range, change nothing, not even the
// cell under the robot.
pub fn add_lost_beams(edit map: FloorMap, pose: Pose, fan: Fan) {
  proved require every range in fan.ranges {
    range.is_nan() or range <= 0 or range < fan.min_range or range >= fan.max_range
  }

  claim have_same_counts(map, old map)

  _ = map.add(pose, fan)
}

// Nor does one that's beside good beams. The counts are the same whatever reading stands for it.
pub fn add_with_one_lost_beam(
  edit a: FloorMap,
  edit b: FloorMap,
  pose: Pose,
  fan: Fan,
  beam: Size,
) {
  proved require identical(a, b) and beam < fan.ranges.size
  proved require fan.ranges[beam].is_nan()
    or fan.ranges[beam] <= 0
    or fan.ranges[beam] < fan.min_range
    or fan.ranges[beam] >= fan.max_range
  claim have_same_counts(a, b)

  var other = copy fan
  other.ranges[beam] = no_return
  spec size = a.cell_size

  prove every end: Point {
    has_trusted_return_at(pose, fan, size, end) == has_trusted_return_at(pose, other, size, end)
  }

  prove every cut: CutBeam {
    has_cut_beam(pose, fan, size, cut) == has_cut_beam(pose, other, size, cut)
  }

  _ = a.add(pose, fan)
  _ = b.add(pose, other)
}

// A reading beyond the trusted range draws no more of a wall than a lost beam would.
pub fn add_with_one_far_reading(
  edit a: FloorMap,
  edit b: FloorMap,
  pose: Pose,
  fan: Fan,
  beam: Size,
) {
  proved require identical(a, b) and beam < fan.ranges.size
  proved require fan.ranges[beam] > fan.trusted_range
  claim if succeeds {
    every cell: Cell { a.evidence(cell).hits == b.evidence(cell).hits }
  }

  var other = copy fan
  other.ranges[beam] = no_return
  spec size = a.cell_size

  prove every end: Point {
    has_trusted_return_at(pose, fan, size, end) == has_trusted_return_at(pose, other, size, end)
  }

  _ = a.add(pose, fan)
  _ = b.add(pose, other)
}

// Whether any of a scan's returns, trusted or not, ends in a cell.
spec fn has_return_in(pose: Pose, fan: Fan, cell_size: F64, cell: Cell) -> Bool {
  nearest_point(pose.x, pose.y, cell_size) is some(origin) and any end: Point {
    has_return_at(pose, fan, cell_size, end) and ends_in(origin, end, cell.x, cell.y)
  }
}

// Whether the whole beam of any of them runs through it.
spec fn crosses(pose: Pose, fan: Fan, cell_size: F64, cell: Cell) -> Bool {
  nearest_point(pose.x, pose.y, cell_size) is some(origin) and any end: Point {
    has_return_at(pose, fan, cell_size, end) and runs_through(origin, end, cell.x, cell.y)
  }
}

// Whatever its trusted range, a scan never clears a cell in which one of its returns ends.
pub fn add_near_a_wall(edit map: FloorMap, pose: Pose, fan: Fan) {
  claim every cell: Cell {
    if has_return_in(pose, fan, map.cell_size, cell) {
      map.evidence(cell).passes == (old map).evidence(cell).passes
    }
  }

  proof sensor.returns_are_trusted_or_cut(pose, fan, map.cell_size)
  _ = map.add(pose, fan)
}

// With no trusted range given, every return draws its wall and clears all the way to it.
pub fn add_with_no_trusted_range(edit map: FloorMap, pose: Pose, given: Fan) {
  spec size = (old map).cell_size

  claim if succeeds {
    every cell: Cell {
      is_hit = has_return_in(pose, given, size, cell)
      is_passed = crosses(pose, given, size, cell) and not is_hit
      map.evidence(cell).hits == (old map).evidence(cell).hits + Int(is_hit)
        and map.evidence(cell).passes == (old map).evidence(cell).passes + Int(is_passed)
    }
  }

  fan = without_trusted_range(given)
  prove every end: Point {
    has_trusted_return_at(pose, fan, size, end) == has_return_at(pose, given, size, end)
  }

  prove every cut: CutBeam { not has_cut_beam(pose, fan, size, cut) }
  _ = map.add(pose, fan)
}

fn without_trusted_range(fan: Fan) -> Fan {
  Fan { first_angle, angle_step, min_range, max_range, ranges, time, .. } = fan
  Fan { first_angle, angle_step, min_range, max_range, ranges, time }
}

// A trusted range never gets a bad scan accepted, and a valid one never gets a good scan refused.
pub fn add_with_and_without_trust(
  edit a: FloorMap,
  edit b: FloorMap,
  pose: Pose,
  fan: Fan,
) -> (Bool, Bool) {
  proved require identical(a, b)
  claim result.0 == (result.1 and fan.trusted_range > 0)

  (is_accepted(edit a, pose, fan), is_accepted(edit b, pose, without_trusted_range(fan)))
}

fn is_accepted(edit map: FloorMap, pose: Pose, fan: Fan) -> Bool {
  _ = map.add(pose, fan) catch _ { return false }
  true
}

// One return that's too long gets its whole scan refused, wherever the robot is.
pub fn add_a_wild_scan(edit map: FloorMap, pose: Pose, fan: Fan, beam: Size) {
  proved require beam < fan.ranges.size
  proved require fan.ranges[beam] > 0 and fan.min_range <= fan.ranges[beam] < fan.max_range
  proved require F64(fan.ranges[beam]) / map.cell_size > F64(map.max_beam_cells)
  claim fails
  claim identical(map, old map)

  _ = map.add(pose, fan)
}

// One map gets a misplaced scan, and then both get more. Once it's withdrawn, they agree again.
pub fn withdraw_after_more_scans(
  edit with_it: FloorMap,
  edit without_it: FloorMap,
  misplaced: Scan,
  later: [Scan],
) {
  proved require identical(with_it, without_it)
  claim have_same_counts(with_it, without_it)

  id = with_it.add(misplaced.pose, misplaced.fan)
  spec (first_with, first_without) = (with_it, without_it)
  for scan in later {
    invariant identical(with_it.scan(id), some(misplaced))
    invariant every cell: Cell {
      with_it.evidence(cell).hits - without_it.evidence(cell).hits
          == first_with.evidence(cell).hits - first_without.evidence(cell).hits
        and with_it.evidence(cell).passes - without_it.evidence(cell).passes
          == first_with.evidence(cell).passes - first_without.evidence(cell).passes
    }

    _ = with_it.add(scan.pose, scan.fan) catch _ { continue }
    _ = without_it.add(scan.pose, scan.fan) catch _ { never }
  }

  _ = with_it.withdraw(id) catch _ { never }
}

// Correcting a pose gives the counts that the right pose would have given.
pub fn correct_a_pose(
  edit corrected: FloorMap,
  edit never_wrong: FloorMap,
  wrong: Pose,
  right: Pose,
  fan: Fan,
) {
  proved require identical(corrected, never_wrong)
  claim if succeeds { have_same_counts(corrected, never_wrong) }

  id = corrected.add(wrong, fan)
  corrected.correct(id, right)
  _ = never_wrong.add(right, fan) catch _ { never }
}

// An id from one floor's map never reads, moves or withdraws a scan in a map of another name.
pub fn use_another_floors_id(
  edit ground: FloorMap,
  edit cellar: FloorMap,
  scan: Scan,
  pose: Pose,
) -> Scan? {
  proved require ground.name() != cellar.name()
  claim identical(cellar, old cellar)
  claim if succeeds { result is none }

  id = ground.add(scan.pose, scan.fan)
  cellar.correct(id, pose) catch _ {}
  _ = cellar.withdraw(id) catch _ {}
  cellar.scan(id)
}

// Nor does it equal any id that such a map gives out.
pub fn add_to_two_floors(
  edit ground: FloorMap,
  edit cellar: FloorMap,
  a: Scan,
  b: Scan,
) -> (ScanId, ScanId) {
  proved require ground.name() != cellar.name()
  claim if succeeds { result.0 != result.1 }

  (ground.add(a.pose, a.fan), cellar.add(b.pose, b.fan))
}

// With no thresholds given, a cell is open only if no scan hit it, and blocked if half or more did.
pub fn show_by_default(map: FloorMap, cell: Cell) -> (State, State?) {
  spec hits = map.evidence(cell).hits
  spec passes = map.evidence(cell).passes

  claim if succeeds {
    (result.0 is :open) == (hits == 0 and passes > 0)
      and (result.0 is :blocked) == (hits > 0 and hits >= passes)
  }

  claim if succeeds { (result.1 else State.unseen) == result.0 }

  (map.state(cell), map.picture().at(cell))
}

// With no settings given, a cell that's been hit since the last break is never open, and it takes
// three passes to open one that was ever hit.
pub fn show_present_by_default(map: FloorMap, cell: Cell) -> (PresentState, PresentState?) {
  spec now = map.evidence_in_period(cell, Int.max_value())

  claim if succeeds { result.0 == map.present_state(cell, Thresholds {}, 3) }
  claim if succeeds and result.0 is :open | :cleared {
    now.passes > 0
      and now.hits == 0
      and (map.evidence(cell).hits == 0 or map.evidence(cell).passes >= 3)
  }

  claim if succeeds { (result.1 else PresentState.unseen) == result.0 }

  (map.present_state(cell), map.present_picture().at(cell))
}

// No numbers or cells from input can end the caller's program, all the way to the saved pictures.
pub fn draw_from_input(
  map: FloorMap,
  open_up_to: Int,
  blocked_from: Int,
  a: Cell,
  b: Cell,
) -> (List<u8>, List<u8>) {
  spec cells = ((Int(a.x) - b.x).abs() + 1) * ((Int(a.y) - b.y).abs() + 1)

  claim never panics
  claim succeeds == (0 <= open_up_to < blocked_from <= 100 and cells <= 1 << 30)

  thresholds = Thresholds.new(open_up_to, blocked_from)
  area = Area.between(a, b)
  (map.picture(area, thresholds).to_png(), map.present_picture(area, thresholds).to_png())
}
