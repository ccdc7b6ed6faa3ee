// A slow model of the map, which keeps only its scans and breaks, and counts them from scratch. It
// calls none of the package's code. against_model.tests compares the two.
import rubblemap { Area, Cell, Evidence, Fan, Pose, PresentState, Scan, ScanId, State, Thresholds }
import ./plain_beams { Pair, touched_by }

pub const cell_size = 0.1

fn position(x: F64, y: F64) -> Pair {
  units =
    [x, y].map(meters => (meters / cell_size * 256.0).round().to_int() else panic("it's near"))
  (units[0], units[1])
}

fn along(pose: Pose, angle: F64, distance: F32) -> Pair {
  position(pose.x + F64(distance) * angle.cos(), pose.y + F64(distance) * angle.sin())
}

pub fn is_return(fan: Fan, range: F32) -> Bool {
  not (range.is_nan() or range <= 0.0 or range < fan.min_range or range >= fan.max_range)
}

pub fn count_from_scratch(scans: [Scan]) -> Map<Pair, Evidence> {
  var counts = Map<Pair, Evidence>()
  for Scan { pose, fan } in scans {
    var ends = List<Pair>(), cut = List<(Pair, Pair)>()
    for beam, range in fan.ranges {
      if not is_return(fan, range) { continue }
      angle = pose.heading + fan.first_angle + F64(beam) * fan.angle_step
      if range > fan.trusted_range {
        cut.push((along(pose, angle, fan.trusted_range), along(pose, angle, range)))
      } else {
        ends.push(along(pose, angle, range))
      }
    }

    touched = touched_by(position(pose.x, pose.y), ends, cut)
    for cell in touched.hits {
      counts.get_or_insert(cell, Evidence { hits: 0, passes: 0 }).hits += 1
    }

    for cell in touched.passes {
      counts.get_or_insert(cell, Evidence { hits: 0, passes: 0 }).passes += 1
    }
  }

  counts
}

pub fn state_of(evidence: Evidence?, thresholds: Thresholds) -> State {
  Evidence { hits, passes } = evidence else return :unseen
  percent = 100.0 * F64(hits) / F64(hits + passes)
  if percent <= F64(thresholds.open_up_to) { return :open }
  if percent >= F64(thresholds.blocked_from) { :blocked } else { :disputed }
}

pub fn area_around(cells: [Pair]) -> Area? {
  (xs, ys) = (cells.map(cell => i32(cell.0)), cells.map(cell => i32(cell.1)))
  Area {
    low: Cell { x: try xs.min(), y: try ys.min() },
    high: Cell { x: try xs.max(), y: try ys.max() },
  }
}

pub data History { scans: Map<ScanId, Scan> = Map(), breaks: Set<Int> = Set() }

// The counts of each period, oldest first.
pub fn History.periods(self) -> List<Map<Pair, Evidence>> {
  List.filled_by(
    @breaks.size + 1,
    period => count_from_scratch(
      @scans.values().filter(scan => @period_of(scan.fan.time) == period)
    ),
  )
}

pub fn History.period_of(self, time: Int) -> Int { @breaks.keys().count(start => start <= time) }

// Follows README.md's rules for the present view, with a list of verdicts and the period that gave
// each.
pub fn present_state_of(
  periods: [Map<Pair, Evidence>],
  cell: Pair,
  thresholds: Thresholds,
  enough: Int,
) -> PresentState {
  var verdicts = List<State>(), latest_period = 0
  for period, counts in periods {
    evidence = counts.get(cell) else continue
    verdict = state_of(evidence, thresholds)
    was_wall = verdicts.last() is some(:blocked | :disputed)
    is_doubted = verdict is :open and was_wall and evidence.passes < enough
    verdicts.push(if is_doubted { :disputed } else { verdict })
    latest_period = period
  }

  latest = verdicts.last() else return :unseen
  is_recent = latest_period == periods.size - 1
  verdict_before = verdicts.get(verdicts.size - 2)
  if latest is :open and not is_recent { return :unchecked }
  if is_recent and latest is :blocked and verdict_before == :open { return :fallen }
  if is_recent and latest is :blocked and verdict_before == :disputed {
    Evidence { hits, passes } = periods.filter_map(counts => counts.get(cell))[verdicts.size - 2]
    if 100.0 * F64(hits) / F64(hits + passes) <= 5.0 and passes >= enough { return :fallen }
  }

  if is_recent and latest is :open and verdict_before == :blocked { return :cleared }
  PresentState.from_name(latest.name) else panic("each verdict can be shown")
}
