// What a scan marks, and how the scans of a span add up.
part of rubblemap

proof fn beams_mark_as_their_scan(beams: Beams, scan: Scan, cell_size: F64) {
  spec (pose, fan) = (scan.pose, scan.fan)

  require sensor.nearest_point(pose.x, pose.y, cell_size) == beams.origin
  require every end: Point {
    beams.ends.has(end) == has_trusted_return_at(pose, fan, cell_size, end)
  }

  require every cut: CutBeam {
    beams.cut.has(cut) == has_cut_beam(pose, fan, cell_size, cut)
  }

  claim every cell: Cell { mark_of(beams, cell) == scan.mark(cell_size, cell) }
}

proof fn counts_in_its_span(scans: [Scan], cell_size: F64, span: Span, scan: Scan) {
  require span.has(scan.fan.time), any other in scans { identical(other, scan) }
  claim every mark: Mark, cell: Cell {
    times_marked(scans, cell_size, span, mark, cell) >= Int(scan.mark(cell_size, cell) == mark)
  }
}

proof fn one_more_scan(scans: [Scan], cell_size: F64, span: Span, done: Int) {
  require 0 <= done < scans.size
  claim every mark: Mark, cell: Cell {
    times_marked(scans[..done + 1], cell_size, span, mark, cell)
      == times_marked(scans[..done], cell_size, span, mark, cell)
        + Int(span.has(scans[done].fan.time) and scans[done].mark(cell_size, cell) == mark)
  }

  claim every mark: Mark, cell: Cell {
    times_marked(scans[..done + 1], cell_size, span, mark, cell)
      <= times_marked(scans, cell_size, span, mark, cell)
  }
}

proof fn spans_add_up(scans: [Scan], cell_size: F64, before: Span, after: Span) {
  require before.until is some(time) and after.from == time
  require before.until is some(time) and not (before.from is some(from) and from > time)
  require after.from is some(time) and not (after.until is some(until) and until < time)
  claim every mark: Mark, cell: Cell {
    times_marked(scans, cell_size, before, mark, cell)
        + times_marked(scans, cell_size, after, mark, cell)
      == times_marked(scans, cell_size, Span { from: before.from, until: after.until }, mark, cell)
  }
}

proof fn history_counts_scans(map: FloorMap, cell: Cell, period: Size) {
  require period <= map.tally.last_period()

  spec (scans, span) = (map.scans.values(), map.tally.span(period))
  claim map.history(cell)[period].hits == times_marked(scans, map.cell_size, span, :hit, cell)
  claim map.history(cell)[period].passes == times_marked(scans, map.cell_size, span, :pass, cell)
}

proof fn first_periods_add_up(map: FloorMap, cell: Cell, last: Size) {
  require last <= map.tally.last_period()

  spec (scans, span) = (map.scans.values(), Span { ..map.tally.span(last), from: none })
  spec first = map.history(cell)[..last + 1]
  claim first.sum(evidence => evidence.hits) == times_marked(scans, map.cell_size, span, :hit, cell)
  claim first.sum(evidence => evidence.passes)
    == times_marked(scans, map.cell_size, span, :pass, cell)

  history_counts_scans(map, cell, last)
  if last > 0 {
    first_periods_add_up(map, cell, last - 1)
    before = Span { ..map.tally.span(last - 1), from: none }
    spans_add_up(scans, map.cell_size, before, map.tally.span(last))
  }
}

proof fn periods_add_up(map: FloorMap, cell: Cell) {
  claim map.tally.adds_up(cell)

  first_periods_add_up(map, cell, map.tally.last_period())
}

proof fn period_at_counts_breaks(tally: Tally, time: Int) {
  spec period = tally.period_at(time)

  claim period == tally.breaks.count(start => start <= time)
}

proof fn last_period_counts_scans(map: FloorMap, cell: Cell) {
  spec now = map.history(cell)[map.tally.last_period()]

  claim now.hits == map.scans.values().count(scan => {
    is_in_last_period(map.breaks(), scan) and scan.mark(map.cell_size, cell) == :hit
  })

  claim now.passes == map.scans.values().count(scan => {
    is_in_last_period(map.breaks(), scan) and scan.mark(map.cell_size, cell) == :pass
  })

  history_counts_scans(map, cell, map.tally.last_period())
  prove every scan in map.scans.values() {
    map.tally.span(map.tally.last_period()).has(scan.fan.time)
      == is_in_last_period(map.breaks(), scan)
  }
}

proof fn same_scans_same_history(a: FloorMap, b: FloorMap, cell: Cell) {
  require identical(a.cell_size, b.cell_size) and is_permutation(a.scans.values(), b.scans.values())
  require a.breaks() == b.breaks()
  claim a.history(cell) == b.history(cell)

  prove every period in 0..=a.tally.last_period() {
    a.history(cell)[period] == b.history(cell)[period]
  } by {
    history_counts_scans(a, cell, period)
    history_counts_scans(b, cell, period)
  }
}
