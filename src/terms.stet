// The terms that the claims in rubblemap.stet use. None of this is compiled.
//
// Some of it looks like the code that it checks. Keep them apart, or one slip would change both.
part of rubblemap

// What a scan does to a cell, which is SPEC.md's first two rules. It leaves at most one mark, a hit
// wins over a pass, and only beams with returns count. One from beyond the trusted range is cut
// short there, and the cell that it ends in is neither hit by it nor cleared.
spec fn Scan.mark(self, cell_size: F64, cell: Cell) -> Mark? {
  opaque
  origin = sensor.nearest_point(@pose.x, @pose.y, cell_size) else return none
  is_hit = any end: Point {
    has_trusted_return_at(@pose, @fan, cell_size, end) and ends_in(origin, end, cell.x, cell.y)
  }

  is_passed = any end: Point {
    has_trusted_return_at(@pose, @fan, cell_size, end) and runs_through(origin, end, cell.x, cell.y)
  }

  has_untrusted_return = any cut: CutBeam {
    has_cut_beam(@pose, @fan, cell_size, cut) and ends_in(origin, cut.end, cell.x, cell.y)
  }

  is_passed_before_cut = any cut: CutBeam {
    has_cut_beam(@pose, @fan, cell_size, cut) and runs_through(origin, cut.stop, cell.x, cell.y)
  }

  if is_hit { return :hit }
  if (is_passed or is_passed_before_cut) and not has_untrusted_return { :pass } else { none }
}

// How many of the scans in a span leave this mark on a cell.
spec fn times_marked(scans: [Scan], cell_size: F64, span: Span, mark: Mark, cell: Cell) -> Int {
  scans.count(scan => span.has(scan.fan.time) and scan.mark(cell_size, cell) == mark)
}

// The evidence for a cell, without what a scan adds to it.
spec fn FloorMap.evidence_apart_from(self, scan: Scan, cell: Cell) -> (Int, Int) {
  mark = scan.mark(@cell_size, cell)
  (@evidence(cell).hits - Int(mark == :hit), @evidence(cell).passes - Int(mark == :pass))
}

spec fn FloorMap.counts(self, cell: Cell) -> (Int, Int) {
  (@evidence(cell).hits, @evidence(cell).passes)
}

// Whether two times are on the same side of every break. A break's own time is after it.
spec fn in_same_period(breaks: [Int], a: Int, b: Int) -> Bool {
  every start in breaks { (a >= start) == (b >= start) }
}

spec fn is_in_last_period(breaks: [Int], scan: Scan) -> Bool {
  every start in breaks { scan.fan.time >= start }
}

// A cell's evidence in each period, oldest first.
spec fn FloorMap.history(self, cell: Cell) -> [Evidence] { @tally.history(cell) }

// The area that a picture shows, given the one that was asked for.
spec fn FloorMap.area_shown(self, area: Area?) -> Area {
  area else @bounds() else Area { low: Cell { x: 0, y: 0 }, high: Cell { x: 0, y: 0 } }
}
