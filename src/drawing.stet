// Turns a map's scans into patches, and draws them again when a break moves them to another period.
part of rubblemap

// What a scan marks in each tile. `ends` is where its beams end.
fn patches_of(pose: Pose, fan: Fan, cell_size: F64, take ends: Projection) -> List<Patch> {
  proved require is_drawable(pose, fan, cell_size) and ends.has_ends_of(pose, fan, cell_size)
  claim are_marks_of(result, Scan { pose, fan }, cell_size)

  beams = aim(pose, fan, cell_size, ends)
  proof beams_mark_as_their_scan(beams, Scan { pose, fan }, cell_size)
  rasterize(beams)
}

spec fn are_marks_of(patches: [Patch], scan: Scan, cell_size: F64) -> Bool {
  every mark: Mark, cell: Cell {
    times_put(patches, mark, cell) == Int(scan.mark(cell_size, cell) == mark)
  }
}

// A scan's patches would usually take more room than its readings, so they aren't kept. They come
// out the same, as they depend on nothing but the scan and the cell size.
fn patches_of_drawn(scan: Scan, cell_size: F64) -> List<Patch> {
  proved require is_drawable(scan.pose, scan.fan, cell_size)
  claim are_marks_of(result, scan, cell_size)

  ends = sensor.project(scan.pose, scan.fan, cell_size, scan.fan.ranges)
  patches_of(scan.pose, scan.fan, cell_size, ends)
}

fn scans_in(scans: Map<Int, Scan>, span: Span) -> Int {
  scans.count((_, scan) => span.has(scan.fan.time))
}

// Takes the scans of a span out of one period's counts, and adds them to another's.
fn move_scans(
  edit source: Tiles,
  edit target: Tiles,
  scans: Map<Int, Scan>,
  cell_size: F64,
  span: Span,
) {
  proved require every _, scan in scans { is_drawable(scan.pose, scan.fan, cell_size) }
  proved require every mark: Mark, cell: Cell {
    moving = times_marked(scans.values(), cell_size, span, mark, cell)
    source.count(mark, cell) >= moving and target.count(mark, cell) <= scans.size
  }

  claim every mark: Mark, cell: Cell {
    moved = times_marked(scans.values(), cell_size, span, mark, cell)
    source.count(mark, cell) == (old source).count(mark, cell) - moved
      and target.count(mark, cell) == (old target).count(mark, cell) + moved
  }

  for done in 0..scans.size {
    invariant every mark: Mark, cell: Cell {
      moved = times_marked(scans.values()[..done], cell_size, span, mark, cell)
      source.count(mark, cell) == (old source).count(mark, cell) - moved
        and target.count(mark, cell) == (old target).count(mark, cell) + moved
    }

    scan = scans.value_at(done)
    proof one_more_scan(scans.values(), cell_size, span, done)
    if not span.has(scan.fan.time) { continue }
    patches = patches_of_drawn(scan, cell_size)
    source.remove(patches)
    target.add(patches)
  }
}
