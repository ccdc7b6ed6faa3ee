// A slow, obvious account of what beams do to cells, which calls none of the package's code.
// A position is a pair of 256ths of a cell, and a cell is a pair of whole numbers.

pub type Pair = (Int, Int)

pub data Touched { hits: Set<Pair>, passes: Set<Pair> }

// The cell that a beam is in just after it has gone `part / whole` of its way.
fn cell_just_after(origin: Pair, end: Pair, part: Int, whole: Int) -> Pair {
  (along_axis(origin.0, end.0, part, whole), along_axis(origin.1, end.1, part, whole))
}

fn along_axis(from: Int, to: Int, part: Int, whole: Int) -> Int {
  scaled = i128(from) * whole + i128(to - from) * part
  cell_width = i128(256) * whole
  is_leaving_backward = to < from and scaled.floor_mod(cell_width) == 0
  Int(scaled.floor_div(cell_width)) - Int(is_leaving_backward)
}

// A beam enters a cell only where it starts, and where it crosses one of the grid's lines.
fn cells_along(origin: Pair, end: Pair) -> List<Pair> {
  var cells = List<Pair>()
  if origin != end { cells.push(cell_just_after(origin, end, 0, 1)) }
  for (from, to) in [(origin.0, end.0), (origin.1, end.1)] {
    for line in min(from, to).floor_div(256) + 1..max(from, to).ceil_div(256) {
      cells.push(cell_just_after(origin, end, (line * 256 - from).abs(), (to - from).abs()))
    }
  }

  cells
}

// Each of `cut` is where an untrusted beam stops clearing, and then where it came back from.
pub fn touched_by(origin: Pair, ends: [Pair], cut: [(Pair, Pair)] = []) -> Touched {
  hits = Set.of(ends.map(end => cell_just_after(origin, end, 1, 1)))
  undrawn_walls = Set.of(cut.map(((_, end)) => cell_just_after(origin, end, 1, 1)))
  stops = ends + cut.map(((stop, _)) => stop)
  crossed = Set.of(stops.flat_map(stop => cells_along(origin, stop)))
  Touched { hits, passes: crossed.difference(hits).difference(undrawn_walls) }
}
