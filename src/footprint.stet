// Works out which cells one scan hits and which it passes through.
//
// Beams set bits, so a cell that many of them reach is still marked once. A beam is drawn as one
// run of bits for each row that it crosses. A steep beam would cross many rows, so it's drawn with
// x and y swapped into a second bitmap, which is transposed at the end.
import ./geometry { ends_in, runs_through }
import ./grid {
  Beams, Bitmap, Cell, Point, TileKey, blank, has_cell, is_blank, offset_in_tile, tile_side,
  unit_bits,
}
import ./pen { Pen }

part proofs/footprint

// The two kinds of evidence.
pub spec type Mark = hit | pass

// The cells of one tile that a scan changes.
pub type Patch {
  pub readonly tile: TileKey,
  pub readonly hits: Bitmap,
  pub readonly passes: Bitmap,
}
  claim not (is_blank(@hits) and is_blank(@passes))

pub spec fn Patch.puts(self, mark: Mark, cell: Cell) -> Bool {
  @tile == grid.tile_of(cell) and has_cell(if mark is :hit { @hits } else { @passes }, cell)
}

pub spec fn times_put(patches: [Patch], mark: Mark, cell: Cell) -> Int {
  patches.count(patch => patch.puts(mark, cell))
}

// What a scan's beams should do to a cell. However many reach it, it gets one mark, and a hit wins.
// A cut beam's wall isn't drawn, but nor is its cell cleared.
pub spec fn mark_of(beams: Beams, cell: Cell) -> Mark? {
  if beams.ends.any(end => ends_in(beams.origin, end, cell.x, cell.y)) { return :hit }
  if beams.cut.any(beam => ends_in(beams.origin, beam.end, cell.x, cell.y)) { return none }
  if beams.ends.any(end => runs_through(beams.origin, end, cell.x, cell.y)) { return :pass }
  if beams.cut.any(beam => runs_through(beams.origin, beam.stop, cell.x, cell.y)) { return :pass }
  none
}

type Marks { hits: Bitmap = blank, flat_passes: Bitmap = blank, steep_passes: Bitmap = blank }

// Neighboring beams cross the same tiles, so `recent` saves hashing their keys. It has a place for
// each tile of any 8 by 8 block.
type Sketch { tiles: Map<TileKey, Marks> = Map(), recent: [Recent; 64] = [Recent {}; 64] }
  claim every entry in @recent {
    entry.tile == nowhere or @tiles.position(entry.tile) == entry.position
  }

type Recent { tile: TileKey = nowhere, position: Int = 0 }

// This is far off the grid, so no beam reaches it.
const nowhere = TileKey { x: (1 << 25) - 1, y: 0 }

// Returns a patch for each tile that the beams touch.
pub fn rasterize(beams: Beams) -> List<Patch> {
  claim every mark: Mark, cell: Cell {
    times_put(result, mark, cell) == Int(mark_of(beams, cell) == mark)
  }

  origin = beams.origin
  var sketch = Sketch {}
  for done, end in beams.ends {
    invariant every cell: Cell {
      sketch.has(:hits, cell) == any i in 0..done { ends_in(origin, beams.ends[i], cell.x, cell.y) }
    }

    invariant every cell: Cell {
      sketch.has_pass(cell)
        == any i in 0..done { runs_through(origin, beams.ends[i], cell.x, cell.y) }
    }

    sketch.mark_hit(hit_cell(origin, end))
    sketch.mark_path(origin, end)
  }

  spec trusted_only = sketch
  for done, beam in beams.cut {
    invariant every cell: Cell {
      sketch.has_pass(cell)
        == (trusted_only.has_pass(cell)
          or any i in 0..done { runs_through(origin, beams.cut[i].stop, cell.x, cell.y) })
    }

    sketch.mark_path(origin, beam.stop)
  }

  // This comes last, so that no other beam can clear the cell again.
  spec drawn = sketch
  for done, beam in beams.cut {
    invariant every cell: Cell { sketch.has(:hits, cell) == trusted_only.has(:hits, cell) }
    invariant every cell: Cell {
      sketch.has_pass(cell)
        == (drawn.has_pass(cell)
          and not any i in 0..done { ends_in(origin, beams.cut[i].end, cell.x, cell.y) })
    }

    sketch.erase_pass(hit_cell(origin, beam.end))
  }

  sketch.to_patches()
}

inline fn Sketch.mark_path(edit self, origin: Point, end: Point) {
  claim every cell: Cell { @has(:hits, cell) == (old self).has(:hits, cell) }
  claim every cell: Cell {
    @has_pass(cell) == ((old self).has_pass(cell) or runs_through(origin, end, cell.x, cell.y))
  }

  if (end.y - origin.y).abs() > (end.x - origin.x).abs() {
    prove every cell: Cell {
      runs_through(swapped(origin), swapped(end), cell.y, cell.x)
        == runs_through(origin, end, cell.x, cell.y)
    } by {
      // Swapping x and y in both a beam and a cell doesn't change whether they meet.
      geometry.is_symmetric(origin, end, cell.x, cell.y)
    }

    @mark_passes(swapped(origin), swapped(end), true)
  } else {
    @mark_passes(origin, end, false)
  }
}

inline fn Sketch.to_patches(self) -> List<Patch> {
  claim every mark: Mark, cell: Cell { times_put(result, mark, cell) == Int(@shows(mark, cell)) }

  var patches = List<Patch>()
  patches.reserve(@tiles.size)
  for tile, marks in @tiles {
    invariant every mark: Mark, cell: Cell {
      times_put(patches, mark, cell)
        == Int(not _rest.has(grid.tile_of(cell)) and @shows(mark, cell))
    }

    passes = passes_without_hits(marks)
    prove every mark: Mark, cell: Cell {
      if grid.tile_of(cell) == tile {
        @shows(mark, cell) == has_cell(if mark is :hit { marks.hits } else { passes }, cell)
      }
    }

    if is_blank(passes) and is_blank(marks.hits) { continue }
    patches.push(Patch { tile, hits: marks.hits, passes })
  }

  patches
}

// A beam that ends exactly on an edge has hit the cell beyond that edge, whichever way it points.
fn hit_cell(origin: Point, end: Point) -> Cell {
  claim every cell: Cell { ends_in(origin, end, cell.x, cell.y) == (cell == result) }

  Cell {
    x: i32((end.x - Int(end.x < origin.x)) >> unit_bits),
    y: i32((end.y - Int(end.y < origin.y)) >> unit_bits),
  }
}

fn swapped(point: Point) -> Point { Point { x: point.y, y: point.x } }

simd fn passes_without_hits(marks: Marks) -> Bitmap {
  claim every cell: Cell {
    has_cell(result, cell)
      == (not marks.has(:hits, cell) and (marks.has(:flat, cell) or marks.has(:steep, cell)))
  }

  var passes = marks.steep_passes
  grid.transpose(edit passes)
  for row in 0..tile_side {
    passes[row] = unless_hit(passes[row] | marks.flat_passes[row], marks.hits[row])
  }

  passes
}

inline fn unless_hit(passes: u64, hits: u64) -> u64 {
  claim (result & hits) == 0
  claim (result | hits) == (passes | hits)

  passes & ~hits
}

// Returns where a tile's marks are, having added blank ones if it had none.
inline fn Sketch.find(edit self, tile: TileKey) -> Int {
  proved require tile != nowhere
  claim 0 <= result < @tiles.size and @tiles.position(tile) == result
  claim every layer: Layer, cell: Cell { @has(layer, cell) == (old self).has(layer, cell) }

  place = (tile.y & 7) * 8 + (tile.x & 7)
  if @recent[place].tile != tile {
    @recent[place] = Recent { tile, position: @tiles.position_or_insert(tile, Marks {}) }
  }

  @recent[place].position
}

fn Sketch.mark_hit(edit self, cell: Cell) {
  proved require grid.tile_of(cell) != nowhere
  claim every layer: Layer, other: Cell {
    @has(layer, other) == ((old self).has(layer, other) or (layer is :hits and other == cell))
  }

  position = @find(grid.tile_of(cell))
  edit marks = @tiles.value_at(position)
  marks.hits[offset_in_tile(cell.y)] |= u64(1) << offset_in_tile(cell.x)
}

// This adds no tile, since the cell may be far beyond all that's drawn.
fn Sketch.erase_pass(edit self, cell: Cell) {
  claim every layer: Layer, other: Cell {
    @has(layer, other) == ((old self).has(layer, other) and (layer is :hits or other != cell))
  }

  edit marks = @tiles.get(grid.tile_of(cell)) else return
  (column, row) = (offset_in_tile(cell.x), offset_in_tile(cell.y))
  marks.flat_passes[row] &= ~(u64(1) << column)
  marks.steep_passes[column] &= ~(u64(1) << row)
}

// Marks each cell that some length of the line from a to b lies in. If the beam is steep, then the
// caller has swapped x and y.
inline fn Sketch.mark_passes(edit self, a: Point, b: Point, is_steep: Bool) {
  proved require (b.y - a.y).abs() <= (b.x - a.x).abs()
  claim every layer: Layer, cell: Cell {
    drawn = as_drawn(cell, is_steep)
    @has(layer, cell)
      == ((old self).has(layer, cell)
        or (layer == passes_layer(is_steep) and runs_through(a, b, drawn.x, drawn.y)))
  }

  if a.x == b.x { return }

  var pen = Pen(a, b)
  loop {
    decreases (grid.max_units - pen.row, grid.max_units - pen.column)

    invariant every layer: Layer, cell: Cell {
      drawn = as_drawn(cell, is_steep)
      is_mine = layer == passes_layer(is_steep)
      (@has(layer, cell) or (is_mine and pen.has_ahead(drawn.x, drawn.y)))
        == ((old self).has(layer, cell) or (is_mine and runs_through(a, b, drawn.x, drawn.y)))
    }

    if not @mark_tile(edit pen, is_steep) { return }
  }
}

// Draws the part of a line that's in the pen's tile. Returns false if that was the last.
inline fn Sketch.mark_tile(edit self, edit pen: Pen, is_steep: Bool) -> Bool {
  claim if result {
    pen.row > old pen.row or (pen.row == old pen.row and pen.column > old pen.column)
  }

  claim every layer: Layer, cell: Cell {
    drawn = as_drawn(cell, is_steep)
    is_mine = layer == passes_layer(is_steep)
    (@has(layer, cell) or (is_mine and result and pen.has_ahead(drawn.x, drawn.y)))
      == ((old self).has(layer, cell) or (is_mine and (old pen).has_ahead(drawn.x, drawn.y)))
  }

  tile = pen.tile()
  position = @find(if is_steep { TileKey { x: tile.y, y: tile.x } } else { tile })
  edit marks = @tiles.value_at(position)
  edit bitmap = if is_steep { marks.steep_passes } else { marks.flat_passes }
  pen.draw_tile(edit bitmap)
}
