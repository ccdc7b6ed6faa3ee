// Works out which cells one scan hits and which it passes through.
//
// Beams set bits, so a cell that many of them reach is still marked once. A beam is drawn as one
// run of bits for each row that it crosses. A steep beam would cross many rows, so it's drawn with
// x and y swapped into a second bitmap, which is transposed at the end.
import ./grid {
  Beams, Bitmap, Cell, Point, TileKey, blank, has_cell, is_blank, offset_in_tile, tile_side,
  unit_bits,
}
import ./pen { Pen }

// The two kinds of evidence.
pub spec type Mark = hit | pass

// The cells of one tile that a scan changes.
pub type Patch {
  pub readonly tile: TileKey,
  pub readonly hits: Bitmap,
  pub readonly passes: Bitmap,
}
  claim not (is_blank(@hits) and is_blank(@passes))

pub spec fn Patch.puts(self, mark: Mark, cell: Cell) -> Bool {
  @tile == grid.tile_of(cell) and has_cell(if mark is :hit { @hits } else { @passes }, cell)
}

pub spec fn times_put(patches: [Patch], mark: Mark, cell: Cell) -> Int {
  patches.count(patch => patch.puts(mark, cell))
}

type Marks { hits: Bitmap = blank, flat_passes: Bitmap = blank, steep_passes: Bitmap = blank }

// Neighboring beams cross the same tiles, so `recent` saves hashing their keys. It has a place for
// each tile of any 8 by 8 block.
type Sketch { tiles: Map<TileKey, Marks> = Map(), recent: [Recent; 64] = [Recent {}; 64] }

// The default key is far off the grid, so it matches no tile.
type Recent { tile: TileKey = TileKey { x: (1 << 25) - 1, y: 0 }, position: Int = 0 }

// Returns a patch for each tile that the beams touch.
pub fn rasterize(beams: Beams) -> List<Patch> {
  origin = beams.origin
  var sketch = Sketch {}
  for end in beams.ends {
    sketch.mark_hit(hit_cell(origin, end))
    if (end.y - origin.y).abs() > (end.x - origin.x).abs() {
      sketch.mark_passes(swapped(origin), swapped(end), true)
    } else {
      sketch.mark_passes(origin, end, false)
    }
  }

  var patches = List<Patch>()
  patches.reserve(sketch.tiles.size)
  for tile, marks in sketch.tiles {
    passes = passes_without_hits(marks)
    if is_blank(passes) and is_blank(marks.hits) { continue }
    patches.push(Patch { tile, hits: marks.hits, passes })
  }

  patches
}

// A beam that ends exactly on an edge has hit the cell beyond that edge, whichever way it points.
fn hit_cell(origin: Point, end: Point) -> Cell {
  Cell {
    x: i32((end.x - Int(end.x < origin.x)) >> unit_bits),
    y: i32((end.y - Int(end.y < origin.y)) >> unit_bits),
  }
}

fn swapped(point: Point) -> Point { Point { x: point.y, y: point.x } }

simd fn passes_without_hits(marks: Marks) -> Bitmap {
  var passes = marks.steep_passes
  grid.transpose(edit passes)
  for row in 0..tile_side {
    passes[row] = unless_hit(passes[row] | marks.flat_passes[row], marks.hits[row])
  }

  passes
}

inline fn unless_hit(passes: u64, hits: u64) -> u64 {
  claim (result & hits) == 0
  claim (result | hits) == (passes | hits)

  passes & ~hits
}

inline fn Sketch.marks(edit self, tile: TileKey) -> edit Marks {
  place = (tile.y & 7) * 8 + (tile.x & 7)
  if @recent[place].tile != tile {
    @recent[place] = Recent { tile, position: @tiles.position_or_insert(tile, Marks {}) }
  }

  @tiles.value_at(@recent[place].position)
}

fn Sketch.mark_hit(edit self, cell: Cell) {
  edit marks = @marks(grid.tile_of(cell))
  marks.hits[offset_in_tile(cell.y)] |= u64(1) << offset_in_tile(cell.x)
}

// Marks each cell that some length of the line from a to b lies in. If the beam is steep, then the
// caller has swapped x and y.
inline fn Sketch.mark_passes(edit self, a: Point, b: Point, is_steep: Bool) {
  if a.x == b.x { return }

  var pen = Pen(a, b)
  loop {
    decreases pen.distance_left()

    tile = pen.tile()
    edit marks = @marks(if is_steep { TileKey { x: tile.y, y: tile.x } } else { tile })
    edit bitmap = if is_steep { marks.steep_passes } else { marks.flat_passes }
    if not pen.draw_tile(edit bitmap) { return }
  }
}
