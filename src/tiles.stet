// The evidence for every cell, kept only for tiles that have some.
import ./counters { Counters, max_count }
import ./footprint { Mark, Patch, times_put }
import ./grid { Bitmap, Cell, Offset, TileKey, cell_in, first_column, first_row, offset_in_tile }

// How many scans found a wall in a cell, and how many saw through it.
pub data Evidence { hits: Size, passes: Size }

pub type Tile { pub readonly hits: Counters, pub readonly passes: Counters }

pub fn Tile.evidence(self, column: Offset, row: Offset) -> Evidence {
  claim result.hits == @hits.count(column, row) and result.passes == @passes.count(column, row)

  Evidence { hits: @hits.get(column, row), passes: @passes.get(column, row) }
}

// Marks the cells that have hits, and those that have passes.
pub inline fn Tile.seen(self) -> (Bitmap, Bitmap) { (@hits.above_zero(), @passes.above_zero()) }

pub fn Tile.is_empty(self) -> Bool { @hits.are_all_zero() and @passes.are_all_zero() }

pub type Tiles { pub readonly by_key: Map<TileKey, Tile> }
  claim every _, tile in @by_key { not tile.is_empty() }

pub spec fn Tiles.count(self, mark: Mark, cell: Cell) -> Int { count_in(@by_key, mark, cell) }

pub spec fn Tiles.has_seen(self, cell: Cell) -> Bool {
  @count(:hit, cell) > 0 or @count(:pass, cell) > 0
}

spec fn count_in(by_key: Map<TileKey, Tile>, mark: Mark, cell: Cell) -> Int {
  tile = by_key.get(grid.tile_of(cell)) else return 0
  counters = if mark is :hit { tile.hits } else { tile.passes }
  counters.count(offset_in_tile(cell.x), offset_in_tile(cell.y))
}

pub fn Tiles.new() -> Tiles {
  claim every mark: Mark, cell: Cell { result.count(mark, cell) == 0 }

  Tiles { by_key: Map() }
}

pub fn Tiles.evidence(self, cell: Cell) -> Evidence {
  claim result.hits == @count(:hit, cell) and result.passes == @count(:pass, cell)

  tile = @by_key.get(grid.tile_of(cell)) else return Evidence { hits: 0, passes: 0 }
  tile.evidence(offset_in_tile(cell.x), offset_in_tile(cell.y))
}

// `Tile.seen`, for a tile that may not be stored.
pub fn Tiles.seen_in(self, key: TileKey) -> (Bitmap, Bitmap) {
  claim every cell: Cell {
    if grid.tile_of(cell) == key {
      grid.has_cell(result.0, cell) == (@count(:hit, cell) > 0)
        and grid.has_cell(result.1, cell) == (@count(:pass, cell) > 0)
    }
  }

  tile = @by_key.get(key) else return (grid.blank, grid.blank)
  tile.seen()
}

pub fn Tiles.add(edit self, patches: [Patch]) {
  proved require every mark: Mark, cell: Cell {
    @count(mark, cell) + times_put(patches, mark, cell) <= max_count
  }

  claim every mark: Mark, cell: Cell {
    @count(mark, cell) == (old self).count(mark, cell) + times_put(patches, mark, cell)
  }

  for done, patch in patches {
    invariant every mark: Mark, cell: Cell {
      count_in(@by_key, mark, cell)
        == (old self).count(mark, cell) + times_put(patches[..done], mark, cell)
    }

    proof one_more_patch(patches, done)
    @add_patch(patch)
  }
}

inline fn Tiles.add_patch(edit self, patch: Patch) {
  proved require every mark: Mark, cell: Cell {
    @count(mark, cell) + Int(patch.puts(mark, cell)) <= max_count
  }

  claim every mark: Mark, cell: Cell {
    @count(mark, cell) == (old self).count(mark, cell) + Int(patch.puts(mark, cell))
  }

  prove every column: Offset, row: Offset {
    @count(:hit, cell_in(patch.tile, column, row)) + Int(has_bit(patch.hits[row], column))
        <= max_count
      and @count(:pass, cell_in(patch.tile, column, row)) + Int(has_bit(patch.passes[row], column))
        <= max_count
  }

  edit tile = @by_key.get_or_insert(patch.tile, Tile { hits: Counters(), passes: Counters() })
  tile.hits.increment(patch.hits)
  tile.passes.increment(patch.passes)
  prove tile.hits.count(first_column(patch.hits), first_row(patch.hits)) > 0
    or tile.passes.count(first_column(patch.passes), first_row(patch.passes)) > 0
}

// Takes back patches that were added, and frees each tile that's left with no evidence.
pub fn Tiles.remove(edit self, patches: [Patch]) {
  proved require every mark: Mark, cell: Cell {
    @count(mark, cell) >= times_put(patches, mark, cell)
  }

  claim every mark: Mark, cell: Cell {
    @count(mark, cell) == (old self).count(mark, cell) - times_put(patches, mark, cell)
  }

  for done, patch in patches {
    invariant every mark: Mark, cell: Cell {
      count_in(@by_key, mark, cell)
        == (old self).count(mark, cell) - times_put(patches[..done], mark, cell)
    }

    @remove_patch(patch)
  }
}

inline fn Tiles.remove_patch(edit self, patch: Patch) {
  proved require every mark: Mark, cell: Cell { @count(mark, cell) >= Int(patch.puts(mark, cell)) }
  claim every mark: Mark, cell: Cell {
    @count(mark, cell) == (old self).count(mark, cell) - Int(patch.puts(mark, cell))
  }

  prove every column: Offset, row: Offset {
    @count(:hit, cell_in(patch.tile, column, row)) >= Int(has_bit(patch.hits[row], column))
      and @count(:pass, cell_in(patch.tile, column, row)) >= Int(has_bit(patch.passes[row], column))
  }

  prove @count(:hit, cell_in(patch.tile, first_column(patch.hits), first_row(patch.hits))) > 0
    or @count(:pass, cell_in(patch.tile, first_column(patch.passes), first_row(patch.passes))) > 0

  edit tile = @by_key.get(patch.tile) else never
  tile.hits.decrement(patch.hits)
  tile.passes.decrement(patch.passes)
  if tile.is_empty() { @by_key.swap_remove(patch.tile) }
}

proof fn one_more_patch(patches: [Patch], done: Int) {
  require 0 <= done < patches.size
  claim every mark: Mark, cell: Cell {
    times_put(patches[..done + 1], mark, cell)
      == times_put(patches[..done], mark, cell) + Int(patches[done].puts(mark, cell))
  }

  claim every mark: Mark, cell: Cell {
    times_put(patches[..done + 1], mark, cell) <= times_put(patches, mark, cell)
  }
}
