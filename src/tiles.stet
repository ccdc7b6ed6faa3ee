// The evidence for every cell, kept only for tiles that have some.
import ./counters { Counters }
import ./footprint { Patch }
import ./grid { Cell, Offset, TileKey, offset_in_tile }

// How many scans found a wall in a cell, and how many saw through it.
pub data Evidence { hits: Size, passes: Size }

pub type Tile { pub readonly hits: Counters, pub readonly passes: Counters }

pub fn Tile.evidence(self, column: Offset, row: Offset) -> Evidence {
  Evidence { hits: @hits.get(column, row), passes: @passes.get(column, row) }
}

pub type Tiles { pub readonly by_key: Map<TileKey, Tile> }

pub fn Tiles.new() -> Tiles { Tiles { by_key: Map() } }

pub fn Tiles.evidence(self, cell: Cell) -> Evidence {
  tile = @by_key.get(grid.tile_of(cell)) else return Evidence { hits: 0, passes: 0 }
  tile.evidence(offset_in_tile(cell.x), offset_in_tile(cell.y))
}

pub fn Tiles.add(edit self, patches: [Patch]) {
  for patch in patches {
    edit tile = @by_key.get_or_insert(patch.tile, Tile { hits: Counters(), passes: Counters() })
    tile.hits.increment(patch.hits)
    tile.passes.increment(patch.passes)
  }
}

// Takes back patches that were added, and frees each tile that's left with no evidence.
pub fn Tiles.remove(edit self, patches: [Patch]) {
  for patch in patches {
    edit tile = @by_key.get(patch.tile) else panic("a tile is kept while a scan touches it")
    tile.hits.decrement(patch.hits)
    tile.passes.decrement(patch.passes)
    if tile.hits.are_all_zero() and tile.passes.are_all_zero() { @by_key.swap_remove(patch.tile) }
  }
}
