// Laws about several calls that have to see inside a map, to name its scans or a cell's history.
// They're public, so a user's own proofs can cite them. A law that needs only the map's calls goes
// in proved.stet.
part of rubblemap

// A cell's history is what `evidence_in_period` returns, and adds up to exactly its `evidence`.
pub proof fn history_adds_up(map: FloorMap, cell: Cell) {
  spec history = map.history(cell)

  claim history.size == map.breaks().size + 1
  claim every time: Int {
    map.evidence_in_period(cell, time) == history[map.breaks().count(start => start <= time)]
  } by {
    period_at_counts_breaks(map.tally, time)
  }

  claim history.sum(evidence => evidence.hits) == map.evidence(cell).hits
  claim history.sum(evidence => evidence.passes) == map.evidence(cell).passes

  periods_add_up(map, cell)
}

// A team that looks for what fell neither misses a slab for a little dust, nor is sent to an old
// wall. `period` is the latest that saw the cell before the last break.
pub proof fn new_walls_are_told_from_old(
  map: FloorMap,
  cell: Cell,
  period: Size,
  thresholds: Thresholds,
  enough: Size,
) {
  spec history = map.history(cell)
  spec last = map.breaks().size

  require period < last and history[period].hits + history[period].passes > 0
  require every later in period + 1..last { history[later].hits + history[later].passes == 0 }

  spec (hits, passes) = (history[period].hits, history[period].passes)
  spec is_fallen = map.present_state(cell, thresholds, enough) is :fallen

  // If 19 scans in 20 saw through it, whatever blocks it now has fallen.
  claim if passes >= 19 * hits and passes >= enough and thresholds.blocked_from > 5 {
    is_fallen == (states.judge(history[last], thresholds) is :blocked)
  }

  // If fewer did, nothing has, unless the caller's own thresholds call that open.
  claim if passes < 19 * hits and is_fallen { states.judge(history[period], thresholds) is :open }

  present.fallen_follows_last_seen(history, period, Settings { thresholds, enough_passes: enough })
}

// Two maps that hold the same scans and breaks show the same, however each came by them.
pub proof fn order_is_ignored(a: FloorMap, b: FloorMap, thresholds: Thresholds, enough: Size) {
  require identical(a.cell_size, b.cell_size) and is_permutation(a.scans.values(), b.scans.values())
  require a.breaks() == b.breaks()
  claim every cell: Cell {
    a.present_state(cell, thresholds, enough) == b.present_state(cell, thresholds, enough)
  } by {
    same_scans_same_history(a, b, cell)
  }

  claim a.bounds() == b.bounds() by {
    prove every mark: Mark, cell: Cell {
      a.tally.total.count(mark, cell) == b.tally.total.count(mark, cell)
    }
  }
}
