// A map's counts, in total and for each period. A scan is always added to both, or removed from
// both.
//
// Breaks split time into periods. Those are numbered from 0, oldest first, so break n is between
// periods n and n + 1.
import ./counters { max_count }
import ./footprint { Mark, Patch, times_put }
import ./grid { Cell }
import ./tiles { Evidence, Tiles }

// The times at or after `from`, and before `until`. An end that's none has no limit.
pub data Span { from: Int?, until: Int? }

pub fn Span.has(self, time: Int) -> Bool {
  not (@from is some(from) and time < from) and not (@until is some(until) and time >= until)
}

// With no breaks, the one period's counts are the total, and aren't kept twice.
pub type Tally { pub readonly total: Tiles, pub readonly breaks: List<Int>, by_period: List<Tiles> }
  claim every i in 0..@breaks.size, j in i + 1..@breaks.size { @breaks[i] < @breaks[j] }
  claim @by_period.size == if @breaks.is_empty() { 0 } else { @breaks.size + 1 }
  claim every pub method except [add, remove] { identical(@total, old @total) }

// A count that's stored for a period. With no breaks, none is.
pub spec fn Tally.stored(self, period: Int, mark: Mark, cell: Cell) -> Int {
  tiles = @by_period.get(period) else return 0
  tiles.count(mark, cell)
}

pub spec fn Tally.count(self, period: Int, mark: Mark, cell: Cell) -> Int {
  if @breaks.is_empty() { @total.count(mark, cell) } else { @stored(period, mark, cell) }
}

// A cell's evidence in each period, oldest first.
pub spec fn Tally.history(self, cell: Cell) -> [Evidence] {
  opaque

  claim result.size == @last_period() + 1
  claim every period, evidence in result {
    evidence.hits == @count(period, :hit, cell) and evidence.passes == @count(period, :pass, cell)
  }

  range_list(0, @last_period() + 1).map(period => Evidence {
    hits: @count(period, :hit, cell),
    passes: @count(period, :pass, cell),
  })
}

pub spec fn Tally.adds_up(self, cell: Cell) -> Bool {
  @history(cell).sum(evidence => evidence.hits) == @total.count(:hit, cell)
    and @history(cell).sum(evidence => evidence.passes) == @total.count(:pass, cell)
}

pub fn Tally.new() -> Tally {
  claim result.breaks.is_empty()
  claim every mark: Mark, cell: Cell { result.total.count(mark, cell) == 0 }

  Tally { total: Tiles(), breaks: [], by_period: [] }
}

pub fn Tally.last_period(self) -> Size { @breaks.size }

pub fn Tally.span(self, period: Size) -> Span {
  Span { from: @breaks.get(period - 1), until: @breaks.get(period) }
}

pub fn Tally.period_at(self, time: Int) -> Size {
  claim result <= @last_period()
  claim every i, start in @breaks { (start <= time) == (i < result) }
  claim every period in 0..=@last_period() { @span(period).has(time) == (period == result) }

  @breaks.partition_point(start => start <= time)
}

pub fn Tally.tiles(self, period: Size) -> read Tiles {
  proved require period <= @last_period()
  claim every mark: Mark, cell: Cell { result.count(mark, cell) == @count(period, mark, cell) }

  if @breaks.is_empty() { @total } else { @by_period[period] }
}

// Adds what a scan made at this time marks.
pub fn Tally.add(edit self, time: Int, patches: [Patch]) {
  proved require every mark: Mark, cell: Cell {
    @total.count(mark, cell) + times_put(patches, mark, cell) <= max_count
  }

  proved require @breaks.is_empty() or every mark: Mark, cell: Cell {
    @stored(@period_at(time), mark, cell) + times_put(patches, mark, cell) <= max_count
  }

  claim @breaks == old @breaks
  claim every mark: Mark, cell: Cell {
    @total.count(mark, cell) == (old self).total.count(mark, cell) + times_put(patches, mark, cell)
  }

  claim @breaks.is_empty() or every period in 0..=@last_period(), mark: Mark, cell: Cell {
    @stored(period, mark, cell)
      == (old self).stored(period, mark, cell)
        + if @span(period).has(time) { times_put(patches, mark, cell) } else { 0 }
  }

  @total.add(patches)
  if @breaks.is_empty() { return }
  period = @period_at(time)
  @by_period[period].add(patches)
}

pub fn Tally.remove(edit self, time: Int, patches: [Patch]) {
  proved require every mark: Mark, cell: Cell {
    @total.count(mark, cell) >= times_put(patches, mark, cell)
  }

  proved require @breaks.is_empty() or every mark: Mark, cell: Cell {
    @stored(@period_at(time), mark, cell) >= times_put(patches, mark, cell)
  }

  claim @breaks == old @breaks
  claim every mark: Mark, cell: Cell {
    @total.count(mark, cell) == (old self).total.count(mark, cell) - times_put(patches, mark, cell)
  }

  claim @breaks.is_empty() or every period in 0..=@last_period(), mark: Mark, cell: Cell {
    @stored(period, mark, cell)
      == (old self).stored(period, mark, cell)
        - if @span(period).has(time) { times_put(patches, mark, cell) } else { 0 }
  }

  @total.remove(patches)
  if @breaks.is_empty() { return }
  period = @period_at(time)
  @by_period[period].remove(patches)
}

// Hands over a period's counts, so that what's made of them can be given to `split` or `join`.
pub fn Tally.take_tiles(edit self, period: Size) -> Tiles {
  proved require period <= @last_period()
  claim @breaks == old @breaks
  claim every mark: Mark, cell: Cell {
    result.count(mark, cell) == (old self).count(period, mark, cell)
  }

  claim every other in 0..=@last_period(), mark: Mark, cell: Cell {
    other == period or @stored(other, mark, cell) == (old self).stored(other, mark, cell)
  }

  if @breaks.is_empty() { copy @total } else { replace(edit @by_period[period], Tiles()) }
}

// Marks a break, given the counts of the periods on each side of it.
pub fn Tally.split(edit self, time: Int, take earlier: Tiles, take later: Tiles) {
  spec at = (old self).period_at(time)

  proved require not @breaks.has(time)
  claim @breaks == (old @breaks)[..at] + [time] + (old @breaks)[at..]
  claim @last_period() == (old self).last_period() + 1
  claim every period in 0..at { @span(period) == (old self).span(period) }
  claim @span(at) == Span { ..(old self).span(at), until: time }
  claim @span(at + 1) == Span { ..(old self).span(at), from: time }
  claim every period in at + 2..=@last_period() { @span(period) == (old self).span(period - 1) }
  claim every period in 0..=@last_period(), mark: Mark, cell: Cell {
    @stored(period, mark, cell)
      == if period < at {
        (old self).stored(period, mark, cell)
      } else if period == at {
        earlier.count(mark, cell)
      } else if period == at + 1 {
        later.count(mark, cell)
      } else {
        (old self).stored(period - 1, mark, cell)
      }
  }

  period = @period_at(time)
  if @breaks.is_empty() { @by_period.push(earlier) } else { @by_period[period] = earlier }
  @by_period.insert(period + 1, later)
  @breaks.insert(period, time)
}

// Removes the break after a period, given the counts of that period and the next together.
pub fn Tally.join(edit self, period: Size, take both: Tiles) {
  proved require period < @last_period()
  claim @breaks == (old @breaks).without(period)
  claim @breaks.is_empty() or every other in 0..=@last_period(), mark: Mark, cell: Cell {
    @stored(other, mark, cell)
      == if other == period {
        both.count(mark, cell)
      } else {
        (old self).stored(other + Int(other > period), mark, cell)
      }
  }

  @breaks.remove(period)
  @by_period.remove(period + 1)
  if @breaks.is_empty() { @by_period.clear() } else { @by_period[period] = both }
}

pub fn Tally.clear_breaks(edit self) {
  claim @breaks.is_empty()

  @breaks = []
  @by_period = []
}
