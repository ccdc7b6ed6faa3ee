// Breaks split time into periods, and each period has counts of its own.
//
// Periods are numbered from 0, oldest first, so break n is between periods n and n + 1.
import ./counters { max_count }
import ./footprint { Mark, Patch, times_put }
import ./grid { Cell }
import ./tiles { Evidence, Tiles }

// The times at or after `from`, and before `until`. An end that's none has no limit.
pub data Span { from: Int?, until: Int? }

pub fn Span.has(self, time: Int) -> Bool {
  not (@from is some(from) and time < from) and not (@until is some(until) and time >= until)
}

// With no breaks, the one period's counts are those of the whole map, and aren't kept twice. That's
// why some methods are given `whole`.
pub type Periods { pub readonly breaks: List<Int>, counts: List<Tiles> }
  claim every i in 0..@breaks.size, j in i + 1..@breaks.size { @breaks[i] < @breaks[j] }
  claim @counts.size == if @breaks.is_empty() { 0 } else { @breaks.size + 1 }

// A count that's stored for a period. With no breaks, none is.
pub spec fn Periods.stored(self, period: Int, mark: Mark, cell: Cell) -> Int {
  tiles = @counts.get(period) else return 0
  tiles.count(mark, cell)
}

pub spec fn Periods.count(self, whole: Tiles, period: Int, mark: Mark, cell: Cell) -> Int {
  if @breaks.is_empty() { whole.count(mark, cell) } else { @stored(period, mark, cell) }
}

// A cell's evidence in each period, oldest first.
pub spec fn Periods.history(self, whole: Tiles, cell: Cell) -> [Evidence] {
  opaque

  claim result.size == @last() + 1
  claim every period, evidence in result {
    evidence.hits == @count(whole, period, :hit, cell)
      and evidence.passes == @count(whole, period, :pass, cell)
  }

  range_list(0, @last() + 1).map(period => Evidence {
    hits: @count(whole, period, :hit, cell),
    passes: @count(whole, period, :pass, cell),
  })
}

pub spec fn Periods.add_up_to(self, whole: Tiles, cell: Cell) -> Bool {
  @history(whole, cell).sum(evidence => evidence.hits) == whole.count(:hit, cell)
    and @history(whole, cell).sum(evidence => evidence.passes) == whole.count(:pass, cell)
}

pub fn Periods.new() -> Periods {
  claim result.breaks.is_empty()

  Periods { breaks: [], counts: [] }
}

pub fn Periods.last(self) -> Size { @breaks.size }

pub fn Periods.span(self, period: Size) -> Span {
  Span { from: @breaks.get(period - 1), until: @breaks.get(period) }
}

pub fn Periods.holding(self, time: Int) -> Size {
  claim result <= @last()
  claim every i, start in @breaks { (start <= time) == (i < result) }
  claim every period in 0..=@last() { @span(period).has(time) == (period == result) }

  @breaks.partition_point(start => start <= time)
}

pub fn Periods.tiles(self, whole: Tiles, period: Size) -> read Tiles {
  proved require period <= @last()
  claim every mark: Mark, cell: Cell {
    result.count(mark, cell) == @count(whole, period, mark, cell)
  }

  if @breaks.is_empty() { whole } else { @counts[period] }
}

pub fn Periods.add(edit self, time: Int, patches: [Patch]) {
  proved require @breaks.is_empty() or every mark: Mark, cell: Cell {
    @stored(@holding(time), mark, cell) + times_put(patches, mark, cell) <= max_count
  }

  claim @breaks == old @breaks
  claim @breaks.is_empty() or every period in 0..=@last(), mark: Mark, cell: Cell {
    @stored(period, mark, cell)
      == (old self).stored(period, mark, cell)
        + if @span(period).has(time) { times_put(patches, mark, cell) } else { 0 }
  }

  if @breaks.is_empty() { return }
  period = @holding(time)
  @counts[period].add(patches)
}

pub fn Periods.remove(edit self, time: Int, patches: [Patch]) {
  proved require @breaks.is_empty() or every mark: Mark, cell: Cell {
    @stored(@holding(time), mark, cell) >= times_put(patches, mark, cell)
  }

  claim @breaks == old @breaks
  claim @breaks.is_empty() or every period in 0..=@last(), mark: Mark, cell: Cell {
    @stored(period, mark, cell)
      == (old self).stored(period, mark, cell)
        - if @span(period).has(time) { times_put(patches, mark, cell) } else { 0 }
  }

  if @breaks.is_empty() { return }
  period = @holding(time)
  @counts[period].remove(patches)
}

// Hands over a period's counts, so that what's made of them can be given to `split` or `join`.
pub fn Periods.take_tiles(edit self, whole: Tiles, period: Size) -> Tiles {
  proved require period <= @last()
  claim @breaks == old @breaks
  claim every mark: Mark, cell: Cell {
    result.count(mark, cell) == (old self).count(whole, period, mark, cell)
  }

  claim every other in 0..=@last(), mark: Mark, cell: Cell {
    other == period or @stored(other, mark, cell) == (old self).stored(other, mark, cell)
  }

  if @breaks.is_empty() { copy whole } else { replace(edit @counts[period], Tiles()) }
}

// Marks a break, given the counts of the periods on each side of it.
pub fn Periods.split(edit self, time: Int, take earlier: Tiles, take later: Tiles) {
  spec at = (old self).holding(time)

  proved require not @breaks.has(time)
  claim @breaks == (old @breaks)[..at] + [time] + (old @breaks)[at..]
  claim @last() == (old self).last() + 1
  claim every period in 0..at { @span(period) == (old self).span(period) }
  claim @span(at) == Span { ..(old self).span(at), until: time }
  claim @span(at + 1) == Span { ..(old self).span(at), from: time }
  claim every period in at + 2..=@last() { @span(period) == (old self).span(period - 1) }
  claim every period in 0..=@last(), mark: Mark, cell: Cell {
    @stored(period, mark, cell)
      == if period < at {
        (old self).stored(period, mark, cell)
      } else if period == at {
        earlier.count(mark, cell)
      } else if period == at + 1 {
        later.count(mark, cell)
      } else {
        (old self).stored(period - 1, mark, cell)
      }
  }

  period = @holding(time)
  if @breaks.is_empty() { @counts.push(earlier) } else { @counts[period] = earlier }
  @counts.insert(period + 1, later)
  @breaks.insert(period, time)
}

// Removes the break after a period, given the counts of that period and the next together.
pub fn Periods.join(edit self, period: Size, take both: Tiles) {
  proved require period < @last()
  claim @breaks == (old @breaks).without(period)
  claim @breaks.is_empty() or every other in 0..=@last(), mark: Mark, cell: Cell {
    @stored(other, mark, cell)
      == if other == period {
        both.count(mark, cell)
      } else {
        (old self).stored(other + Int(other > period), mark, cell)
      }
  }

  @breaks.remove(period)
  @counts.remove(period + 1)
  if @breaks.is_empty() { @counts.clear() } else { @counts[period] = both }
}
