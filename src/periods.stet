// Breaks split time into periods, and each period has counts of its own.
//
// Periods are numbered from 0, oldest first, so break n is between periods n and n + 1.
import ./footprint { Patch }
import ./tiles { Tiles }

// The times at or after `from`, and before `until`. An end that's none has no limit.
pub data Span { from: Int?, until: Int? }

pub fn Span.has(self, time: Int) -> Bool {
  not (@from is some(from) and time < from) and not (@until is some(until) and time >= until)
}

// With no breaks, the one period's counts are those of the whole map, and aren't kept twice. That's
// why some methods are given `whole`.
pub type Periods { pub readonly breaks: List<Int>, counts: List<Tiles> }
  claim every i in 0..@breaks.size, j in i + 1..@breaks.size { @breaks[i] < @breaks[j] }
  claim @counts.size == if @breaks.is_empty() { 0 } else { @breaks.size + 1 }

pub fn Periods.new() -> Periods { Periods { breaks: [], counts: [] } }

pub fn Periods.last(self) -> Size { @breaks.size }

pub fn Periods.span(self, period: Size) -> Span {
  Span { from: @breaks.get(period - 1), until: @breaks.get(period) }
}

pub fn Periods.holding(self, time: Int) -> Size { @breaks.partition_point(start => start <= time) }

pub fn Periods.tiles(self, whole: Tiles, period: Size) -> read Tiles {
  proved require period <= @last()

  if @breaks.is_empty() { whole } else { @counts[period] }
}

pub fn Periods.add(edit self, time: Int, patches: [Patch]) {
  if @breaks.is_empty() { return }
  period = @holding(time)
  @counts[period].add(patches)
}

pub fn Periods.remove(edit self, time: Int, patches: [Patch]) {
  if @breaks.is_empty() { return }
  period = @holding(time)
  @counts[period].remove(patches)
}

// Hands over a period's counts, so that what's made of them can be given to `split` or `join`.
pub fn Periods.take_tiles(edit self, whole: Tiles, period: Size) -> Tiles {
  proved require period <= @last()

  if @breaks.is_empty() { copy whole } else { replace(edit @counts[period], Tiles()) }
}

// Marks a break, given the counts of the periods on each side of it.
pub fn Periods.split(edit self, time: Int, take earlier: Tiles, take later: Tiles) {
  proved require not @breaks.has(time)

  period = @holding(time)
  if @breaks.is_empty() { @counts.push(earlier) } else { @counts[period] = earlier }
  @counts.insert(period + 1, later)
  @breaks.insert(period, time)
}

// Removes the break after a period, given the counts of that period and the next together.
pub fn Periods.join(edit self, period: Size, take both: Tiles) {
  proved require period < @last()

  @breaks.remove(period)
  @counts.remove(period + 1)
  if @breaks.is_empty() { @counts.clear() } else { @counts[period] = both }
}
