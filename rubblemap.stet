// Draws a robot's range readings into a floor map.
//
// Each cell counts the scans that found a wall in it and the scans that saw through it. Positions
// and distances are in meters, or in any other one unit, and angles are in radians.
//
// This file has the calls, each with its claims, whose terms are defined in src/terms.stet. Laws
// about several calls are in proved.stet, or in src/lemmas.stet if they have to see inside a map.

pub module

// Every index, sum and conversion in the package has to be proved safe, apart from the count of
// ids.
must only panic explicitly

import ./src/areas
import ./src/bounds
import ./src/faults
import ./src/footprint { Mark, Patch, mark_of, rasterize, times_put }
import ./src/geometry { ends_in, runs_through }
import ./src/grid { Beams, CutBeam, Point }
import ./src/picture
import ./src/present { Settings }
import ./src/sensor {
  Projection, aim, has_cut_beam, has_trusted_return_at, is_drawable, is_drawable_ignoring_trust,
}
import ./src/states
import ./src/tally { Span, Tally }
import ./src/tiles { Tiles }

part src/drawing, src/lemmas, src/terms, src/proofs/rubblemap

pub type Pose = sensor.Pose
pub type Fan = sensor.Fan
pub type BadScan = faults.BadScan
pub type Cell = grid.Cell
pub type Evidence = tiles.Evidence
pub type State = states.State
pub type PresentState = present.PresentState
pub type Percent = states.Percent
pub type Thresholds = states.Thresholds
pub type BadThresholds = states.BadThresholds
pub type Area = areas.Area
pub type Picture = picture.Picture
pub type PresentPicture = picture.PresentPicture
pub type TooLarge = picture.TooLarge

// A reading for a beam that never came back. So is any reading that isn't between 0 and max_range,
// or is below min_range.
pub const no_return: F32 = sensor.no_return

// Names a scan in the map that it was added to. That map never gives the same id to another scan,
// and a map of another name never accepts it. A map's ids all share one copy of its name.
pub type ScanId { map_name: Frozen<Text>, number: Int }

ScanId is Equal

pub data Scan { pose: Pose, fan: Fan }

pub type FloorMap {
  pub readonly cell_size: F64,
  pub readonly max_beam_cells: Size,
  shared_name: Frozen<Text>,
  tally: Tally,
  // These are kept by their ids' numbers. Only `number_of` may turn a caller's id into a number.
  scans: Map<Int, Scan>,
  next_number: Int,
}
  // The counts are those of the scans that the map holds now, whatever it held before. That's
  // SPEC.md's third rule.
  claim every mark: Mark, cell: Cell {
    @tally.total.count(mark, cell)
      == @scans.values().count(scan => scan.mark(@cell_size, cell) == mark)
  }
  // The same goes for each period, whatever breaks it had before.
  claim @tally.breaks.is_empty()
    or every period in 0..=@tally.last_period(), mark: Mark, cell: Cell {
      @tally.stored(period, mark, cell)
        == times_marked(@scans.values(), @cell_size, @tally.span(period), mark, cell)
    }
  claim every _, scan in @scans { is_drawable(scan.pose, scan.fan, @cell_size) }
  claim every number, _ in @scans { number < @next_number }
  claim every pub method {
    @next_number >= old @next_number and identical(@cell_size, old @cell_size)
  }
  claim every pub method except [mark_break, remove_break] { @breaks() == (old self).breaks() }
  claim every pub method {
    @name() == (old self).name() and @max_beam_cells == old @max_beam_cells
  }

pub data BadCellSize {}

BadCellSize is Shown {
  fn text(self) -> Text { "the cell size has to be finite, and more than 0" }
}

pub data UnknownScan { id: ScanId }

UnknownScan is Shown {
  fn text(self) -> Text { "scan {@id.number} isn't in the map" }
}

pub type BadBreak = already_marked(Int) | not_marked(Int)

BadBreak is Shown {
  fn text(self) -> Text {
    match self {
      :already_marked(time) => "there's already a break at {time}"
      :not_marked(time) => "there's no break at {time}"
    }
  }
}

// Makes a map in which nothing has been seen. `cell_size` is the length of a cell's side.
//
// Give each floor's map its own `name`, so that it refuses the others' ids.
//
// A scan's memory grows with its beams' lengths, so a single wild one could use it all up.
// `max_beam_cells` turns that into a failure.
pub fn FloorMap.new(cell_size: F64, name: Str = "", max_beam_cells: Size = 8192) -> FloorMap
    fails BadCellSize {
  claim never panics
  claim succeeds == (0.0 < cell_size < F64.infinity())
  claim if succeeds {
    identical(result.cell_size, cell_size) and result.name() == name and result.scan_count() == 0
  }

  claim if succeeds { result.max_beam_cells == max_beam_cells }
  claim if succeeds { result.breaks().is_empty() }

  if not (cell_size > 0.0 and cell_size.is_finite()) { fail BadCellSize {} }
  FloorMap {
    cell_size,
    max_beam_cells,
    shared_name: Frozen.of(copy name),
    tally: Tally(),
    scans: Map(),
    next_number: 0,
  }
}

pub fn FloorMap.name(self) -> Str { @shared_name.value }

// Draws a scan, and keeps its readings so that it can be taken back.
pub fn FloorMap.add(edit self, pose: Pose, take fan: Fan) -> ScanId fails BadScan {
  spec too_long = (old fan).first_too_long(old @cell_size, old @max_beam_cells)

  claim terminates
  claim never panics except [FloorMap.new_id]
  claim succeeds == (is_drawable(pose, fan, @cell_size) and too_long is none)
  claim if is_drawable_ignoring_trust(pose, fan, @cell_size) and too_long is some(beam) {
    fails :beam_too_long(beam)
  }

  claim (fails :bad_trusted_range)
    == (is_drawable_ignoring_trust(pose, fan, @cell_size)
      and too_long is none
      and not (fan.trusted_range > 0))

  claim if succeeds {
    every cell: Cell {
      @evidence_apart_from(Scan { pose, fan }, cell) == (old self).counts(cell)
    }
  }

  claim if fails { identical(self, old self) }
  claim if succeeds {
    (old self).scan(result) is none and identical(@scan(result), some(Scan { pose, fan: old fan }))
  }

  claim if succeeds {
    every other: ScanId {
      other == result or identical(@scan(other), (old self).scan(other))
    }
  }

  // Since next_number never falls, no earlier scan had this id, even one that was withdrawn.
  claim if succeeds { old @next_number <= result.number < @next_number }
  claim if succeeds { result.map_name.value == @name() }

  ends = faults.check(pose, fan, @cell_size, @max_beam_cells)
  patches = patches_of(pose, fan, @cell_size, ends)
  id = @new_id()
  @tally.add(fan.time, patches)
  @scans[id.number] = Scan { pose, fan }
  id
}

// The count would overflow after 2^63 scans. That's the only panic that `add` is allowed.
fn FloorMap.new_id(edit self) -> ScanId {
  id = ScanId { map_name: @shared_name, number: @next_number }
  @next_number += 1
  id
}

// Returns none for an id that was given out under another name.
fn FloorMap.number_of(self, id: ScanId) -> Int? {
  if id.map_name == @shared_name { id.number } else { none }
}

// Takes a scan out and returns it. Every count is then what it would be had the scan never been
// added.
pub fn FloorMap.withdraw(edit self, id: ScanId) -> Scan fails UnknownScan {
  claim terminates
  claim never panics
  claim fails == ((old self).scan(id) is none)
  claim if fails { identical(self, old self) }
  claim if succeeds {
    every cell: Cell {
      @counts(cell) == (old self).evidence_apart_from(result, cell)
    }
  }

  claim if succeeds {
    identical(some(result), (old self).scan(id)) and @scan(id) is none
  }

  claim every other: ScanId {
    other == id or identical(@scan(other), (old self).scan(other))
  }

  number = @number_of(id) else fail UnknownScan { id }
  scan = @scans.swap_remove(number) else fail UnknownScan { id }
  patches = patches_of_drawn(scan, @cell_size)
  prove @tally.span(@tally.period_at(scan.fan.time)).has(scan.fan.time)
  @tally.remove(scan.fan.time, patches)
  scan
}

// Removes a scan, and draws it again from another pose. It keeps its id. If the new pose is
// refused, the scan stays where it was.
pub fn FloorMap.correct(edit self, id: ScanId, pose: Pose) fails UnknownScan | BadScan {
  claim terminates
  claim never panics
  claim succeeds
    == ((old self).scan(id) is some(before) and is_drawable(pose, before.fan, @cell_size))
  claim if succeeds and (old self).scan(id) is some(before) {
    every cell: Cell {
      @evidence_apart_from(Scan { ..before, pose }, cell)
        == (old self).evidence_apart_from(before, cell)
    }
  }

  claim if fails { identical(self, old self) }
  claim if succeeds {
    (old self).scan(id) is some(before) and identical(@scan(id), some(Scan { ..before, pose }))
  }

  claim every other: ScanId {
    other == id or identical(@scan(other), (old self).scan(other))
  }

  number = @number_of(id) else fail UnknownScan { id }
  spec scans = @scans.values()
  edit scan = @scans.get(number) else fail UnknownScan { id }
  proof counts_in_its_span(scans, @cell_size, @tally.span(@tally.period_at(scan.fan.time)), scan)

  ends = faults.check(pose, scan.fan, @cell_size, max_beam_cells: none)

  // Adding comes first, since that saves freeing a tile that both poses touch.
  added = patches_of(pose, scan.fan, @cell_size, ends)
  @tally.add(scan.fan.time, added)

  removed = patches_of_drawn(scan, @cell_size)
  @tally.remove(scan.fan.time, removed)
  scan.pose = pose
}

// Says that the building may have changed at this time. A scan at exactly that time is after it.
//
// Of the two periods that this makes, the one with fewer scans is drawn again.
pub fn FloorMap.mark_break(edit self, time: Int) fails BadBreak {
  claim terminates
  claim never panics
  claim if (old self).breaks().has(time) { fails :already_marked(time) } else { succeeds }
  claim if fails { identical(self, old self) }
  claim every other: Int {
    @breaks().has(other) == (other == time or (old self).breaks().has(other))
  }

  claim identical(self, FloorMap { ..old self, tally: @tally })
  claim identical(@tally.total, old @tally.total)

  if @breaks().has(time) { fail :already_marked(time) }

  period = @tally.period_at(time)
  before = Span { ..@tally.span(period), until: time }
  after = Span { ..@tally.span(period), from: time }
  proof spans_add_up(@scans.values(), @cell_size, before, after)
  prove every mark: Mark, cell: Cell {
    @tally.count(period, mark, cell)
      == times_marked(@scans.values(), @cell_size, @tally.span(period), mark, cell)
  }

  var kept = @tally.take_tiles(period), moved = Tiles()
  if scans_in(@scans, before) < scans_in(@scans, after) {
    move_scans(edit kept, edit moved, @scans, @cell_size, before)
    @tally.split(time, moved, kept)
  } else {
    move_scans(edit kept, edit moved, @scans, @cell_size, after)
    @tally.split(time, kept, moved)
  }
}

// Joins the periods on each side of a break. The one with fewer scans is drawn again.
pub fn FloorMap.remove_break(edit self, time: Int) fails BadBreak {
  claim terminates
  claim never panics
  claim if (old self).breaks().has(time) { succeeds } else { fails :not_marked(time) }
  claim if fails { identical(self, old self) }
  claim every other: Int {
    @breaks().has(other) == (other != time and (old self).breaks().has(other))
  }

  claim identical(self, FloorMap { ..old self, tally: @tally })
  claim identical(@tally.total, old @tally.total)

  period = @breaks().find(time) else fail :not_marked(time)
  if @breaks().size == 1 {
    @tally.clear_breaks()
    return
  }

  (before, after) = (@tally.span(period), @tally.span(period + 1))
  proof spans_add_up(@scans.values(), @cell_size, before, after)
  var earlier = @tally.take_tiles(period)
  var later = @tally.take_tiles(period + 1)
  if scans_in(@scans, before) < scans_in(@scans, after) {
    move_scans(edit earlier, edit later, @scans, @cell_size, before)
    @tally.join(period, later)
  } else {
    move_scans(edit later, edit earlier, @scans, @cell_size, after)
    @tally.join(period, earlier)
  }
}

// The breaks' times, in rising order.
pub fn FloorMap.breaks(self) -> [Int] {
  claim every i in 1..result.size { result[i - 1] < result[i] }

  @tally.breaks
}

// Returns a scan as it's now drawn, or none if it isn't in the map.
pub fn FloorMap.scan(self, id: ScanId) -> read Scan? {
  claim if id.map_name.value != @name() { result is none }

  @scans.get(try @number_of(id))
}

pub fn FloorMap.scan_count(self) -> Size { @scans.size }

// How many tiles of 64 by 64 cells hold evidence. The others aren't stored.
pub fn FloorMap.tile_count(self) -> Size { @tally.total.by_key.size }

pub fn FloorMap.evidence(self, cell: Cell) -> Evidence {
  claim result.hits == @scans.values().count(scan => scan.mark(@cell_size, cell) == :hit)
  claim result.passes == @scans.values().count(scan => scan.mark(@cell_size, cell) == :pass)

  @tally.total.evidence(cell)
}

// Returns a cell's counts in the period that holds a time.
pub fn FloorMap.evidence_in_period(self, cell: Cell, time: Int) -> Evidence {
  claim never panics
  claim result.hits == @scans.values().count(scan => {
    in_same_period(@breaks(), scan.fan.time, time) and scan.mark(@cell_size, cell) == :hit
  })

  claim result.passes == @scans.values().count(scan => {
    in_same_period(@breaks(), scan.fan.time, time) and scan.mark(@cell_size, cell) == :pass
  })

  period = @tally.period_at(time)
  prove every other: Int {
    @tally.span(period).has(other) == in_same_period(@breaks(), other, time)
  }

  @tally.tiles(period).evidence(cell)
}

// Returns the cell that holds a position, or none if that's off the grid or isn't a number.
pub fn FloorMap.cell_at(self, x: F64, y: F64) -> Cell? {
  spec nearest = sensor.nearest_point(x, y, @cell_size)

  claim never panics
  claim (result is none) == (nearest is none)
  claim if result is some(cell) and nearest is some(point) {
    0 <= point.x - 256 * cell.x < 256 and 0 <= point.y - 256 * cell.y < 256
  }

  point = try sensor.nearest_point(x, y, @cell_size)
  Cell { x: i32(point.x >> grid.unit_bits), y: i32(point.y >> grid.unit_bits) }
}

// Returns the state that a picture would show for a cell.
pub fn FloorMap.state(self, cell: Cell, thresholds: Thresholds = Thresholds {}) -> State {
  spec is_hit = @scans.values().any(scan => scan.mark(@cell_size, cell) == :hit)
  spec is_passed = @scans.values().any(scan => scan.mark(@cell_size, cell) == :pass)

  claim never panics
  claim result == states.judge(@evidence(cell), thresholds)

  // Nobody is sent where no scan in the map has seen through, or by default where a trusted reading
  // found a wall.
  claim if result is :open { is_passed and (thresholds.open_up_to > 0 or not is_hit) }

  // A withdrawn scan leaves no wall behind, and nothing that was seen is hidden.
  claim if result is :blocked | :disputed { is_hit }
  claim (result is :unseen) == not (is_hit or is_passed)

  states.judge(@evidence(cell), thresholds)
}

// Returns what a cell is like now: whether it fell, was cleared or hasn't been checked since the
// last break. To open a cell that was blocked or disputed takes `enough_passes` in one period.
pub fn FloorMap.present_state(
  self,
  cell: Cell,
  thresholds: Thresholds = Thresholds {},
  enough_passes: Size = 3,
) -> PresentState {
  spec hits_now = @scans.values().count(scan => {
    is_in_last_period(@breaks(), scan) and scan.mark(@cell_size, cell) == :hit
  })

  spec passes_now = @scans.values().count(scan => {
    is_in_last_period(@breaks(), scan) and scan.mark(@cell_size, cell) == :pass
  })

  claim terminates
  claim never panics
  claim result == present.shown_as(@history(cell), Settings { thresholds, enough_passes })

  // Nobody is sent where no scan has seen through since the last break, or by default where a
  // trusted reading has found a wall since then.
  claim if result is :open | :cleared {
    passes_now > 0 and (thresholds.open_up_to > 0 or hits_now == 0)
  }

  // A stray beam doesn't take a wall away, however the breaks fall.
  claim if result is :cleared { passes_now >= enough_passes }
  claim if result is :open | :cleared | :unchecked and thresholds.open_up_to == 0 {
    @evidence(cell).hits == 0 or @evidence(cell).passes >= enough_passes
  }

  // No change is reported unless scans on both sides of the last break disagree, and nothing that
  // was seen is hidden.
  claim if result is :fallen { hits_now > 0 and @evidence(cell).passes > passes_now }
  claim if result is :cleared { @evidence(cell).hits > hits_now }
  claim (result is :unseen) == (@state(cell) is :unseen)

  proof periods_add_up(self, cell)
  proof last_period_counts_scans(self, cell)
  proof present.follows_totals(@history(cell), Settings { thresholds, enough_passes })
  present.state(@tally, cell, Settings { thresholds, enough_passes })
}

// Returns the smallest area that holds every cell that's been seen, or none if there are none.
pub fn FloorMap.bounds(self) -> Area? {
  claim every cell: Cell {
    @state(cell) is :unseen or (result is some(area) and area.has(cell))
  }

  claim if result is some(area) { bounds.is_tight(area, @tally.total) }

  bounds.of(@tally.total)
}

// Shows an area of the map, or by default its bounds. For an empty map that's just cell (0, 0).
//
// A picture takes a byte for each cell, seen or not, so a single wild pose could make it larger
// than any memory. `max_cells` turns that into a failure.
pub fn FloorMap.picture(
  self,
  area: Area? = none,
  thresholds: Thresholds = Thresholds {},
  max_cells: Size = 1 << 30,
) -> Picture fails TooLarge {
  spec shown = @area_shown(area)

  claim terminates
  claim never panics
  claim fails == (shown.width() * shown.height() > max_cells)
  claim if succeeds {
    result.area == shown and every cell: Cell {
      result.at(cell) == if shown.has(cell) { some(@state(cell, thresholds)) } else { none }
    }
  }

  picture.paint(@tally.total, area else @default_area(), thresholds, max_cells)
}

// Shows the `present_state` of each cell. Its area and `max_cells` work as they do for `picture`.
pub fn FloorMap.present_picture(
  self,
  area: Area? = none,
  thresholds: Thresholds = Thresholds {},
  max_cells: Size = 1 << 30,
  enough_passes: Size = 3,
) -> PresentPicture fails TooLarge {
  spec shown = @area_shown(area)

  claim terminates
  claim never panics
  claim fails == (shown.width() * shown.height() > max_cells)
  claim if succeeds {
    result.area == shown and every cell: Cell {
      result.at(cell)
        == if shown.has(cell) {
          some(@present_state(cell, thresholds, enough_passes))
        } else {
          none
        }
    }
  }

  prove every cell: Cell { @tally.adds_up(cell) } by { periods_add_up(self, cell) }
  settings = Settings { thresholds, enough_passes }
  picture.paint_present(@tally, area else @default_area(), settings, max_cells)
}

fn FloorMap.default_area(self) -> Area {
  origin = Cell { x: 0, y: 0 }
  @bounds() else Area { low: origin, high: origin }
}
