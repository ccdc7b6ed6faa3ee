// Decides what a cell is like now, from its evidence in each period.
import ./grid { Cell }
import ./periods { Periods }
import ./states { State, Thresholds, judge }
import ./tiles { Evidence, Tiles }

pub table PresentState | symbol: Char          | color: u32 {
  unseen               | State.unseen.symbol   | State.unseen.color
  open                 | State.open.symbol     | State.open.color
  blocked              | State.blocked.symbol  | State.blocked.color
  disputed             | State.disputed.symbol | State.disputed.color
  unchecked            | ','                   | 0x3d8bff
  fallen               | 'X'                   | 0xe0009d
  cleared              | 'o'                   | 0x00b33c
}

// How a period's counts become a verdict. After a verdict of blocked or disputed, it takes
// `enough_passes` in one period to open a cell.
pub data Settings { thresholds: Thresholds, enough_passes: Size }

// Here and below, :unseen stands for no verdict.
fn verdict(before: State, evidence: Evidence, settings: Settings) -> State {
  state = judge(evidence, settings.thresholds)
  is_stray = before is :blocked | :disputed and evidence.passes < settings.enough_passes
  if state is :open and is_stray { :disputed } else { state }
}

// `now` is the last period's verdict, and `before` is the latest of the others.
table show(before: State, now: State) -> PresentState {
  :unseen   | :unseen   => :unseen
  :open     | :unseen   => :unchecked
  :blocked  | :unseen   => :blocked
  :disputed | :unseen   => :disputed
  :open     | :blocked  => :fallen
  :blocked  | :open     => :cleared
  _         | :open     => :open
  _         | :blocked  => :blocked
  _         | :disputed => :disputed
}

pub fn state(periods: Periods, whole: Tiles, cell: Cell, settings: Settings) -> PresentState {
  var before = State.unseen
  for period in 0..periods.last() {
    next = verdict(before, periods.tiles(whole, period).evidence(cell), settings)
    if next is not :unseen { before = next }
  }

  show(before, verdict(before, periods.tiles(whole, periods.last()).evidence(cell), settings))
}
