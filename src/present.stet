// Decides what a cell is like now, from its evidence in each period.
import ./grid { Cell }
import ./states { State, Thresholds, judge }
import ./tally { Tally }
import ./tiles { Evidence }

part proofs/present

pub table PresentState | symbol: Char          | color: u32 {
  unseen               | State.unseen.symbol   | State.unseen.color
  open                 | State.open.symbol     | State.open.color
  blocked              | State.blocked.symbol  | State.blocked.color
  disputed             | State.disputed.symbol | State.disputed.color
  unchecked            | ','                   | 0x3d8bff
  fallen               | 'X'                   | 0xe0009d
  cleared              | 'o'                   | 0x00b33c
}

// How a period's counts become a verdict. After a verdict of blocked or disputed, it takes
// `enough_passes` in one period to open a cell.
pub data Settings { thresholds: Thresholds, enough_passes: Size }

// A verdict for each period that saw a cell, oldest first.
pub spec fn verdicts(history: [Evidence], settings: Settings) -> [State] {
  claim every verdict in result { verdict is not :unseen }

  evidence = history.last() else return []
  so_far = verdicts(history[..history.size - 1], settings)
  if evidence.hits + evidence.passes == 0 { return so_far }

  own = judge(evidence, settings.thresholds)
  was_wall = so_far.last() is some(:blocked | :disputed)
  is_doubted = own is :open and was_wall and evidence.passes < settings.enough_passes
  so_far + [if is_doubted { State.disputed } else { own }]
}

// The counts that gave the latest verdict.
pub spec fn last_seen(history: [Evidence]) -> Evidence? {
  evidence = try history.last()
  if evidence.hits + evidence.passes > 0 {
    evidence
  } else {
    last_seen(history[..history.size - 1])
  }
}

// The table of present states in README.md, in which the first row that fits wins. It has its own
// 5%, so that a slip in `max_dust_percent` would break a proof.
pub spec fn shown_as(history: [Evidence], settings: Settings) -> PresentState {
  opaque

  all = verdicts(history, settings)
  latest = all.last() else return :unseen
  verdict_before = all.get(all.size - 2)
  is_from_last_period = history.last() is some(evidence) and evidence.hits + evidence.passes > 0
  was_dusty = verdict_before == :disputed
    and last_seen(history[..history.size - 1]) is some(counts_before)
    and 100 * counts_before.hits <= 5 * (counts_before.hits + counts_before.passes)
    and counts_before.passes >= settings.enough_passes

  if latest is :open and not is_from_last_period { return :unchecked }
  if is_from_last_period and latest is :blocked and (verdict_before == :open or was_dusty) {
    return :fallen
  }

  if is_from_last_period and latest is :open and verdict_before == :blocked { return :cleared }
  if latest is :open { :open } else if latest is :blocked { :blocked } else { :disputed }
}

// Here and below, :unseen stands for no verdict.
fn verdict(verdict_before: State, evidence: Evidence, settings: Settings) -> State {
  state = judge(evidence, settings.thresholds)
  is_stray = verdict_before is :blocked | :disputed and evidence.passes < settings.enough_passes
  if state is :open and is_stray { :disputed } else { state }
}

// Hits may be echoes from dust if they're at most this share of the scans that saw a cell.
const max_dust_percent = 5

fn is_dust(evidence: Evidence, settings: Settings) -> Bool {
  Evidence { hits, passes } = evidence
  100 * hits <= max_dust_percent * (hits + passes) and passes >= settings.enough_passes
}

// `now` is the last period's verdict, and `verdict_before` is the latest of the others. `was_dust`
// is about the period that gave `verdict_before`.
table show(verdict_before: State, was_dust: Bool, now: State) -> PresentState {
  :unseen   | _    | :unseen   => :unseen
  :open     | _    | :unseen   => :unchecked
  :blocked  | _    | :unseen   => :blocked
  :disputed | _    | :unseen   => :disputed
  :open     | _    | :blocked  => :fallen
  :disputed | true | :blocked  => :fallen
  :blocked  | _    | :open     => :cleared
  _         | _    | :open     => :open
  _         | _    | :blocked  => :blocked
  _         | _    | :disputed => :disputed
}

pub fn state(tally: Tally, cell: Cell, settings: Settings) -> PresentState {
  spec history = tally.history(cell)

  claim terminates
  claim never panics
  claim result == shown_as(history, settings)

  var verdict_before = State.unseen, counts_before = Evidence { hits: 0, passes: 0 }
  for period in 0..tally.last_period() {
    invariant verdict_before == (verdicts(history[..period], settings).last() else State.unseen)
    invariant verdict_before is :unseen or counts_before == last_seen(history[..period])

    prove history[..period + 1][..period] == history[..period]
    evidence = tally.tiles(period).evidence(cell)
    next = verdict(verdict_before, evidence, settings)
    if next is :unseen { continue }
    verdict_before = next
    counts_before = evidence
  }

  now = verdict(verdict_before, tally.tiles(tally.last_period()).evidence(cell), settings)
  show(verdict_before, is_dust(counts_before, settings), now)
}

// The state of a cell that doesn't have both hits and passes, which needs no period but the last.
pub table plain_state(is_hit: Bool, is_passed: Bool, is_passed_now: Bool) -> PresentState {
  true  | _     | _     => :blocked
  false | false | _     => :unseen
  false | true  | false => :unchecked
  false | true  | true  => :open
}
