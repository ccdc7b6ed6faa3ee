// Decides what a cell's evidence means.
import ./tiles { Evidence }

// Each state has a symbol for text, and a color for images as 0xRRGGBB.
pub table State | symbol: Char | color: u32 {
  unseen        | ' '          | 0x9aa3ad
  open          | '.'          | 0xffffff
  blocked       | '#'          | 0x14181f
  disputed      | '?'          | 0xf26b1d
}

pub type Percent = Int where 0 <= it <= 100

// Both are shares of the scans that saw a cell. It's open if at most `open_up_to` percent of them
// hit it, blocked if at least `blocked_from` percent did, and disputed in between.
pub data Thresholds { open_up_to: Percent = 0, blocked_from: Percent = 50 }
  where open_up_to < blocked_from

pub data BadThresholds {}

BadThresholds is Shown {
  fn text(self) -> Text {
    "both thresholds have to be from 0 to 100, and the first has to be less than the second"
  }
}

// Use this for numbers that come from input. It fails where `Thresholds { … }` would panic.
pub fn Thresholds.new(open_up_to: Int, blocked_from: Int) -> Thresholds fails BadThresholds {
  claim never panics
  claim succeeds == (0 <= open_up_to < blocked_from <= 100)
  claim if succeeds {
    result.open_up_to == open_up_to and result.blocked_from == blocked_from
  }

  if not (0 <= open_up_to < blocked_from <= 100) { fail BadThresholds {} }
  Thresholds { open_up_to, blocked_from }
}

pub fn judge(evidence: Evidence, thresholds: Thresholds) -> State {
  spec scans = evidence.hits + evidence.passes

  claim (result is :unseen) == (scans == 0)
  claim (result is :open) == (scans > 0 and 100 * evidence.hits <= thresholds.open_up_to * scans)
  claim (result is :blocked)
    == (scans > 0 and 100 * evidence.hits >= thresholds.blocked_from * scans)

  // Nobody is sent where no beam has been, or by default where a trusted reading found a wall.
  claim if result is :open { evidence.passes > 0 }
  claim if result is :open and thresholds == Thresholds {} { evidence.hits == 0 }

  // No route is ruled out unless a scan found a wall, and it takes both sides to make a dispute.
  claim if result is :blocked { evidence.hits > 0 }
  claim if result is :disputed { evidence.hits > 0 and evidence.passes > 0 }

  Evidence { hits, passes } = evidence
  if hits == 0 and passes == 0 { return :unseen }
  if hits * (100 - thresholds.open_up_to) <= passes * thresholds.open_up_to { return :open }
  if hits * (100 - thresholds.blocked_from) >= passes * thresholds.blocked_from { return :blocked }
  :disputed
}
