fn by_default(hits: Size, passes: Size) -> State { judge(Evidence { hits, passes }, Thresholds {}) }

test by_default {
  0, 0             => :unseen
  0, 1             => :open
  1, 0             => :blocked
  1, 1             => :blocked
  49, 51           => :disputed
  1, 2             => :disputed
  1, 1_000_000     => :disputed
  1 << 56, 1 << 56 => :blocked
}

fn leniently(hits: Size, passes: Size) -> State {
  judge(Evidence { hits, passes }, Thresholds { open_up_to: 10, blocked_from: 100 })
}

test leniently {
  1, 9  => :open
  1, 8  => :disputed
  99, 1 => :disputed
  1, 0  => :blocked
}
