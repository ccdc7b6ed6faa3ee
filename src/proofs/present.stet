// How a cell's totals limit its verdicts.
part of present

// What a cell's totals and its last period say about how it's shown, whatever the rest were.
pub proof fn follows_totals(history: [Evidence], settings: Settings) {
  require history.size > 0

  spec shown = shown_as(history, settings)
  spec (hits, passes) = (history.sum(each => each.hits), history.sum(each => each.passes))
  spec now = history[history.size - 1]

  claim (shown is :unseen) == (hits == 0 and passes == 0)
  claim if hits == 0 and passes > 0 {
    shown == if now.passes > 0 { :open } else { :unchecked }
  }

  claim if hits > 0 and passes == 0 { shown is :blocked }
  claim if shown is :open | :cleared {
    now.passes > 0 and (settings.thresholds.open_up_to > 0 or now.hits == 0)
  }

  claim if shown is :fallen { now.hits > 0 and passes > now.passes }
  claim if shown is :cleared { now.passes >= settings.enough_passes and hits > now.hits }
  claim if shown is :open | :cleared | :unchecked and settings.thresholds.open_up_to == 0 {
    hits == 0 or passes >= settings.enough_passes
  }

  latest_follows_totals(history[..history.size - 1], settings)
}

proof fn latest_follows_totals(history: [Evidence], settings: Settings) {
  spec latest = verdicts(history, settings).last()
  spec (hits, passes) = (history.sum(each => each.hits), history.sum(each => each.passes))

  claim hits >= 0 and passes >= 0
  claim (latest is none) == (hits == 0 and passes == 0)
  claim if latest is some(:open | :disputed) { passes > 0 }
  claim if latest is some(:blocked | :disputed) { hits > 0 }
  claim if latest == :open and settings.thresholds.open_up_to == 0 {
    hits == 0 or passes >= settings.enough_passes
  }

  if history.size > 0 { latest_follows_totals(history[..history.size - 1], settings) }
}

// Whether a cell has fallen, given the latest earlier period that saw it.
pub proof fn fallen_follows_last_seen(history: [Evidence], period: Size, settings: Settings) {
  spec last = history.size - 1

  require period < last and history[period].hits + history[period].passes > 0
  require every later in period + 1..last { history[later].hits + history[later].passes == 0 }

  spec (counts_before, thresholds) = (history[period], settings.thresholds)
  spec is_clear = counts_before.passes >= 19 * counts_before.hits
  spec is_fallen = shown_as(history, settings) is :fallen

  claim if is_clear
      and counts_before.passes >= settings.enough_passes
      and thresholds.blocked_from > 5 {
    is_fallen == (judge(history[last], thresholds) is :blocked)
  }

  claim if not is_clear and is_fallen { judge(counts_before, thresholds) is :open }

  unseen_periods_are_skipped(history[..last], period, settings)
}

proof fn unseen_periods_are_skipped(history: [Evidence], period: Size, settings: Settings) {
  require period < history.size and history[period].hits + history[period].passes > 0
  require every later in period + 1..history.size {
    history[later].hits + history[later].passes == 0
  }

  spec own = judge(history[period], settings.thresholds)
  spec latest = verdicts(history, settings).last()

  claim last_seen(history) == history[period]
  claim latest == own
    or (latest == :disputed and own is :open and history[period].passes < settings.enough_passes)

  if period < history.size - 1 {
    unseen_periods_are_skipped(history[..history.size - 1], period, settings)
  }
}
