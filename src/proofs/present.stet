// How a cell's totals limit its verdicts.
part of present

// What a cell's totals and its last period say about how it's shown, whatever the rest were.
pub proof fn follows_totals(history: [Evidence], settings: Settings) {
  require history.size > 0

  spec shown = shown_as(history, settings)
  spec (hits, passes) = (history.sum(each => each.hits), history.sum(each => each.passes))
  spec now = history[history.size - 1]

  claim (shown is :unseen) == (hits == 0 and passes == 0)
  claim if hits == 0 and passes > 0 {
    shown == if now.passes > 0 { :open } else { :unchecked }
  }

  claim if hits > 0 and passes == 0 { shown is :blocked }
  claim if shown is :open | :cleared {
    now.passes > 0 and (settings.thresholds.open_up_to > 0 or now.hits == 0)
  }

  claim if shown is :fallen { now.hits > 0 and passes > now.passes }
  claim if shown is :cleared { now.passes >= settings.enough_passes and hits > now.hits }
  claim if shown is :open | :cleared | :unchecked and settings.thresholds.open_up_to == 0 {
    hits == 0 or passes >= settings.enough_passes
  }

  latest_follows_totals(history[..history.size - 1], settings)
}

proof fn latest_follows_totals(history: [Evidence], settings: Settings) {
  spec latest = verdicts(history, settings).last()
  spec (hits, passes) = (history.sum(each => each.hits), history.sum(each => each.passes))

  claim hits >= 0 and passes >= 0
  claim (latest is none) == (hits == 0 and passes == 0)
  claim if latest is some(:open | :disputed) { passes > 0 }
  claim if latest is some(:blocked | :disputed) { hits > 0 }
  claim if latest == :open and settings.thresholds.open_up_to == 0 {
    hits == 0 or passes >= settings.enough_passes
  }

  if history.size > 0 { latest_follows_totals(history[..history.size - 1], settings) }
}
