import rubblemap { BadBreak, Evidence, FloorMap, Pose }
import ./helpers { one_reading, slab, start }

test "breaks are listed in rising order, and each can be there only once" {
  var map = FloorMap.new(0.5)
  expect map.breaks().is_empty()
  for time in [20, -5, 10] { map.mark_break(time) }
  expect map.mark_break(10) fails :already_marked(10)
  expect map.remove_break(7) fails :not_marked(7)
  expect map.breaks() == [-5, 10, 20]
  map.remove_break(10)
  expect map.breaks() == [-5, 20]
}

test "a refusal says which break it's about" {
  expect "{BadBreak.already_marked(20)}" == "there's already a break at 20"
  expect "{BadBreak.not_marked(-7)}" == "there's no break at -7"
}

test "a scan at exactly a break's time is after it" {
  time = each(Int.min_value() + 1, 0, 20, Int.max_value())
  var map = FloorMap.new(0.5)
  _ = map.add(start, one_reading(3.0, time - 1))
  _ = map.add(start, one_reading(1.0, time))
  expect map.evidence_in_period(slab, time) == Evidence { hits: 1, passes: 1 }

  map.mark_break(time)
  expect map.evidence_in_period(slab, time - 1) == Evidence { hits: 0, passes: 1 }
  expect map.evidence_in_period(slab, time) == Evidence { hits: 1, passes: 0 }
  expect map.evidence(slab) == Evidence { hits: 1, passes: 1 }
}

test "a refused scan or correction changes no period" {
  var map = FloorMap.new(0.5)
  map.mark_break(10)
  id = map.add(start, one_reading(1.0, 10))
  lost = Pose { ..start, x: F64.nan() }
  expect map.add(lost, one_reading(1.0, 10)) fails :pose_off_grid
  expect map.correct(id, lost) fails :pose_off_grid
  expect map.evidence_in_period(slab, 10) == Evidence { hits: 1, passes: 0 }
}
