import rubblemap {
  Area, Cell, Evidence, FloorMap, Pose, PresentState, ScanId, State, Thresholds, TooLarge,
  no_return,
}
import ./helpers {
  add_scans, corridor, in_brackets, one_reading, quarter_turns, shown, shown_now, slab, start,
}

const lenient = Thresholds { open_up_to: 5, blocked_from: 60 }

// Thirty scans saw a clear corridor, and then one saw a slab. Returns that scan's id too.
fn collapse(is_in_order: Bool) -> (FloorMap, ScanId) {
  var map = FloorMap.new(0.5)
  if is_in_order { add_scans(edit map, 30, one_reading(3.0, 10)) } else { map.mark_break(20) }
  id = map.add(start, one_reading(1.0, 20))
  if not is_in_order { add_scans(edit map, 30, one_reading(3.0, 10)) }
  expect_outvoted(map)
  if is_in_order { map.mark_break(20) }
  (map, id)
}

fn expect_outvoted(map: FloorMap) {
  expect shown(map) == "[..?...#]"
  expect in_brackets(map.picture(corridor, lenient).to_text()) == "[......#]"
}

test "with no breaks, the present picture shows what the other does" {
  var map = FloorMap.new(0.5)
  _ = map.add(start, quarter_turns([3.0]))
  add_scans(edit map, 1, one_reading(1.0, 5))
  expect shown_now(map) == "[..#...#]" and shown(map) == "[..#...#]"
}

test "after a break, old scans don't outvote a slab, whichever came first" {
  (map, _) = collapse(each(true, false))
  expect_outvoted(map)
  expect shown_now(map) == "[..X,,,#]"
  expect in_brackets(map.present_picture(corridor, lenient).to_text()) == "[..X,,,#]"
  expect map.evidence_in_period(slab, 19) == Evidence { hits: 0, passes: 30 }
  expect map.evidence_in_period(slab, 20) == Evidence { hits: 1, passes: 0 }
}

test "the picture follows the breaks as they're marked and removed" {
  var map = collapse(each(true, false)).0
  expect map.mark_break(20) fails :already_marked(20)
  expect map.remove_break(7) fails :not_marked(7)
  expect shown_now(map) == "[..X,,,#]"
  map.mark_break(21)
  expect shown_now(map) == "[,,#,,,#]"
  map.remove_break(20)
  expect shown_now(map) == "[,,?,,,#]"
  map.remove_break(21)
  expect shown_now(map) == "[..?...#]" and map.breaks().is_empty()
}

test "the slab moves with its scan, and goes when that's withdrawn" {
  (collapsed, id) = collapse(each(true, false))
  var map = take collapsed
  map.correct(id, Pose { ..start, x: 0.75 })
  expect shown_now(map) == "[,..X,,#]"
  expect map.withdraw(id).fan.time == 20
  expect map.breaks() == [20] and shown_now(map) == "[,,,,,,#]"
}

test "a pose that slips at a break seems to move a wall, until it's corrected" {
  (x, slipped) = each((0.75, "[,.o#   ]"), (-0.25, "[.X#    ]"))
  var map = FloorMap.new(0.5)
  add_scans(edit map, 100, one_reading(1.0, 0))
  map.mark_break(10)
  ids = List.filled_by(3, _ => map.add(Pose { ..start, x }, one_reading(1.0, 20)))
  expect shown_now(map) == slipped
  for id in ids { map.correct(id, start) }
  expect shown_now(map) == "[..#    ]"
}

test "an old echo from dust doesn't make a new slab look like an old wall" {
  var map = FloorMap.new(0.5)
  add_scans(edit map, 1000, one_reading(3.0, 0))
  add_scans(edit map, 1, one_reading(1.0, 0))
  map.mark_break(10)
  expect shown_now(map) == "[,,?,,,#]"
  add_scans(edit map, 30, one_reading(1.0, 20))
  expect shown_now(map) == "[..X,,,#]" and shown(map) == "[..?...#]"
  expect map.present_state(slab) == :fallen
  map.mark_break(30)
  expect shown_now(map) == "[,,#,,,#]"
}

test "hits are taken for dust up to 5%, and only with enough passes" {
  var map = FloorMap.new(0.5)
  ids = List.filled_by(19, _ => map.add(start, one_reading(3.0, 0)))
  add_scans(edit map, 1, one_reading(1.0, 0))
  map.mark_break(10)
  add_scans(edit map, 1, one_reading(1.0, 20))
  expect shown_now(map) == "[..X,,,#]"
  expect in_brackets(map.present_picture(corridor, enough_passes: 19).to_text()) == "[..X,,,#]"
  expect in_brackets(map.present_picture(corridor, enough_passes: 20).to_text()) == "[..#,,,#]"
  strict = Thresholds { open_up_to: 0, blocked_from: 5 }
  expect in_brackets(map.present_picture(corridor, strict).to_text()) == "[..#,,,#]"
  _ = map.withdraw(ids[0])
  expect shown_now(map) == "[..#,,,#]"
}

test "dust is judged in the period that gave the verdict before" {
  var map = FloorMap.new(0.5)
  map.mark_break(10)
  map.mark_break(20)
  add_scans(edit map, 1, one_reading(1.0, 0))
  add_scans(edit map, 2, one_reading(3.0, 10))
  add_scans(edit map, 1, one_reading(1.0, 20))
  expect shown_now(map) == "[..#,,,#]"
  add_scans(edit map, 17, one_reading(3.0, 10))
  add_scans(edit map, 1, one_reading(1.0, 10))
  expect shown_now(map) == "[..X,,,#]"
  map.mark_break(15)
  expect shown_now(map) == "[..X,,,#]"
  map.remove_break(10)
  expect shown_now(map) == "[..#,,,#]"
}

test "it takes enough passes to clear a wall" {
  var map = FloorMap.new(0.5)
  add_scans(edit map, 1, one_reading(1.0, -5))
  map.mark_break(0)
  for expected in ["[..?...#]", "[..?...#]", "[..o...#]"] {
    _ = map.add(start, quarter_turns([3.0]))
    expect shown_now(map) == expected
    expect in_brackets(map.present_picture(corridor, enough_passes: 1).to_text()) == "[..o...#]"
  }

  expect shown(map) == "[..?...#]"
}

test "passes aren't added up across periods, and a copy has breaks of its own" {
  var map = FloorMap.new(0.5)
  add_scans(edit map, 1, one_reading(1.0, 0))
  add_scans(edit map, 2, one_reading(3.0, 10))
  add_scans(edit map, 2, one_reading(3.0, 20))
  map.mark_break(20)
  map.mark_break(10)
  expect map.breaks() == [10, 20] and shown_now(map) == "[..?...#]"

  var twin = copy map
  twin.remove_break(20)
  add_scans(edit map, 1, one_reading(3.0, 20))
  expect shown_now(twin) == "[..o...#]" and shown_now(map) == "[......#]"
}

test "a scan with no returns checks nothing" {
  var map = FloorMap.new(0.5)
  map.mark_break(10)
  map.mark_break(20)
  add_scans(edit map, 1, one_reading(3.0, 0))
  add_scans(edit map, 1, one_reading(no_return, 15))
  expect shown_now(map) == "[,,,,,,#]"
  add_scans(edit map, 1, one_reading(1.0, 25))
  expect shown_now(map) == "[..X,,,#]"
  map.mark_break(30)
  add_scans(edit map, 1, one_reading(no_return, 35))
  expect shown_now(map) == "[,,#,,,#]"
}

test "the present picture has the other's default area and limit" {
  var map = FloorMap.new(0.5)
  map.mark_break(10)
  expect map.present_picture().to_text() == " \n"
  expect map.present_picture().at(Cell { x: 0, y: 0 }) == :unseen

  add_scans(edit map, 1, one_reading(3.0, 10))
  expect in_brackets(map.present_picture().to_text()) == "[......#]"
  expect map.present_picture(max_cells: 7).area == corridor
  expect map.present_picture(max_cells: 6) fails TooLarge { area, max_cells: 6 }
    and area == corridor
  expect map.picture(max_cells: 6) fails TooLarge { area, max_cells: 6 } and area == corridor
}

test "a state has the same color in both pictures, and no two colors are close" {
  for state in State.all {
    expect PresentState.from_name(state.name)?.color == state.color
  }

  for i, a in PresentState.all {
    for b in PresentState.all[..i] {
      gaps = [0, 8, 16].map(shift => Int((a.color >> shift) & 255) - Int((b.color >> shift) & 255))
      expect gaps.sum(gap => gap * gap) > 120 * 120
    }
  }
}
