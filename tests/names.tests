import rubblemap { FloorMap, Pose, ScanId, UnknownScan }
import ./helpers { quarter_turns, start }

test "a map's name can be read back, and is empty by default" (name: Text) {
  expect FloorMap.new(0.5, name).name() == name
  expect FloorMap.new(0.5).name() == ""
}

fn expect_kept_apart(take ground: FloorMap, take cellar: FloorMap) {
  id = ground.add(start, quarter_turns([3.0]))
  own_id = cellar.add(start, quarter_turns([1.0]))
  _ = cellar.add(start, quarter_turns([2.0]))
  expect cellar.picture().to_text() == "..#.#\n"

  expect cellar.withdraw(id) fails UnknownScan { id: named } and named == id
  expect cellar.correct(id, Pose { ..start, x: 1.25 }) fails UnknownScan { .. }
  expect cellar.correct(id, Pose { ..start, x: F64.nan() }) fails UnknownScan { .. }
  expect cellar.scan(id) is none and ground.scan(own_id) is none
  expect cellar.picture().to_text() == "..#.#\n" and cellar.scan_count() == 2
  expect id != own_id and Set<ScanId>.of([id, own_id]).size == 2
}

test "another floor's id names no scan" {
  cellar = each(FloorMap.new(0.5, "cellar"), FloorMap.new(0.5, "Ground"), FloorMap.new(0.5))
  expect_kept_apart(FloorMap.new(0.5, "ground"), cellar)
}

test "names are compared exactly, however long they are" {
  long = "floor ".repeat(1000)
  (a, b): (Text, Text) =
    each(("1", "1 "), ("", "\u{0}"), ("caf\u{e9}", "cafe\u{301}"), ("{long}1", "{long}2"))
  expect_kept_apart(FloorMap.new(0.5, a), FloorMap.new(0.5, b))
}

test "a copy keeps the name, and withdraws the original's ids from itself alone" {
  var ground = FloorMap.new(0.5, "ground")
  id = ground.add(start, quarter_turns([3.0]))
  var twin = copy ground
  expect twin.name() == "ground"
  _ = twin.withdraw(id)
  expect twin.scan_count() == 0 and twin.bounds() is none
  expect ground.picture().to_text() == "......#\n"
}

test "maps of the same name can't be told apart" {
  name = each("", "ground")
  var a = FloorMap.new(0.5, name), b = FloorMap.new(0.5, name)
  id = a.add(start, quarter_turns([3.0]))
  expect b.add(start, quarter_turns([1.0])) == id
  expect b.withdraw(id).fan == quarter_turns([1.0])
}
