// Poses, fans and ways to look at a map, for all the tests.
import math { pi }
import rubblemap { Area, Cell, Fan, FloorMap, Pose }

// The middle of a cell, on a map whose cells are 1 wide, facing along the x axis.
pub fn in_cell(x: Int, y: Int) -> Pose { Pose { x: F64(x) + 0.5, y: F64(y) + 0.5, heading: 0.0 } }

// Beams that all point straight ahead.
pub fn ahead(take ranges: List<F32>) -> Fan {
  Fan { first_angle: 0.0, angle_step: 0.0, max_range: 200.0, ranges }
}

pub fn all_around(take ranges: List<F32>) -> Fan {
  Fan { first_angle: 0.0, angle_step: 2.0 * pi / F64(ranges.size), max_range: 200.0, ranges }
}

// The middle of cell (0, 0), on a map whose cells are 0.5 wide.
pub const start = Pose { x: 0.25, y: 0.25, heading: 0.0 }

pub fn quarter_turns(take ranges: List<F32>) -> Fan {
  Fan { first_angle: 0.0, angle_step: pi / 2.0, max_range: 12.0, ranges }
}

pub fn one_reading(range: F32, time: Int) -> Fan { Fan { ..quarter_turns([range]), time } }

pub fn add_scans(edit map: FloorMap, count: Size, fan: Fan, pose: Pose = start) {
  for _ in 0..count { _ = map.add(pose, fan) }
}

// From `start`, a reading of 3.0 runs the length of the corridor, and one of 1.0 hits the slab.
pub const corridor = Area { low: Cell { x: 0, y: 0 }, high: Cell { x: 6, y: 0 } }
pub const slab = Cell { x: 2, y: 0 }

// The corridor in the ordinary picture. It's between brackets, so that its spaces show.
pub fn shown(map: FloorMap) -> Text { in_brackets(map.picture(corridor).to_text()) }

// The same for the present picture.
pub fn shown_now(map: FloorMap) -> Text { in_brackets(map.present_picture(corridor).to_text()) }

// Puts each line of a picture's text between brackets.
pub fn in_brackets(text: Str) -> Text {
  expect text.ends_with("\n")
  text.lines().map(line => "[{line}]").join("")
}

// Makes a call, and returns its failure's message, or none if it succeeded.
pub fn message_of<T, E: Shown>(call: fn() -> T fails E) -> Text? {
  _ = call() catch e { return "{e}" }
  none
}

// The hits and passes of the first few cells along the x axis.
pub fn first_cells(map: FloorMap, count: Size) -> List<(Int, Int)> {
  List.filled_by(count, x => {
    evidence = map.evidence(Cell { x: i32(x), y: 0 })
    (evidence.hits, evidence.passes)
  })
}

// The x, y, hits and passes of each cell that's been seen.
pub fn seen(map: FloorMap) -> List<(Int, Int, Int, Int)> {
  area = map.bounds() else return []
  var cells = List<(Int, Int, Int, Int)>()
  for y in Int(area.low.y)..=area.high.y {
    for x in Int(area.low.x)..=area.high.x {
      evidence = map.evidence(Cell { x: i32(x), y: i32(y) })
      if evidence.hits + evidence.passes > 0 { cells.push((x, y, evidence.hits, evidence.passes)) }
    }
  }

  cells
}
