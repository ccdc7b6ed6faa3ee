# rubblemap

A Stet package that turns a rescue robot's range readings into a floor map of open, blocked, disputed and unseen cells. If a scan turns out to be misplaced, you can move it or take it back, and it leaves no trace.

Add it to a project with `stet add PATH/TO/THIS/FOLDER rescue/rubblemap`. It does no input or output, so it needs no grants.

```stet
import math { pi }
import rescue/rubblemap { Fan, FloorMap, Pose, no_return }

fn main() {
  var map = FloorMap.new(0.5)  // Cells are half a meter wide.

  // Four beams, a quarter turn apart. The last one never came back.
  fan = Fan {
    first_angle: 0.0,
    angle_step: pi / 2.0,
    max_range: 12.0,
    ranges: [3.0, 1.0, 1.5, no_return],
  }

  scan = map.add(Pose { x: 0.25, y: 0.25, heading: pi }, fan)

  // The robot was really facing the other way.
  map.correct(scan, Pose { x: 0.25, y: 0.25, heading: 0.0 })

  Console.print(map.picture().to_text())
}
```
```text
   #
   .
#........#
```

Distances are in meters (or any one unit), with x to the right and y upward. Angles are in radians, counterclockwise. A pose is that of the range finder itself.

| Call | What it does |
|-|-|
| `FloorMap.new(cell_size)` | Makes an empty map. It grows in every direction as scans arrive. |
| `add(pose, fan)` | Draws a scan, and returns its id. |
| `correct(id, pose)` | Removes a scan, and draws it again from another pose. |
| `withdraw(id)` | Removes a scan, and returns it. |
| `picture()` | Shows all that's been seen, or `picture(area)` just a part. A picture has `at(cell)`, `states`, `to_text()` and `to_png()`. |
| `cell_at(x, y)` | Finds the cell at a position. |
| `evidence(cell)`, `state(cell)` | Returns a cell's counts of hits and passes, or what they mean. |
| `scan(id)`, `scan_count()`, `tile_count()`, `bounds()` | Say what the map holds. |

A reading counts only if it's more than 0 and less than the fan's `max_range`. Anything else, such as `no_return` or NaN, draws no wall and clears no space. Each scan adds at most one hit or one pass to a cell, and a hit wins.

| State | Of the scans that saw the cell | Text | PNG |
|-|-|-|-|
| open | none hit it | `.` | white |
| disputed | some hit it, but less than half | `?` | orange |
| blocked | half or more hit it | `#` | black |
| unseen | there are none | a space | gray |

To forgive the odd echo from dust, write `map.picture(thresholds: Thresholds { open_up_to: 5, blocked_from: 60 })`, in percent. NOTES.md has the finer points.

## The demo

    stet build demo/main.stet -o tmp/demo && (cd tmp && ./demo)

A simulated robot crawls through a damaged building, and for a while has the wrong heading. tmp/before.png shows the ghost walls that this draws, and tmp/after.png the map once those poses are corrected.

## Speed

    stet build demo/benchmark.stet -o tmp/benchmark && tmp/benchmark

This draws an hour's search: 144,000 scans of 1,081 beams, in cells of 5 cm. On one core of a recent x86-64 server, adding or withdrawing a scan takes about 70 µs, correcting one 130 µs, and a picture of the 16 by 10 meter building 90 µs. It peaks at 650 MB, nearly all of it the readings that are kept so that scans can be withdrawn, at 4 bytes a beam.

A beam is drawn as runs of bits, a row at a time (src/footprint.stet). Each tile of 64 by 64 cells stores its counters as bit planes, so a scan updates whole rows at once, and a count never overflows (src/counters.stet).

## What's proved

- An `add`, `correct` or `withdraw` that's refused leaves the map exactly as it was. `withdraw` is refused only if the scan isn't in the map.
- Each of those changes the stored pose and readings of its own scan and no other, and a map never gives out an id twice.
- A reading is a return exactly when it's between 0 and `max_range`, and a scan is drawn with as many beams as it has returns.
- The rule that turns counts into a state follows its thresholds. It never calls a cell open without a pass, or blocked without a hit, and by default it never calls one open that has a hit.

## What's only tested

- Which cells a beam marks, that a scan counts once with hits winning, that a beam with no return leaves no mark, and that withdrawing or correcting gives exactly the right counts. These are compared with a slow model that counts the remaining scans from scratch.
- That good scans are accepted, that a picture shows each cell's state in the right place, and that its PNG file is valid.
- That drawing always finishes and never panics. Indexes and sums that aren't proved safe are checked at run time, as is that no count goes below zero.
