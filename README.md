# rubblemap

rubblemap is a Stet package that turns a rescue robot's range readings into a floor map, so that a search team can see which parts of a damaged building are open, blocked, disputed or unseen. If a scan turns out to be misplaced, you can move it or take it back, and it leaves no trace. After an aftershock, the map can show what fell, what was cleared and what nobody has checked again.

This page first shows [how to draw a map](#drawing-a-map) and [how to see what changed](#seeing-what-an-aftershock-changed). It then says [what's proved and what's only tested](#whats-proved-and-whats-only-tested), and ends with [the finer points](#finer-points) and [measurements](#time-and-memory).

## Drawing a map

Add the package to your project with `stet add PATH/TO/THIS/FOLDER rescue/rubblemap`. It does no input or output, so it needs no grants.

A *scan* is a `Pose`, which says where the range finder was, and a `Fan`, which has the distances that its beams measured. You add each scan to a `FloorMap`, correct any pose that turns out to be wrong, and ask for a picture. This program does all three.

```stet
import math { pi }
import rescue/rubblemap { Fan, FloorMap, Pose, no_return }

fn main() {
  var map = FloorMap.new(0.5, name: "ground")  // Cells are half a meter wide.

  // Four beams, a quarter turn apart. The last one never came back.
  fan = Fan {
    first_angle: 0.0,
    angle_step: pi / 2.0,
    max_range: 12.0,
    ranges: [3.0, 1.0, 1.5, no_return],
  }

  scan = map.add(Pose { x: 0.25, y: 0.25, heading: pi }, fan)

  // The robot was really facing the other way.
  map.correct(scan, Pose { x: 0.25, y: 0.25, heading: 0.0 })

  Console.print(map.picture().to_text())
}
```

It prints this map. The robot is where the row of dots meets the column.

```text
   #
   .
#........#
```

Distances are in meters (or any one unit), with x to the right and y upward. Angles are in radians, counterclockwise. A pose is that of the range finder itself, and not of the robot that carries it.

A reading counts as a *return* only if it's more than 0, at least the fan's `min_range`, and less than its `max_range`. Anything else, such as `no_return` or NaN, draws no wall and clears no space. `min_range` is 0 unless you give one. **Do give it if your range finder reports an error as a tiny distance,** which would draw a wall under the robot.

By default, a return gives a *hit* to the cell that it ends in, and a *pass* to each cell on its way. Each scan adds at most one hit or one pass to a cell, and a hit wins. A picture shows each cell in one of four states.

| State | Of the scans that saw the cell | Text | PNG |
|-|-|-|-|
| open | none hit it | `.` | white |
| disputed | some hit it, but less than half | `?` | orange |
| blocked | half or more hit it | `#` | black |
| unseen | there are none | a space | gray |

To forgive the odd echo from dust, give other thresholds, in percent. With `map.picture(thresholds: Thresholds { open_up_to: 5, blocked_from: 60 })`, a cell is open if at most 5% of those scans hit it, and blocked if at least 60% did.

These are the map's calls.

| Call | What it does |
|-|-|
| `FloorMap.new(cell_size)` | It makes an empty map, which grows in every direction as scans arrive. The cell size has to be finite, and more than 0. You can also give a `name`, which `name()` returns, and a `max_beam_cells`. |
| `add(pose, fan)` | It draws a scan, and returns its id. It fails with `BadScan` if the scan can't be drawn, and NOTES.md lists the reasons. |
| `correct(id, pose)` | It removes a scan, and draws it again from another pose, under the same id. |
| `withdraw(id)` | It removes a scan, and returns it. This and `correct` fail with `UnknownScan` if the scan isn't in the map. |
| `picture()` | It shows all that's been seen, and `picture(area)` shows just a part. A picture has `at(cell)`, `states`, `to_text()` and `to_png()`. It takes a byte for each cell, and one of more than 2^30 cells fails with `TooLarge` unless you raise `max_cells`. |
| `cell_at(x, y)` | It finds the cell at a position. |
| `evidence(cell)`, `state(cell)` | They return a cell's counts of hits and passes, and what those mean. |
| `mark_break(time)`, `remove_break(time)`, `breaks()` | They mark, remove and list the times at which the building may have changed. |
| `present_picture()`, `present_state(cell)` | They show the floor as it is now. |
| `evidence_in_period(cell, time)` | It returns a cell's counts between the breaks on each side of a time. |
| `scan(id)`, `scan_count()`, `tile_count()`, `bounds()` | They say what the map holds. |

To see a larger example, run the demo from this folder.

    stet build demo/main.stet -o tmp/demo && (cd tmp && ./demo)

A simulated robot crawls through a damaged building, and for a while has the wrong heading. tmp/before.png shows the ghost walls that this draws, and tmp/after.png the map once those poses are corrected. Then an aftershock drops a slab across the corridor and takes away a heap of rubble, and the robot goes back in. In tmp/outvoted.png both are only disputed. tmp/present.png shows them as fallen and cleared, and all that's behind the slab as unchecked.

## Seeing what an aftershock changed

`picture`, `state` and `evidence` count every scan alike, so after a collapse the old scans outvote the new ones. To see what changed, give each fan a `time`, mark a *break* at each aftershock, and ask for the *present view*.

```stet
import rescue/rubblemap { Fan, FloorMap, Pose }

fn main() {
  var map = FloorMap.new(0.5)
  pose = Pose { x: 0.25, y: 0.25, heading: 0.0 }
  fan = Fan { first_angle: 0.0, angle_step: 0.0, max_range: 12.0, ranges: [3.0], time: 10 }
  for _ in 0..30 { _ = map.add(pose, fan) }

  // A slab falls, and one scan sees it.
  map.mark_break(20)
  _ = map.add(pose, Fan { ..fan, ranges: [1.0], time: 20 })

  Console.print(map.picture().to_text())  // ..?...#
  Console.print(map.present_picture().to_text())  // ..X,,,#
}
```

The present view shows the slab as fallen (`X`), and the floor behind it as unchecked (`,`). A wall that had gone would show as cleared (`o`). [Its exact rules](#the-rules-of-the-present-view) are below. It can mislead you in three ways.

- **A collapse with no break marked is still outvoted, even in the present view.** The map never marks a break by itself, so the slab may show as disputed, or with lenient thresholds as open. You can mark the break late, once you know of it, but only if the scans have times.
- **The poses on both sides of a break have to agree.** Readings can't tell a wall that moved from a pose that slipped, and an aftershock can cause either. If the poses on one side are off by even one cell, standing walls can show as cleared, and open floor as fallen. A slip looks like long, thin lines of cleared and fallen cells that follow the walls, often side by side, as if all the walls had shifted together. Don't take those cleared cells for a way through. Correcting the poses with `correct` mends it.
- **Times are taken as given.** A forgotten time is 0, so its scan counts as older than any break after 0. That can make a new slab show as cleared, since the scans that hit it then seem to come before those that saw through it. A time from another clock, on a scan or on a break, can hide what changed. Nothing fails in either case, so give every scan and break a time from the same clock.

## What's proved and what's only tested

In short, it's proved that a map's counts are exactly those of the scans that it holds now, and that every cell of both pictures follows from those scans and the breaks by the rules on this page. Where a beam ends, and the text and PNG files that are made from a picture, are only tested.

### What's proved

These hold for every map, after any series of calls. A return is *trusted* if it's within its fan's [`trusted_range`](#trusting-only-the-near-walls), as all are by default. A scan *hits* a cell if a trusted return ends there.

- **The counts.** A cell's hits are the number of scans now in the map that hit it. Its passes are the number that have a return whose beam runs through it, and no return (trusted or not) that ends in it. So one scan changes a cell at most once, and a hit wins.
- **Lost beams.** A reading is a return exactly when it's more than 0, at least `min_range`, and less than `max_range`. Any other draws no wall and clears no space.
- **Which cells a beam marks.** A beam runs through just the cells that some length of it lies in, so a trusted one clears none beyond its wall. src/geometry.stet says what that means at edges and corners.
- **The trusted range.** A return from beyond it draws no wall, and its beam runs only to the point where it's cut short. With no trusted range given, every return is drawn in full. A valid one never changes whether a scan is accepted. `add` fails with `:bad_trusted_range` exactly when it isn't more than 0 and the scan has no other fault.
- **Withdrawing** a scan leaves exactly the counts that would exist without it, and **correcting** one gives the counts that the right pose would have given.
- **Refusals.** `add` accepts a scan exactly when its pose and returns are on the grid, its angles and three range settings are within the limits in NOTES.md, and no return is too long. `correct` is the same, but never refuses a return as too long. It and `withdraw` refuse an id that isn't in the map, and `withdraw` refuses nothing else. A refused call leaves the map exactly as it was.
- **Long beams.** A return is too long exactly when its reading, divided by the cell size in floats, is more than the map's `max_beam_cells`. If the scan has no other fault, the failure names the first such beam.
- **Names.** A map keeps the name and the `max_beam_cells` that it was made with. An id never reads, moves or withdraws a scan in a map of another name, and never equals an id that such a map gives out.
- **Stored scans.** `add`, `correct` and `withdraw` change only their own scan, and `correct` changes only its pose. A map never gives out an id twice, though a copy of it may give out the same ones.
- **States.** A cell's state follows from its counts and the thresholds, by default as in the first table of states. It's never open unless a scan in the map saw through it, and by default never if one hit it. It's never blocked or disputed unless one hit it, and it's unseen exactly when none did either.
- **Pictures.** A picture's `at` and `states` have the state of each cell of its area in the right place, and `at` has nothing outside it. `picture` fails only if the area is over `max_cells`. `bounds` is the smallest area that holds every seen cell.
- **Breaks.** They're listed in rising order. `mark_break` adds one, and refuses only one that's already there. `remove_break` removes one, and refuses only one that isn't. Neither changes the scans or their total counts, and no other call changes the breaks.
- **Periods.** A cell's counts in a period are those of the scans now in the map whose times are in it, and a scan at a break's time is after it. Its counts in all the periods add up to exactly its `evidence`.
- **The present view** follows the rules under "The rules of the present view", including their defaults. Two maps with the same cell size, scans and breaks show the same, whatever the order of their calls, and whatever was withdrawn or removed. The present picture has each cell's `present_state`, and it has the same area and fails in the same cases as `picture`.
- **What the present view never shows.** A cell is never open or cleared unless a scan in the last period saw through it, and by default never if one in that period hit it. With the default thresholds, a cell that any scan in the map hit needs `enough_passes` passes in all before it can be open, cleared or unchecked. A cell is never fallen or cleared unless scans on the two sides of the last break disagree, and it's unseen exactly when its `state` is.
- **New walls and old.** Take the latest period before the last break that saw a cell. If at most 5% of its scans that saw the cell hit it, it had `enough_passes`, and `blocked_from` is over 5, the cell is fallen exactly when the last period's verdict is blocked. If more than 5% hit it, the cell is never fallen, unless your thresholds call that share open.
- **Positions.** `cell_at` returns the cell that holds a position, once that's rounded to a 256th of a cell, on every side of the origin.
- **Settings from input.** `Thresholds.new` accepts exactly the numbers from 0 to 100 of which the first is less than the second, and keeps them as given. `Area.between` returns the smallest area that holds both cells. Neither can panic, and with the default `max_cells`, nor can making either picture from what they return, or its PNG file.
- **No crashes.** Every loop ends, and no index, sum or conversion can fail, apart from the checks that are listed under "What's checked at run time".

Each call has its claims in rubblemap.stet. proved.stet states SPEC.md's three rules again as laws about several calls, with more for the trusted range, beams that are too long, other floors' ids, the default settings and settings from input. The laws that have to see inside a map are in src/lemmas.stet. `stet prove --list-claims` lists them all.

### Where the proofs stop

- **A wall that's measured from beyond the trusted range isn't a hit, so no rule above keeps it from showing as open or cleared.** The scan that measured it doesn't clear its cell, but other scans can, however many measured it.
- Where a beam ends, and where it's cut short, are only tested. Those points are worked out in floats, and rounded to a 256th of a cell. The claims use the same formula as the code, so they don't show that it's the right one.
- The proofs end at a picture's `states`, and say nothing about what `to_text` and `to_png` write.
- They say nothing about time or memory. A very large `max_beam_cells` or `max_cells` can use up either, and so can a huge number of beams, scans or breaks.

### What's only tested

- A beam ends where it pointed, and is cut short at the trusted range, to within a 256th of a cell, so an ordinary scan is on the grid. This is tried with angles, positions and cells of every size, against a different formula.
- The geometry that the claims use is right. A slow model works out a beam's cells in another way, and counts the remaining scans from scratch.
- `to_text` and `to_png` show a picture's states, and the PNG file is valid, even one of over 1 MiB.
- A refused call gives the right failure and message, and a scan with several faults fails for the first in NOTES.md's order, whatever its trusted range. The proofs name the failure only for a beam that's too long, a bad trusted range or a break.
- After an hour's search with ten breaks, it takes under a tenth of a second to mark one 40 scans back, to remove it, or to get the present picture (test/breaks.stet).
- `min_range`, `time`, `name`, `max_beam_cells` and `max_cells` have the defaults that this page gives, and `scan_count` and `tile_count` return the right numbers.

### What's checked at run time

Each of these panics.

- `add` would overflow its count of ids after 2^63 scans. That's the one unproved guard that `stet add` reports.
- `to_png` needs a picture with fewer than 2^31 cells on each side, as PNG does. Only a raised `max_cells` allows a larger one.
- `Area { … }` can't have `low` beyond `high`, and `Thresholds { … }` needs percentages with `open_up_to` below `blocked_from`. A Size has to be from 0 to 2^56. "Settings that come from input" has ways that don't panic.

## Finer points

NOTES.md has a few more, such as how positions are rounded, what happens at a cell's edge, and how far the grid reaches.

### The rules of the present view

A time is any Int, in any unit, and is 0 unless you give one. Scans and breaks may arrive in any order. A scan keeps its time when you correct it, and one that you read or withdraw has it in `fan.time`. Breaks split time into periods, and a scan at exactly a break's time is after it. The last period follows the last break, even if it has no scans yet.

Each period that saw a cell gives it a verdict of open, blocked or disputed, from that period's counts and your thresholds. But one stray beam mustn't take a wall away. So if the verdict before was blocked or disputed, open becomes disputed unless the period has `enough_passes`, which is 3 by default. A cell is shown as the first of these that fits:

| Present state | When | Text | PNG |
|-|-|-|-|
| unseen | It has no verdict. | a space | gray |
| unchecked | Its latest verdict is open, but isn't from the last period. | `,` | blue |
| fallen | The last period's verdict is blocked, and the one before was open, or disputed only by dust. | `X` | magenta |
| cleared | The last period's verdict is open, and the one before was blocked. | `o` | green |
| open, blocked, disputed | That's its latest verdict. | `.` `#` `?` | white, black, orange |

A verdict counts as *disputed only by dust* if, in the period that gave it, at most 5% of the scans that saw the cell hit it, and there were `enough_passes`. The 5% is the same whatever your thresholds. Dust can't always be told from a wall, so **in thicker dust a new slab shows only as blocked,** like an old wall.

Fallen and cleared only last until the next break. `present_picture` takes an area, `thresholds` and `max_cells` as `picture` does, and then `enough_passes`. What it returns has `at(cell)`, `states`, `to_text()` and `to_png()` too.

### Trusting only the near walls

A small error in heading puts a far wall in the wrong place: one degree moves it 17 cm at 10 meters. If long corridors show bands of disputed cells, and you can't correct the poses, give each fan a `trusted_range`, in the same unit as its readings. By default there's no limit.

```stet
import math { pi }
import rescue/rubblemap { Fan, FloorMap, Pose }

fn main() {
  var map = FloorMap.new(0.5)
  fan = Fan { first_angle: 0.0, angle_step: pi, max_range: 12.0, trusted_range: 1.5, ranges: [3.0, 1.0] }
  _ = map.add(Pose { x: 0.25, y: 0.25, heading: 0.0 }, fan)

  Console.print(map.picture().to_text())  // #.....
}
```

A reading up to and including the trusted range is drawn as usual. One beyond it draws no wall, and clears space only as far as the trusted range. Those passes count like any others. Lowering `max_range` instead would throw the whole beam away, and leave the middle of a wide room unseen.

- **Choose about the distance at which your heading's error moves a wall by one cell.** That's the cell size divided by the error in radians, so about 3 meters for cells of 5 cm and one degree. In the demo's building, with headings off by about a degree, trusting 2 meters cuts the disputed cells from 6,600 to 560.
- **A wall is only drawn once the robot has come that near it.** Until then, floor that's being seen for the first time just ends in unseen cells, so don't take those for a way through. Leave the limit off if your headings are good.
- **Floor that was seen earlier stays open, even if a slab now lies on it beyond the trusted range.** With no break marked, that goes for both pictures. After a break, the present view shows that floor as unchecked, until the robot comes near enough.
- **A wall that's just out of range can show as open or cleared, even from noise alone.** A scan doesn't clear the cell that one of its untrusted readings ends in, but it gives that cell no hit either. So if 100 scans measure the wall, and one more reads a little long and passes through its cell, the cell is open. The promise that by default a wall is never open covers only trusted readings.
- A lost beam still clears nothing.
- The trusted range has to be more than 0, and may be infinity. Otherwise `add` fails with `:bad_trusted_range`, if the scan has no other fault. It doesn't excuse a reading that's too long or ends off the grid.
- A scan that you read, correct or withdraw keeps its `fan.trusted_range`, and its readings as you gave them.

### Settings that come from input

`Thresholds { … }` and `Area { … }` panic if they aren't valid, which ends your program and loses its map. So for anything that a person typed, use `Thresholds.new` and `Area.between`.

```stet
fn show(map: FloorMap, open_up_to: Int, blocked_from: Int, a: Cell, b: Cell) -> Text {
  thresholds = Thresholds.new(open_up_to, blocked_from) catch e { return "{e}" }
  picture = map.picture(Area.between(a, b), thresholds) catch e { return "{e}" }
  picture.to_text()
}
```

- `Thresholds.new` takes any two Ints. It fails with `BadThresholds` unless both are from 0 to 100 and the first is less than the second, and its message says so.
- `Area.between` makes the smallest area that holds two cells, in either order, and never fails. Its picture may still fail with `TooLarge`.
- A cell's `x` and `y` are i32s, and `enough_passes`, `max_cells` and `max_beam_cells` are Sizes. Convert a number from input with `i32.of(n)` or `Size.of(n)`, which return none if it's out of range.

### A map for each floor

Give each floor's map its own name, which can be any text. It's empty by default, and a copy of the map keeps it. An id then only works in a map of the name that it was given out under. In any other, `withdraw` and `correct` fail with `UnknownScan`, and `scan` finds nothing. Names are compared byte for byte, so "Ground" isn't "ground".

Nothing can tell maps of the same name apart, such as two unnamed maps, or two copies of one. Given the other's id, such a map may read, move or withdraw a different scan, with no complaint. That also goes for a map that was put back to an earlier copy.

### Beams that are too long

`add` refuses a whole scan, before it draws any of it, if a return is more than `max_beam_cells` cells long. The failure is `:beam_too_long`, with the first such beam. The default is 8,192 cells, which is 409 meters with cells of 5 cm. For longer beams, write `FloorMap.new(0.05, max_beam_cells: 20_000)`.

## Time and memory

### An hour's search

The benchmark draws an hour's search, which is 144,000 scans of 1,081 beams in cells of 5 cm.

    stet build demo/benchmark.stet -o tmp/benchmark && tmp/benchmark

On one core of a recent x86-64 server, adding or withdrawing a scan takes about 70 µs, correcting one 130 µs, and a picture of the 16 by 10 meter building 90 µs. It peaks at 650 MB, nearly all of it the readings that are kept so that scans can be withdrawn, at 4 bytes a beam. `tmp/benchmark 60 10` runs it with ten breaks.

A beam is drawn as runs of bits, a row at a time (src/pen.stet). Each tile of 64 by 64 cells stores its counters as bit planes, so a scan updates whole rows at once, and a count never overflows (src/counters.stet).

### What breaks cost

With no breaks, nothing is counted twice, and a scan's time takes 8 bytes. With any, each period keeps counts of its own for the tiles that it saw, and adding, correcting or withdrawing a scan takes up to a tenth longer. These were measured after that hour's search, with the breaks evenly spaced:

| Breaks | Extra memory | `present_picture` | To mark a break 40 scans back | To remove it | To mark one in the middle of a period |
|-|-|-|-|-|-|
| none | none | 0.3 ms | 6 ms | under 1 ms | 6 s |
| 10 | 6 MB | 1.5 ms | 6 ms | 6 ms | 0.6 s |
| 1,000 | 160 MB | 170 ms | 6 ms | 5 ms | 7 ms |

- Marking or removing a break looks at every scan's time, and then draws again the scans of the period on one side of it, whichever has fewer. So a recent break is quick, and one in the middle of a long period isn't. The first break also copies the map's counts, and removing the only one draws nothing.
- A period takes at most about as much memory as the whole map's counts. That's 0.5 MB here, and far more for a large floor or very long beams. The number of breaks isn't limited.
- The present picture reads every period for each cell that has both hits and passes, which are usually just along the walls. If dust gives all 65,000 cells both, it takes 25 ms with ten breaks.

### What long beams cost

The worst scan that the default `max_beam_cells` allows has walls all over a circle with a radius of 8,192 cells, which is 52,000 tiles. These are the measured peaks of a program that holds just one scan:

| Scan | To add it | To withdraw it | To move it far away |
|-|-|-|-|
| 1,081 beams in a circle, all at the limit | 140 MB | 170 MB | 205 MB |
| The worst, with 524,288 beams (test/large.stet) | 155 MB | 215 MB | 275 MB |

That grows with the square of the limit. More beams reach hardly any more tiles, but each takes up to 36 bytes while its scan is drawn, or about 75 if it's beyond the trusted range, and their number isn't limited.
