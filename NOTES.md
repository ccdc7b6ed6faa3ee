# Notes

## Open questions
None.

## Rules that must always hold
1. One scan changes a cell at most once, however many of its beams reach that cell.
2. If a scan both hits a cell and passes through it, only the hit counts.
3. A beam with no return never draws a wall or clears space.
4. A beam clears only the cells that it runs through, and nothing behind its wall.
5. Withdrawing a scan restores exactly the counts that would exist without it, and correcting a pose gives the counts that the right pose would have given.
6. A call that's refused leaves the map as it was.
7. `picture` never shows a cell as open unless a beam went through it, and by default never if a trusted reading found a wall there. That covers only trusted readings: a wall that's measured from beyond the trusted range can show as open, however many scans measured it. The present view has rule 12 instead.
8. A reading below `min_range` never draws a wall or clears space.
9. An id never reads, moves or withdraws a scan in a map of another name.
10. A scan with a return that's too long is refused, and leaves the map exactly as it was.
11. The present view depends only on the scans now in the map, their times, the breaks now marked and the settings asked for. It never depends on the order of calls, or on anything withdrawn or removed.
12. The present view never shows a cell as open or cleared unless a scan in the last period saw through it, and by default never if a trusted reading in that period hit it.
13. A cell's counts in all the periods add up to exactly its `evidence`.
14. A reading beyond its scan's `trusted_range` never draws a wall, and nothing is cleared beyond that range, apart from rounding.
15. A scan whose `trusted_range` isn't given draws every return in full.
16. A cell is never fallen unless a scan since the last break hit it, and an earlier one saw through it.
17. No numbers given to `Thresholds.new`, and no cells given to `Area.between`, can end the caller's program.

## Other rules
- A reading is a return exactly when it's more than 0, at least `min_range` (0 by default), and less than `max_range`. No other reading gets its scan refused, even one below a valid `min_range` that would end off the grid.
- A return is trusted if it's at most the fan's `trusted_range`, which is an F32 as the readings are, and infinity by default. It may be below `min_range` or above `max_range`, and it never turns a lost beam into a return.
- An untrusted return's beam is cut short at the trusted range. Its scan gives no pass to the cell that the whole beam ends in, even if another of its beams runs through that cell, and no hit unless a trusted one ends there. Other scans count there as usual.
- Poses, the ends of beams and the points where they're cut short are rounded to the nearest 256th of a cell, and so is a position given to `cell_at`. A beam that's cut so short that it has no length clears nothing.
- A beam clears every cell that some length of it lies in, including the robot's own. Touching a cell's corner doesn't count. A beam that runs exactly along a grid line counts for the cells above it or to its right.
- A beam that's cut short exactly on a cell's edge doesn't clear the cell beyond it.
- A beam that ends exactly on a cell's edge hits the cell beyond that edge. So for a wall on an edge that's seen from the right or from above, `cell_at` of its position is the cell just in front of it.
- The grid reaches 2^30 cells each way from the origin, which is 53,000 km with cells of 5 cm. A scan is refused whole if its pose or any return is beyond that, if `heading + first_angle` or the whole sweep (`angle_step` times the number of beams) is NaN or beyond 1e15 either way, if its `max_range` isn't more than 0, if its `min_range` is negative, NaN or not less than its `max_range`, or if its `trusted_range` isn't more than 0.
- `add` also refuses a scan whole if a return is too long, and names the first such beam. That's when the reading, divided by the cell size, is more than the map's `max_beam_cells` (from 0 to 2^56, and 8,192 by default). The pose plays no part, so `correct` never fails for this reason. The division is in 64-bit floats, with no allowance for rounding: as an F32, 409.6 is a little over 8,192 cells of 5 cm.
- A scan with several faults fails for the first of these: its pose, its angles, its `max_range`, a return off the grid, its `min_range`, a return that's too long, its `trusted_range`. If the `min_range` is bad, returns off the grid are looked for as if it were 0.
- An untrusted return is off the grid or too long by its whole reading, and not by the part that's drawn. That goes for `correct` too, where it's off the grid.
- A `Fan` may gain fields, so a pattern that takes one apart should end with `..`.
- Withdrawing a scan frees its tiles, but the table that listed them keeps its size.
- A scan with no returns still gets an id, and a corrected scan keeps its id.
- Withdrawing or correcting a scan that isn't in the map fails with `UnknownScan`. So does an id that was given out under another name, for which `scan` finds nothing.
- A map's name is any text, is empty by default, and is kept by a copy. Names are compared exactly, byte for byte. Ids given out under different names are never equal. In another map of the same name, an id may name a different scan.
- A picture takes a byte for each cell of its rectangle. One of more than 2^30 cells fails with `TooLarge`, unless the caller raises `max_cells`.
- An empty map has no bounds, and its picture is the one unseen cell (0, 0).
- A scan's time is its fan's `time`, which is any Int, and 0 by default. So correcting a pose keeps it, and so does adding a withdrawn scan again.
- Any Int can be a break. A scan at exactly a break's time is after it, and the last period follows the last break even if it holds no scans. A break stays when its scans are withdrawn. Marking one that's there fails with `:already_marked(time)`, and removing one that isn't with `:not_marked(time)`.
- A period that didn't see a cell gives it no verdict. So "the verdict before" is that of the latest earlier period that did, however long ago.
- After a verdict of blocked or disputed, open becomes disputed unless that one period has `enough_passes` (from 0 to 2^56, and 3 by default). That disputed is then the verdict before the next, and passes aren't added up across periods. An `enough_passes` of 0 acts as 1 does.
- A verdict that's disputed for want of passes is never taken for dust, so a wall that's found there next is blocked, not fallen. Nor is a verdict of blocked, even if the thresholds give it for 5% or less.
- The present picture's default area is `bounds()`, which covers every period. Its PNG has four bits a pixel, and `picture`'s has two.
