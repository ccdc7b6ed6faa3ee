# Notes

## Open questions
None.

## Rules that must always hold
1. One scan changes a cell at most once, however many of its beams reach that cell. If it both hits the cell and passes through it, only the hit counts.
2. A beam with no return, which includes a reading below `min_range`, never draws a wall or clears space.
3. A beam clears only the cells that it runs through, and nothing behind its wall.
4. A reading beyond its scan's `trusted_range` never draws a wall, and nothing is cleared beyond that range, apart from rounding. If no `trusted_range` is given, every return is drawn in full.
5. Withdrawing a scan restores exactly the counts that would exist without it, and correcting a pose gives the counts that the right pose would have given.
6. A scan with a return that's too long is always refused, and any call that's refused leaves the map exactly as it was.
7. An id never reads, moves or withdraws a scan in a map of another name.
8. `picture` never shows a cell as open unless a beam went through it, and by default never if a trusted reading found a wall there. That covers only trusted readings: a wall that's measured from beyond the trusted range can show as open, however many scans measured it.
9. The present view never shows a cell as open or cleared unless a scan in the last period saw through it, and by default never if a trusted reading in that period hit it.
10. A cell is never fallen unless a scan since the last break hit it, and an earlier one saw through it.
11. The present view depends only on the scans now in the map, their times, the breaks now marked and the settings asked for. It never depends on the order of calls, or on anything withdrawn or removed.
12. A cell's counts in all the periods add up to exactly its `evidence`.
13. No numbers given to `Thresholds.new`, and no cells given to `Area.between`, can end the caller's program.

## Other rules
- A scan is refused whole for the first of these faults that it has:
  1. `:pose_off_grid`: Its pose is off the grid, which reaches 2^30 cells each way from the origin. That's 53,000 km with cells of 5 cm.
  2. `:bad_angle`: `heading + first_angle`, or the whole sweep (`angle_step` times the number of beams), is NaN or beyond 1e15 either way.
  3. `:bad_max_range`: Its `max_range` isn't more than 0.
  4. `:beam_off_grid`: A return ends off the grid. If the `min_range` is bad, these are looked for as if it were 0.
  5. `:bad_min_range`: Its `min_range` is negative, NaN or not less than its `max_range`.
  6. `:beam_too_long`: A return is too long. The reading is divided by the cell size in 64-bit floats, with no allowance for rounding: as an F32, 409.6 is a little over 8,192 cells of 5 cm.
  7. `:bad_trusted_range`: Its `trusted_range` isn't more than 0.
- A reading that isn't a return never gets its scan refused, even one below a valid `min_range` that would end off the grid.
- An untrusted return is off the grid by its whole reading for `correct`, as it is for `add`.
- A `trusted_range` is an F32, as the readings are. It may be below `min_range` or above `max_range`.
- Poses are rounded to the nearest 256th of a cell, as the ends of beams are. A beam that's cut so short that it has no length clears nothing.
- A beam clears the robot's own cell like any other, but not a cell whose corner it only touches. One that runs exactly along a grid line counts for the cells above it or to its right.
- A beam that ends exactly on a cell's edge hits the cell beyond that edge. So for a wall on an edge that's seen from the right or from above, `cell_at` of its position is the cell just in front of it. A beam that's cut short exactly on an edge doesn't clear the cell beyond it.
- A scan with no returns still gets an id.
- A `Fan` may gain fields, so a pattern that takes one apart should end with `..`.
- Withdrawing a scan frees its tiles, but the table that listed them keeps its size.
- Any Int can be a break, and a break stays when its scans are withdrawn. Marking one twice fails with `:already_marked(time)`, and removing one that isn't there with `:not_marked(time)`.
- "The verdict before" is that of the latest earlier period that saw the cell, however long ago, even if it's disputed for want of passes. Passes aren't added up across periods, and an `enough_passes` of 0 acts as 1 does.
- A verdict that's disputed for want of passes is never taken for dust, so a wall that's found there next is blocked, not fallen. Nor is a verdict of blocked, even if the thresholds give it for 5% or less.
- Both pictures' default area is `bounds()`, which covers every period. An empty map has no bounds, and its picture is the one unseen cell (0, 0).
- The present picture's PNG has four bits a pixel, and `picture`'s has two.
