# Notes

## Open questions
- **When is a cell disputed?** SPEC.md names four states and gives no thresholds. By default, a cell is open only if no scan hit it, blocked if at least half of the scans that saw it hit it, and disputed in between. That errs toward caution, since one echo from dust keeps a cell disputed until its scan is withdrawn. A caller can pass other thresholds.
- **How does a sensor say "no return"?** Drivers use infinity, NaN, 0, -1 or their maximum range. All of those are taken as no return, and none is refused.
- **Is a very short reading a wall?** Today any reading above 0 is, so a driver that reports an error as 0.001 draws a wall under the robot. A fan could have a `min_range`, below which a reading is no return.
- **Should a scan's size be limited?** Today only `max_range` limits it. If that's infinite, a reading of 65,535 is a real beam, and with cells of 5 cm it takes about 70 MB to draw. A whole fan of them can use up the memory, which ends the program. `add` and `correct` could refuse a scan over a limit, as `picture` does.
- **Should a map refuse another map's id?** Today every map numbers its scans from 0. So with a map for each floor, an id given to the wrong one silently withdraws or moves a different scan. So can an id from before a map was put back to an earlier copy. To refuse the first kind, `FloorMap.new` would need a name for the map, which its ids would carry.

## Rules that must always hold
1. One scan changes a cell at most once, however many of its beams reach that cell.
2. If a scan both hits a cell and passes through it, only the hit counts.
3. A beam with no return never draws a wall or clears space.
4. A beam clears only the cells that it runs through, and nothing behind its wall.
5. Withdrawing a scan restores exactly the counts that would exist without it, and correcting a pose gives the counts that the right pose would have given.
6. A call that's refused leaves the map as it was.
7. The picture never shows a cell as open unless a beam went through it, and by default never if a scan found a wall there.

## Other rules
- Poses and the ends of beams are rounded to the nearest 256th of a cell, and so is a position given to `cell_at`.
- A beam clears every cell that some length of it lies in, including the robot's own. Touching a cell's corner doesn't count. A beam that runs exactly along a grid line counts for the cells above it or to its right.
- A beam that ends exactly on a cell's edge hits the cell beyond that edge. So for a wall on an edge that's seen from the right or from above, `cell_at` of its position is the cell just in front of it.
- The grid reaches 2^30 cells each way from the origin, which is 53,000 km with cells of 5 cm. A scan is refused whole if its pose or any return is beyond that, if `heading + first_angle` or the whole sweep (`angle_step` times the number of beams) is NaN or beyond 1e15 either way, or if its `max_range` isn't more than 0.
- Only `max_range` limits a beam's length, and a scan's time and memory grow with the lengths of its beams. So give the sensor's real range. Withdrawing a scan frees its tiles, but the table that listed them keeps its size.
- A scan with no returns still gets an id, and a corrected scan keeps its id.
- Withdrawing or correcting a scan that isn't in the map fails with `UnknownScan`. An id is only meant for the map that gave it out, or a later copy of it. In another map it may name a different scan.
- A picture takes a byte for each cell of its rectangle. One of more than 2^30 cells fails with `TooLarge`, unless the caller raises `max_cells`.
- An empty map has no bounds, and its picture is the one unseen cell (0, 0).
