# Notes

## Open questions
- **When is a cell disputed?** SPEC.md names four states and gives no thresholds. By default, a cell is open only if no scan hit it, blocked if at least half of the scans that saw it hit it, and disputed in between. That errs toward caution, since one echo from dust keeps a cell disputed until its scan is withdrawn. A caller can pass other thresholds.
- **How does a sensor say "no return"?** Drivers use infinity, NaN, 0, -1 or their maximum range. All of those are taken as no return, and none is refused.

## Rules that must always hold
1. One scan changes a cell at most once, however many of its beams reach that cell.
2. If a scan both hits a cell and passes through it, only the hit counts.
3. A beam with no return never draws a wall or clears space.
4. A beam clears only the cells that it runs through, and nothing behind its wall.
5. Withdrawing a scan restores exactly the counts that would exist without it, and correcting a pose gives the counts that the right pose would have given.
6. A call that's refused leaves the map as it was.
7. The picture never shows a cell as open unless a beam went through it, and by default never if a scan found a wall there.
