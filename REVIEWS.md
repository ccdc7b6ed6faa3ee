# Reviews

## 2027-01-09, at 09da69e

**No bug was found.**

### What was tried

- README.md's three examples from a separate project, the demo, and the hour's benchmark with ten breaks.
- 91,500 random calls, against a new model in exact fractions. It agreed on every refusal and its order, on `scan_count` and `tile_count`, and on 8,667 pairs of pictures, as text and as decoded PNG. The calls had poses and ends on cells' edges and corners, at tiles' edges and at the grid's limit, cells from 1e-6 to 1e6, NaN and infinite settings, readings that tie with the three ranges, repeated withdrawals, and times and breaks at both ends of Int.
- Times, with one thing changed: 100,000 scans spread in six patterns, 2,000 breaks in three orders, beams of 400 m with five trusted ranges, and a name of 300 KB. None was out of line.
- Pictures of 2^30 cells in one row and in one column, and an area that covers every cell, which is refused.

### For the owner to decide

These are as specified or documented, but each could hurt a user. The worst is first. Cells are 0.5 wide, the pose is (0.25, 0.25) with heading 0, "a scan of 3.0" has that one reading, and pictures show cells (0, 0) to (6, 0).

1. **With a trusted range, a wall that nearly every scan measured can show as open or cleared.** An untrusted reading isn't a hit, so nothing weighs against another scan's passes.
   - With a trusted range of 1.5, 100 scans of 1.6 and one of 3.0 give `[....   ]`. With none, they give `[...#..#]`.
   - Add a scan of 1.6 with no trusted range, and mark a break. Then add 100 scans of 1.6 and three of 3.0, all trusting 1.5. The present picture is `[...o   ]`, so the wall is shown as cleared. With no trusted range it's `[...#..#]`.
   - It's rare with a dense fan. The demo's building has 3,003 wall cells. After a break at which nothing moved, with exact poses and 1,081 beams, none showed as cleared. With 31 beams, 24 did with no trusted range, 27 when trusting 2 m, and 94 when trusting 1 m.
   - NOTES.md's rule 7 says that a cell is by default never open "if a scan found a wall there". That only holds of trusted readings. Should the rule say so, or should an untrusted reading keep its cell from showing as open? This bears on the open question in NOTES.md.
2. **A slab that's only measured from beyond the trusted range leaves the floor open.** After a scan of 3.0, 100 scans of 2.0 that trust 1.5 leave both pictures at `[......#]`. With no trusted range they're `[....#.#]`. README.md says that the floor in front of such a wall "ends in unseen cells", which isn't so where it was seen before. With a break marked, the present picture is `[....,,#]`.
3. **A scan whose time was forgotten can make a new slab show as cleared.** Mark a break at 10, and add three scans of 3.0 at time 20. Then add 100 scans of 1.0 with no time. They count as being from time 0, so the present picture is `[..o...#]`, while `picture` is `[..#...#]`.
4. **A collapse with no break marked is outvoted.** After 30 scans of 3.0 and one of 1.0, the present picture is `[..?...#]`, or `[......#]` with thresholds of 5 and 60. An earlier ticket accepted this.
5. **An id from a map of the same name withdraws the wrong scan.** Take two unnamed maps, or one that was put back to an earlier copy. The other's id turned `[..#.#  ]` into `[....#  ]`, with no failure. An earlier ticket accepted this.
6. **Bad settings or a huge fan can end the caller's program, and its map with it.** `Thresholds { open_up_to: 50 }` panics if the 50 comes from input, since `blocked_from` is 50 by default. So does an `Area` whose corners are swapped. The number of beams has no limit, and one scan of ten million untrusted ones took 670 MB.

## 2027-01-09, at 67335c6

**No bug was found.** This review looked where the one above didn't.

### What was tried

- The counts themselves, against a new model that finds a beam's end in 200-bit floats. 400 maps took 13 million scans, nearly all repeats, so that counts rose past 65,536 and fell again. They had clockwise fans, steps of over a turn, headings up to 1e14, beams across several tiles, cells from 1e-40 to 1e30, and copies that were edited apart. The model agreed on `evidence`, `evidence_in_period` and both states for 12 million cells, and on 1,239 pairs of pictures of part of a map, as text and as decoded PNG. Ends that nearly tie in rounding were left out.
- The same calls in a release, and with `--dev`, `--min`, `--no-avx512` and Wasm. A tenth of them also ran as JavaScript and under valgrind. All printed the same bytes. Node 22 crashed on the Wasm build until it was given `--no-turbo-fast-api-calls`, which looks like a fault in Node's experimental WASI.
- Six million scans from a robot that never comes back, keeping the last 1,000 scans and four breaks. Time per scan and memory (5 MB) stayed level.
- 20,000 copies of one map, edited on four cores with the same ids. Each ended with the right picture.
- Small pictures of a map of 50,000 tiles (0.3 ms), a break before each of 40,000 scans (6 s), and cells at both ends of i32.
- `stet release` of the package, which passes. README.md's 6,600 and 560 disputed cells came out as 6,696 and 564, with a new seed.

### For the owner to decide

These also follow the spec, and are written as the six above are. The worst is first.

7. **A pose that slips at an aftershock shows standing walls as cleared.** After 100 scans of 1.0 and a break, three more from a pose that's wrong by one cell, (0.75, 0.25), give the present picture `[,.o#   ]`. `picture` keeps the wall, as `[..##   ]`. Three scans from one spot are enough, which is 75 ms at 40 a second. In the demo's building, with nothing moved and poses 10 cm off in x and y after the break, 1,857 cells showed as cleared and 1,807 as fallen. With exact poses, none did. README.md doesn't warn that the present view needs the poses on both sides of a break to agree.
8. **A time that's far in the future hides what changed, with no failure.** 30 scans of 3.0 at time 0, a break at 10 and a scan of 1.0 at time 20 give the present picture `[..X,,,#]`. If the 30 have the time 1,000,000, as they might from another clock, it's `[..?...#]`, so the floor behind the slab shows as open. If the break has that time instead, it's `[,,?,,,#]`.
9. **One old echo keeps a new slab from showing as fallen.** 1,000 scans of 3.0, a break and 30 scans of 1.0 give `[..X,,,#]`. With a single scan of 1.0 before the break as well, it's `[..#,,,#]`, since the verdict before was disputed. The slab is still blocked, but a team that looks for what fell would miss it.
