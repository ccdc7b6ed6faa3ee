import random
import /tests/plain_beams { Pair, Touched, touched_by }

fn add_cells(edit cells: Set<Pair>, tile: TileKey, bitmap: Bitmap) {
  for row, word in bitmap {
    if word == 0 { continue }
    for column in 0..64 {
      if ((word >> column) & 1) == 1 { cells.add((tile.x * 64 + column, tile.y * 64 + row)) }
    }
  }
}

fn point(pair: Pair) -> Point { Point { x: pair.0, y: pair.1 } }

fn traced(origin: Pair, ends: [Pair], cut: [(Pair, Pair)] = []) -> Touched {
  patches = rasterize(Beams {
    origin: point(origin),
    ends: ends.map(point),
    cut: cut.map(((stop, end)) => grid.CutBeam { stop: point(stop), end: point(end) }),
  })

  expect Set.of(patches.map(patch => patch.tile)).size == patches.size
  var touched = Touched { hits: Set(), passes: Set() }
  for patch in patches {
    expect patch.hits != blank or patch.passes != blank
    add_cells(edit touched.hits, patch.tile, patch.hits)
    add_cells(edit touched.passes, patch.tile, patch.passes)
  }

  touched
}

fn touching(hits: [Pair], passes: [Pair]) -> Touched {
  Touched { hits: Set.of(hits), passes: Set.of(passes) }
}

test "a beam passes through every cell on its way, and hits the last" {
  expect traced((128, 128), [(896, 400)]) == touching([(3, 1)], [(0, 0), (1, 0), (1, 1), (2, 1)])
}

test "a beam through a corner doesn't clear the cells on either side" {
  expect traced((128, 128), [(640, 640)]) == touching([(2, 2)], [(0, 0), (1, 1)])
  expect traced((128, 128), [(-384, 640)]) == touching([(-2, 2)], [(0, 0), (-1, 1)])
}

test "a beam that ends on an edge hits the cell beyond it" {
  expect traced((128, 128), [(256, 128), (0, 128), (128, 256), (128, 0)])
    == touching([(1, 0), (-1, 0), (0, 1), (0, -1)], [(0, 0)])
}

test "a hit wins over another beam's pass, whichever comes first" {
  expected = touching([(1, 0), (3, 0)], [(0, 0), (2, 0)])
  expect traced((128, 128), [(384, 128), (896, 128)]) == expected
  expect traced((128, 128), [(896, 128), (384, 128)]) == expected
}

test "a beam that ends in its first cell clears nothing" {
  expect traced((10, 10), [(each(10, 11, 255), 10)]) == touching([(0, 0)], [])
}

test "every short beam around a tile's corner agrees with the plain version" {
  starts = [-256, -128, -1, 0, 1, 128]
  stops = [-768, -512, -257, -256, -128, -1, 0, 1, 128, 255, 256, 384, 512]
  for origin in starts.flat_map(x => starts.map(y => (x, y))) {
    for end in stops.flat_map(x => stops.map(y => (x, y))) {
      expect traced(origin, [end]) == touched_by(origin, [end])
    }
  }
}

// The coarser spacings put many beams along edges, and through the corners of cells and tiles.
test "long beams agree with the plain version, anywhere on the grid" (seed: u32) {
  var rng = random.new(seed)
  reach = 256 * 192
  for spacing in [1, 128, 256 * 8, 256 * 64] {
    center = [0, 0, grid.max_units - reach, reach - grid.max_units][rng.below(4)]
    points = List.filled_by(
      2 + rng.below(3),
      _ => (
        center + rng.between(-reach / spacing, reach / spacing) * spacing,
        center + rng.between(-reach / spacing, reach / spacing) * spacing,
      ),
    )

    expect traced(points[0], points[1..]) == touched_by(points[0], points[1..])
  }
}

test "a beam that's almost level changes rows at the right place" {
  end = (each(1_000_000, -1_000_000), each(-257, -1, 0, 255, 256, 257))
  expect traced((77, 255), [end]) == touched_by((77, 255), [end])
  expect traced((255, 77), [(end.1, end.0)]) == touched_by((255, 77), [(end.1, end.0)])
}

test "beams come back to tiles that have been pushed out of the recent ones" {
  ends = [
    (300_000, 700),
    (300_000, 9_000),
    (131_200, 131_300),
    (900, 900),
    (-300_000, 700),
    (290_000, 20),
  ]
  expect traced((77, 255), ends) == touched_by((77, 255), ends)
}

test "a cut beam hits nothing, and doesn't clear a cell that it only reaches the edge of" {
  origin = (128, 128)
  far = each(2000, 1_000_000)
  expect traced(origin, [], [((512, 128), (far, 128))]) == touching([], [(0, 0), (1, 0)])
  expect traced(origin, [], [((513, 128), (far, 128))]) == touching([], [(0, 0), (1, 0), (2, 0)])
  expect traced(origin, [], [((128, -256), (128, -far))]) == touching([], [(0, 0), (0, -1)])
  expect traced(origin, [], [(origin, (far, 128))]) == touching([], [])
}

test "no beam clears the cell that a cut one ends in, but one may hit it" {
  origin = (128, 128)
  near = ((600, 128), (700, 128))
  far = ((600, 128), (2000, 128))
  expect traced(origin, [], each([near, far], [far, near])) == touching([], [(0, 0), (1, 0)])
  expect traced(origin, [(550, 128)], [near]) == touching([(2, 0)], [(0, 0), (1, 0)])
}

test "cut beams among whole ones agree with the plain version" (seed: u32) {
  var rng = random.new(seed)
  for spacing in [1, 128, 256 * 16] {
    reach = if spacing == 1 { 1000 } else { 6 }
    points = List.filled_by(
      12,
      _ => (rng.between(-reach, reach) * spacing, rng.between(-reach, reach) * spacing),
    )

    (origin, ends) = (points[0], points[1..1 + rng.below(4)])
    cut = points[4..].chunks(2).map(pair => (pair[0], pair[1]))
    expect traced(origin, ends, cut) == touched_by(origin, ends, cut)
  }
}
