import random
import ./grid { blank }

fn random_bitmap(edit rng: random.Rng) -> Bitmap {
  var bitmap = blank
  for edit word in bitmap {
    word = if rng.chance(0.2) { 0 } else { rng.next() }
  }

  bitmap
}

fn counters_of(bitmaps: [Bitmap]) -> Counters {
  var counters = Counters.new()
  for bitmap in bitmaps { counters.increment(bitmap) }
  counters
}

test "each counter says how many of the remaining bitmaps mark its cell" (seed: u32) {
  var rng = random.new(seed), counters = Counters.new(), remaining = List<Bitmap>()
  for _ in 0..40 {
    if remaining.is_empty() or rng.chance(0.7) {
      bitmap = random_bitmap(edit rng)
      counters.increment(bitmap)
      remaining.push(bitmap)
    } else {
      counters.decrement(remaining.swap_remove(rng.below(remaining.size)))
    }
  }

  expect counters == counters_of(remaining)
  for row in 0..tile_side {
    for column in 0..tile_side {
      expect counters.get(column, row) == remaining.count(bitmap => is_marked(bitmap, column, row))
    }
  }
}

test "a blank bitmap takes no room" {
  var counters = counters_of([blank])
  expect counters.are_all_zero()
  counters.decrement(blank)
  expect counters.are_all_zero()
}

test "a count goes past 65,535 and comes all the way back" {
  var corner = blank, counters = Counters.new()
  corner[63] = u64(1) << 63
  for _ in 0..66_000 { counters.increment(corner) }
  expect counters.get(63, 63) == 66_000 and counters.get(62, 63) == 0
  for _ in 0..66_000 { counters.decrement(corner) }
  expect counters.are_all_zero()
}
