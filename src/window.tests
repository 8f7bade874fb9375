import ./repeat { Step }
import ./samples {
  SmallSide, Tight, any_repeat, drawn, noise, pattern_by, repeat_at, tiled, total_cost,
}

const top_left = Dot { x: 0, y: 0 }
const loose = Limits { tile: 64, max_run: 64, tolerance: 100 }

// With this much slack, only the rules can stop a swap.
const reckless = 1_000_000

fn flipped(pattern: Pattern, dots: [Dot]) -> Pattern {
  var changed = copy pattern
  for dot in dots { changed.flip(dot.x, dot.y) }
  changed
}

test "a stray dot is moved back into line" {
  grid = pattern_by(48, 48, (x, y) => x % 3 == 1 and y % 3 == 1)
  (right, down) = each((1, 0), (-1, 0), (0, 1), (0, -1), (1, 1), (-1, -1), (1, -1), (-1, 1))
  stray = flipped(grid, [Dot { x: 22, y: 22 }, Dot { x: 22 + right, y: 22 + down }])

  // The grid's first dots have nothing to predict them, so they'd be worth moving too.
  mask = pattern_by(48, 48, (x, y) => x < 3 or y < 3)
  job = Job { original: stray, mask, limits: loose }
  var nudged = copy stray
  nudged.flip_all(search(job, stray, top_left, costs.learn(stray), 0), 0, 0)
  expect nudged == grid
}

test "a stray dot is moved back to where the repeat has it" {
  (tiles, repeat) = (tiled(120, 120, 20, 20), repeat_at([(-20, 0), (0, -20)]))
  Step { right, down } = each(Direction.all).step
  var x = 60
  while tiles.is_burned(x, 70) == tiles.is_burned(x + right, 70 + down) { x += 1 }
  stray = flipped(tiles, [Dot { x, y: 70 }, Dot { x: x + right, y: 70 + down }])

  // The first tiles have too little to predict them, so their dots would be worth moving too.
  mask = pattern_by(120, 120, (column, row) => column < 20 or row < 20)
  job = Job { original: stray, mask, limits: Limits { ..loose, tile: 120 }, repeat }
  var nudged = copy stray
  nudged.flip_all(search(job, stray, top_left, costs.learn(stray, repeat), 0), 0, 0)
  expect nudged == tiles
}

test "a swap's price and effects match starting afresh" (direction: Direction, seed: Int) {
  original = noise(11, 6, 128, seed)
  (prices, move) = (costs.learn(original), moves[Int(direction)])
  for (x, y) in [(1, 1), (5, 3), (9, 1), (9, 5), (1, 5)] {
    partner = Dot { x: x + direction.step.right, y: y + direction.step.down }
    if original.is_burned(x, y) == original.is_burned(partner.x, partner.y) { continue }
    swapped = flipped(original, [Dot { x, y }, partner])

    var window = Window(original, original, top_left)
    expect window.added_cost(cell_at(x, y), move, prices)
      == total_cost(swapped, prices) - total_cost(original, prices)
    expect window.try_swap(cell_at(x, y), move, reckless, loose)
    expect window == Window(original, swapped, top_left)
  }
}

test "a run is refused if it's over the limit, or its end is out of sight" {
  pattern = drawn(".###." + "#".repeat(33))
  window = Window(pattern, pattern, top_left)
  expect window.run_fits(cell_at(2, 0), 1, 3) and not window.run_fits(cell_at(2, 0), 1, 2)
  expect not window.run_fits(cell_at(21, 0), 1, 99)
}

test "even a reckless search keeps the rules" (
  width: SmallSide,
  height: SmallSide,
  darkness: u8,
  seed: u8,
  tile: Tight,
  max_run: Tight,
  tolerance: Tight,
) {
  (original, mask) = (noise(width, height, darkness, seed), noise(width, height, 30, Int(seed) + 1))
  repeat = each(none, some(any_repeat(seed)))
  job = Job { original, mask, limits: Limits { tile, max_run, tolerance }, repeat }
  prices = costs.learn(original, repeat)
  var nudged = copy original
  for _ in 0..3 {
    flips = search(job, nudged, top_left, prices, reckless)
    nudged.flip_all(flips, 0, 0)
    expect rules.broken_rule(original, nudged, mask, job.limits) is none
  }
}
