import ./samples { any_repeat, noise, total_cost }

// A cell beyond the pattern's edges is free, whatever its other bits are.
fn priced(surround: Surround) -> List<u16> { surround.cells.map(cell => min(cell, outside)) }

test "a swap's price and effects match starting afresh, all over a block" {
  // The first block has dots beyond its reach on every side, and the second has none.
  (width, height, left, top, side) = each((330, 200, 128, 1, 128), (20, 20, 0, 0, 20))
  seed = each(0..4)
  (repeat, direction) = (any_repeat(seed), Direction.all[seed])
  step = direction.step
  var pattern = noise(width, height, 100, seed)
  prices = costs.learn(pattern, repeat)
  var surround = Surround(pattern, repeat, left, top, side, side)
  var cost = total_cost(pattern, prices, repeat)
  (first, last) = (max(-step.right, 0), side - 1 - max(step.right, 0))
  for (x, y) in [(first, 1), (last, 1), (9, 9), (first, side - 1), (last, side - 1)] {
    cost += surround.added_cost(x, y, direction, prices)
    surround.apply(x, y, direction)
    pattern.flip(left + x, top + y)
    pattern.flip(left + x + step.right, top + y + step.down)
    expect cost == total_cost(pattern, prices, repeat)
    expect priced(surround) == priced(Surround(pattern, repeat, left, top, side, side))
  }
}
