import ./packed
import ./samples { noise, pattern_by, total_cost }

test "a dot that follows the pattern is cheap, and one that breaks it is costly" {
  costs = learn(pattern_by(40, 40, (x, _) => x % 2 == 0))
  stripes = u16(0b10101_10101_101)
  expect costs.of(stripes) == 0
  expect costs.of(stripes ^ 1) > 10 * one_bit
}

test "neighbors that were never seen predict nothing, and dots beyond the edges are free" {
  costs = learn(Pattern.blank(8, 8))
  expect costs.of(each(0b110, 0b111)) == one_bit
  expect costs.of(outside | 0b111) == 0
}

test "the costs add up to roughly the packed size" {
  pattern = noise(300, 300, 20, 1)
  total = total_cost(pattern, learn(pattern))
  size = packed.pack(pattern).size
  expect size * 9 / 10 < total / one_bit / 8 < size
}
