import ./samples { SmallSide, drawn, noise, pattern_by, plain_darkness }

test "one burn spreads over nine columns, and solid burns are fully dark" {
  expect row(drawn(".....#....."), 0, 0, 11) == [0, 5, 10, 15, 20, 25, 20, 15, 10, 5, 0]
  expect row(pattern_by(9, 9, (_, _) => true), 4, 0, 9)[4] == full
}

test "a row matches the plain version, even beyond the edges" (
  width: SmallSide,
  height: SmallSide,
  darkness: u8,
  seed: Int,
) {
  pattern = noise(width, height, darkness, seed)
  for y in [-5, -1, 0, height / 2, height + 3] {
    for first_byte in [-1, 0, 1] {
      expect row(pattern, y, first_byte, 37)
        == List.filled_by(37, i => u16(plain_darkness(pattern, first_byte * 8 + i, y)))
    }
  }
}

test "the largest drift matches the plain version" (width: SmallSide, height: SmallSide, seed: u8) {
  (first, second) = (noise(width, height, 100, seed), noise(width, height, 100, Int(seed) + 1))
  var largest = 0
  for y in 0..height {
    for x in 0..width {
      largest = max(largest, (plain_darkness(first, x, y) - plain_darkness(second, x, y)).abs())
    }
  }

  expect largest_drift(first, second) == largest
}

test "a pattern's padding doesn't darken its edge" {
  expect row(Pattern.from_bits(3, 1, [0x1f]), 0, 0, 3) == [0, 0, 0]
}
