import ./samples { SmallSide, drawn, noise }

test "the highest bit is the leftmost dot, and rows are padded" {
  expect drawn("#.......# .#......#").bits == [0x80, 0x80, 0x40, 0x80]
}

test "padding is cleared" {
  expect Pattern.from_bits(3, 2, [0xff, 0x5f]) == drawn("### .#.")
  expect Pattern.from_bits(8, 1, [0xff]) == drawn("########")
}

test "everything beyond the edges is a gap" {
  pattern = drawn("######## ########")
  expect pattern.is_burned(0, 0) and pattern.is_burned(7, 1)
  (x, y) = each((-1, 1), (8, 0), (0, -1), (0, 2))
  expect not pattern.is_burned(x, y)
  expect pattern.row(-1).is_empty() and pattern.row(2).is_empty()
}

test "a block of dots is flipped in place" {
  var pattern = drawn("#.......... .........##")
  pattern.flip_all(drawn("##"), 8, 1)
  expect pattern == drawn("#.......... ........#.#")
}

test "a word has the 64 dots from any start" (width: u8, height: SmallSide, seed: Int) {
  pattern = noise(Int(width) + 1, height, 128, seed)
  for y in [-1, 0, height / 2, height - 1, height] {
    for x in -70..pattern.width + 2 {
      word = word_at(pattern.row(y), x)
      for dot in 0..64 {
        expect ((word >> (63 - dot)) & 1 == 1) == pattern.is_burned(x + dot, y)
      }
    }
  }
}
