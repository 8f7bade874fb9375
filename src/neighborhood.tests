import ./samples { SmallSide, any_repeat, noise }

test "the places match the diagram" {
  steps = steps_with(nearest).map(step => (step.right, step.down))
  expect steps[..3] == [(0, 0), (-1, 0), (-2, 0)]
  expect steps[3..8] == [(2, -1), (1, -1), (0, -1), (-1, -1), (-2, -1)]
  expect steps[8..] == [(2, -2), (1, -2), (0, -2), (-1, -2), (-2, -2)]
}

test "each bit is the dot at its place" (width: SmallSide, height: SmallSide, seed: Int) {
  pattern = noise(width, height, 128, seed)
  for y in 0..height {
    var found = List<Neighborhood>()
    each_in_row(pattern, y, around => found.push(around))
    expect found.size == width
    for x, around in found {
      for bit, step in steps_with(nearest) {
        expect ((around >> bit) & 1 == 1) == pattern.is_burned(x + step.right, y + step.down)
      }
    }
  }
}

test "with a repeat, the coder sees the two dots before, and those at its places" (seed: Int) {
  (pattern, repeat) = (noise(83, 70, 128, seed), any_repeat(seed))
  for y in [0, 1, 9, 63, 64, 69] {
    for x in 0..pattern.width {
      around = rows_above(pattern, y).strip(repeat, pattern.row(y), x / 8).around(x % 8)
      for bit in 0..3 {
        expect ((around >> bit) & 1 == 1) == pattern.is_burned(x - bit, y)
      }

      for i, place in repeat.places {
        expect ((around >> (3 + i)) & 1 == 1) == pattern.is_burned(x + place.right, y + place.down)
      }
    }
  }
}

test "with a repeat, the search sees what the coder does" (width: u8, seed: Int) {
  (pattern, repeat) = (noise(Int(width) * 2 + 1, 66, 128, seed), any_repeat(seed))
  for y in [0, 9, 65] {
    var found = List<u16>()
    each_in_row_from(pattern, steps_with(repeat.places), y, around => found.push(around))
    expect found == List.filled_by(pattern.width, x => {
      rows_above(pattern, y).strip(repeat, pattern.row(y), x / 8).around(x % 8)
    })
  }
}
