import ./samples { SmallSide, noise }

// The place of each bit relative to the dot, from bit 0 up, as in the module's diagram.
const places = [
  (0, 0),
  (-1, 0),
  (-2, 0),
  (2, -1),
  (1, -1),
  (0, -1),
  (-1, -1),
  (-2, -1),
  (2, -2),
  (1, -2),
  (0, -2),
  (-1, -2),
  (-2, -2),
]

test "neighborhoods match the diagram" (width: SmallSide, height: SmallSide, seed: Int) {
  pattern = noise(width, height, 128, seed)
  for y in 0..height {
    var found = List<Neighborhood>()
    each_in_row(pattern, y, around => found.push(around))
    expect found.size == width
    for x, around in found {
      for bit, (right, down) in places {
        expect ((around >> bit) & 1 == 1) == pattern.is_burned(x + right, y + down)
      }
    }
  }
}
