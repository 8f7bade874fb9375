import random
import ./packed
import ./samples { Shape, SmallSide, drawn, noise, pattern_by, repeat_at, screened, tiled }

// Returns the size with the repeat that's found, in percent of the plain size.
fn percent_of_plain(pattern: Pattern) -> Int {
  100 * packed.pack_with(pattern, find_repeat(pattern)).size / packed.pack_with(pattern, none).size
}

test "a tile's repeat is found, up to the full reach" {
  (across, down) = each((64, 64), (48, 40), (5, 64), (64, 3))
  repeat = find_repeat(tiled(200, 200, across, down)) else panic("there's a repeat")
  for place in repeat.places[..2] { expect place.right % across == 0 and place.down % down == 0 }
}

test "a slanted repeat is found, at the corners of the reach" {
  (right, tile) = (each(-64, 64), noise(400, 64, 100, 1))
  pattern =
    pattern_by(200, 192, (x, y) => tile.is_burned((x + y / 64 * right).floor_mod(400), y % 64))
  expect find_repeat(pattern)?.places[0] == Step { right, down: -64 }
}

test "a screen is predicted, though it never repeats exactly" {
  expect percent_of_plain(screened(200, 200, each(15.0, 45.0), 0.0)) < 50
}

// The finder only estimates, so the cases come from fixed seeds and are the same on every run.
test "whatever the artwork, the repeat does about as well as one that's read off the tile" {
  set_time_limit(120s)
  (shape, seed) = (each(Shape.all), each(0..6))
  var rng = random.new(seed * Shape.all.size + Int(shape))
  (across, down, size) = (24 + rng.below(41), 24 + rng.below(41), 12 + rng.below(100))
  (light, dark) = (rng.below(15), 85 + rng.below(16))
  tile = List.filled_by(across * down, _ => rng.below(100))
  pattern = pattern_by(320, 320, (x, y) => {
    tile[y % down * across + x % across] < if shape.has(size, x, y) { dark } else { light }
  })

  known = repeat_at([(-across, 0), (0, -down), (-across, -down), (0, -1), (1, -1), (-1, -1)])
  found_size = packed.pack_with(pattern, find_repeat(pattern)).size
  expect found_size * 10 <= packed.pack_with(pattern, known).size * 11
}

test "a repeat is found wherever it lies in a blank or a solid pattern" {
  (patch, (left, top)) = (tiled(100, 60, 20, 12), each((0, 0), (1900, 240), (1003, 111)))
  background = each(0, 255)
  var pattern = Pattern.from_bits(2000, 300, List.filled(250 * 300, u8(background)))
  for y in 0..60 {
    for x in 0..100 {
      if patch.is_burned(x, y) != (background > 0) { pattern.flip(left + x, top + y) }
    }
  }

  place = find_repeat(pattern)?.places[0] else panic("there's a repeat")
  expect place.right % 20 == 0 and place.down % 12 == 0
}

test "a single row or column can have a repeat" {
  expect find_repeat(tiled(900, 1, 61, 1))?.places[0] == Step { right: -61, down: 0 }
  expect find_repeat(tiled(1, 900, 1, 61))?.places[0] == Step { right: 0, down: -61 }
}

test "noise, a blank pattern and a single dot have no repeat" {
  expect find_repeat(each(noise(150, 150, 80, 1), Pattern.blank(99, 99), drawn("#"))) is none
}

test "a large pattern's sample is spread over all its columns and rows" {
  sample = take_sample(Pattern.from_bits(512, 4096, List.filled(64 * 4096, u8(1))))
  for part in 0..8 {
    expect 490 < sample.count(word => word.x == part * 64) < 535
    expect 490 < sample.count(word => word.y / 512 == part) < 535
  }
}

test "a place saves what splitting by it does" (
  width: u8,
  height: SmallSide,
  darkness: u8,
  seed: Int,
) {
  pattern = noise(Int(width) + 1, height, darkness, seed)
  sample = take_sample(pattern)
  var groups = Groups(pattern, sample)
  for place in [Step { right: 3, down: -1 }, Step { right: -9, down: 0 }] {
    expected = groups.cost() - groups.saving(pattern, place)
    groups.split(pattern, place)
    expect (groups.cost() - expected).abs() < 1e-6
  }
}

test "the cost of some dots, worked by hand" {
  // The chances are 1/2 for a first gap, 3/4 for a second, and then 1/6 for a burn.
  expect (cost_of(2, 1) - 16.0.ln()).abs() < 1e-9
}
