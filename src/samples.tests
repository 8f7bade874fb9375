// Patterns and helpers for the other tests to use.
import random
import ./pattern { Pattern, Side }

// Generated sides stay small, but cross a few bytes.
pub type SmallSide = Int where 1 <= it <= 27

pub fn pattern_by(width: Side, height: Side, is_burned: fn(Int, Int) -> Bool) -> Pattern {
  var pattern = Pattern.blank(width, height)
  for y in 0..height {
    for x in 0..width {
      if is_burned(x, y) { pattern.flip(x, y) }
    }
  }

  pattern
}

// Takes rows such as "#..# .##.", in which # is a burn.
pub fn drawn(picture: Str) -> Pattern {
  rows = picture.words().list()
  pattern_by(rows[0].size, rows.size, (x, y) => rows[y][x] == '#')
}

// Burns each dot with a chance of darkness in 255.
pub fn noise(width: Side, height: Side, darkness: u8, seed: Int) -> Pattern {
  var rng = random.new(seed)
  pattern_by(width, height, (_, _) => rng.below(255) < darkness)
}

// The plain version of the blurred view, which follows the opening comment of blur.stet.
pub fn plain_darkness(pattern: Pattern, x: Int, y: Int) -> Int {
  weights = [1, 2, 3, 4, 5, 4, 3, 2, 1]
  var total = 0
  for down, row_weight in weights {
    for right, column_weight in weights {
      if pattern.is_burned(x - 4 + right, y - 4 + down) { total += row_weight * column_weight }
    }
  }

  total
}
