// Patterns and helpers for the other tests to use.
import math { tau }
import random
import ./costs { Costs }
import ./neighborhood
import ./pattern { Pattern, Side }
import ./repeat { Place, Repeat, Step, place_count }

// Generated sides stay small, but cross a few bytes.
pub type SmallSide = Int where 1 <= it <= 27

// Generated limits stay small, so that a small pattern comes up against them.
pub type Tight = Int where 1 <= it <= 9

pub fn pattern_by(width: Side, height: Side, is_burned: fn(Int, Int) -> Bool) -> Pattern {
  var pattern = Pattern.blank(width, height)
  for y in 0..height {
    for x in 0..width {
      if is_burned(x, y) { pattern.flip(x, y) }
    }
  }

  pattern
}

// Takes rows such as "#..# .##.", in which # is a burn.
pub fn drawn(picture: Str) -> Pattern {
  rows = picture.words().list()
  pattern_by(rows[0].size, rows.size, (x, y) => rows[y][x] == '#')
}

// Burns each dot with a chance of darkness in 255.
pub fn noise(width: Side, height: Side, darkness: u8, seed: Int) -> Pattern {
  var rng = random.new(seed)
  pattern_by(width, height, (_, _) => rng.below(255) < darkness)
}

// The last place fills the rest.
pub fn repeat_at(steps: [(Int, Int)]) -> Repeat {
  var places: [Place; place_count] = [Step { right: 0, down: -1 }; place_count]
  for i in 0..place_count {
    (right, down) = steps[min(i, steps.size - 1)]
    places[i] = Step { right, down }
  }

  Repeat { places }
}

// Many of the places are near, in the dot's own row or as far off as they can be.
pub fn any_repeat(seed: Int) -> Repeat {
  var rng = random.new(seed), steps = List<(Int, Int)>()
  while steps.size < place_count {
    span = [2, 10, 64, 100][rng.below(4)]
    right = (rng.below(2 * span + 1) - span).clamp(-64, 64)
    down = (rng.below(span + 3) - span).clamp(-64, 0)
    if Place.of(Step { right, down }) is not none { steps.push((right, down)) }
  }

  repeat_at(steps)
}

// Repeats a tile of noise.
pub fn tiled(width: Side, height: Side, across: Side, down: Side) -> Pattern {
  tile = noise(across, down, 100, 1)
  pattern_by(width, height, (x, y) => tile.is_burned(x % across, y % down))
}

// A fade under a halftone screen that's turned by some degrees. Grain varies each dot's shade by up
// to that share of itself.
pub fn screened(width: Side, height: Side, degrees: F64, grain: F64) -> Pattern {
  var rng = random.new(1)
  (sin, cos) = (degrees.to_radians().sin(), degrees.to_radians().cos())
  pattern_by(width, height, (x, y) => {
    (u, v) = (F64(x) * cos + F64(y) * sin, F64(y) * cos - F64(x) * sin)
    threshold = 0.5 + ((tau * u / 6.0).cos() + (tau * v / 6.0).cos()) / 4.0
    fade(width, height, x, y) * (1.0 + grain * (2.0 * rng.float() - 1.0)) > threshold
  })
}

// A fade that's dithered by an 8 by 8 Bayer matrix.
pub fn bayer(width: Side, height: Side) -> Pattern {
  pattern_by(width, height, (x, y) => {
    var order = 0
    for bit in 0..3 {
      order = 4 * order + 2 * (((x ^ y) >> bit) & 1) + ((y >> bit) & 1)
    }

    fade(width, height, x, y) > (F64(order) + 0.5) / 64.0
  })
}

fn fade(width: Side, height: Side, x: Int, y: Int) -> F64 {
  (across, down) = (F64(x) / F64(width) - 0.5, F64(y) / F64(height) - 0.5)
  0.6 * (-11.0 * (across * across + down * down)).exp()
}

// The plain version of the blurred view, which follows the opening comment of blur.stet.
pub fn plain_darkness(pattern: Pattern, x: Int, y: Int) -> Int {
  weights = [1, 2, 3, 4, 5, 4, 3, 2, 1]
  var total = 0
  for down, row_weight in weights {
    for right, column_weight in weights {
      if pattern.is_burned(x - 4 + right, y - 4 + down) { total += row_weight * column_weight }
    }
  }

  total
}

// Adds up the cost of every dot, with none of the search's shortcuts.
pub fn total_cost(pattern: Pattern, prices: Costs, repeat: Repeat? = none) -> Int {
  var total = 0
  for y in 0..pattern.height {
    if repeat is some(used) {
      steps = neighborhood.steps_with(used.places)
      neighborhood.each_in_row_from(pattern, steps, y, around => { total += prices.of(around) })
    } else {
      neighborhood.each_in_row(pattern, y, around => { total += prices.of(around) })
    }
  }

  total
}

// Artwork in two shades.
pub type Shape = checks | diamonds | discs | stripes | camouflage

// Says if a dot is in the darker shade, for shapes that are about `size` dots across.
pub fn Shape.has(self, size: Int, x: Int, y: Int) -> Bool {
  match self {
    :checks => (x / size + y / size) % 2 == 1
    :diamonds => ((x + y) / size + (x - y).floor_div(size)) % 2 == 0
    :discs => (x % size - size / 2).pow(2) + (y % size - size / 2).pow(2) < size * size / 7
    :stripes => x / size % 2 == 1
    :camouflage => {
      (u, v) = (F64(x) / F64(size), F64(y) / F64(size))
      (3.1 * u + v).sin() + (2.7 * v - 1.3 * u).sin() + (1.9 * (u + v)).cos() > 0.0
    }
  }
}
